const usual = Settings { tolerance: 2, settle: 250, max_delay: 1000 }

test "an empty recording has no cues to recover" {
  expect recover(Recording([:fader]), usual) fails :no_frames
}

test "a look that never changes is just the opening" {
  var recording = Recording([:fader, :selector])
  for time in 0..each(1, 50) { recording.push(time, [200, 3]) }

  show = recover(recording, usual)
  expect show.opening == [200, 3] and show.cues.is_empty()
}

test "channels that snap together are one cue" {
  var recording = Recording([:fader, :selector, :fader])
  for time in 0..2000 by 25 {
    recording.push(time, if time < 1000 { [0, 0, 9] } else { [80, 4, 9] })
  }

  [cue] = recover(recording, usual).cues else panic("one cue")
  expect cue.time == 1000
  expect cue.parts[0].targets.map(target => (target.channel, target.level)) == [(0, 80), (1, 4)]
}
