import ./show { Chase, Cue, Millis, Step, Target }

// Three channels, whose first frame is at 100.
fn recorded() -> Recording {
  var recording = Recording([:fader, :fader, :selector])
  recording.push(100, [1, 2, 3])
  recording.push(200, [4, 5, 6])
  recording
}

// Returns a part for each list of channels.
fn parts(channels: [List<Size>]) -> List<Part> {
  channels.map(each => {
    Part { delay: 0, rise: 0, fall: 0, targets: each.map(channel => Target { channel, level: 9 }) }
  })
}

// One cue on channels 0 and 1, and one chase on 1 and 2.
fn sound_show() -> Show {
  steps = [Step { wait: 9, parts: parts([[2]]) }, Step { wait: 9, parts: parts([[1], [2]]) }]
  Show {
    opening: [1, 2, 3],
    cues: [Cue { time: 100, parts: parts([[0], [1]]) }],
    chases: [Chase { steps, beats: [100, 109] }],
  }
}

test "the opening look has to be the first frame" {
  opening: List<u8> = each([1, 2, 3], [1, 3, 3], [4, 5, 6], [1, 2], [1, 2, 3, 0])
  expect check_form(Show { ..sound_show(), opening }, recorded()) == (opening == [1, 2, 3])
}

test "a cue or a beat may come with the first frame, but not before it" {
  var show = sound_show()
  (cue_time, beat): (Millis, Millis) = (each(99, 100), each(99, 100))
  show.cues[0].time = cue_time
  show.chases[0].beats[each(0, 1)] = beat
  expect check_form(show, recorded()) == (cue_time == 100 and beat == 100)
}

test "a cue or a step that names a channel twice is rejected" {
  var show = sound_show()
  twice = each(parts([[0, 1, 0]]), parts([[0, 1], [2, 1]]))
  if each(true, false) { show.cues[0].parts = twice } else { show.chases[0].steps[1].parts = twice }
  expect not check_form(show, recorded())
}

fn accepts(interrupted: Source, by: Source, channels: List<Size>) -> Bool {
  interruptions = [Interruption { time: 109, interrupted, by, channels }]
  check_form(Show { ..sound_show(), interruptions }, recorded())
}

test accepts {
  :cue(0), :chase(0), [1]    => true
  :chase(0), :cue(0), [1]    => true
  // One of the two doesn't exist.
  :cue(1), :chase(0), [1]    => false
  :cue(0), :chase(1), [1]    => false
  // One of the two doesn't hold a channel.
  :cue(0), :chase(0), [1, 0] => false
  :cue(0), :chase(0), [2]    => false
  // Nothing was taken over.
  :cue(0), :chase(0), []     => false
  :cue(0), :cue(0), [1]      => false
}
