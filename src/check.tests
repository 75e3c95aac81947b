import ./show { ChannelPair, Chase, Cue, Step, Target }

const chosen = Settings { tolerance: 2, settle: 100, max_delay: 0 }

// One channel, with a frame every 50 ms. It's at 10 until 450, and at 20 from 500 to 950.
fn recorded(kind: ChannelKind) -> Recording {
  var recording = Recording([kind])
  for time in 0..1000 by 50 {
    recording.push(time, [if time < 500 { 10 } else { 20 }])
  }

  recording
}

fn cue(time: Millis, rise: Millis, fall: Millis, level: u16) -> Cue {
  Cue { time, parts: [Part { delay: 0, rise, fall, targets: [Target { channel: 0, level }] }] }
}

// Checks a show that's right except in the frame at `time`.
fn accepts(kind: ChannelKind, time: Millis, error: Int) -> Bool {
  right = if time < 500 { 10 } else { 20 }
  cues = [cue(500, 0, 0, 20), cue(time, 0, 0, u8(right + error)), cue(time + 1, 0, 0, u8(right))]
  check_replay(Show { opening: [10], cues }, recorded(kind), chosen)
}

test accepts {
  // Near the change, the tolerance applies.
  :fader, 400, 2    => true
  :fader, 550, -2   => true
  :fader, 450, 3    => false
  :fader, 500, -3   => false
  // Further from it, the level is steady.
  :fader, 350, 1    => false
  :fader, 600, -1   => false
  :fader, 0, 1      => false
  :fader, 950, 1    => false
  // A selector is always exact.
  :selector, 450, 0 => true
  :selector, 450, 1 => false
}

test "a show with too few channels or too many is rejected" {
  opening = each(List<u8>(), [10, 0])
  cues: List<Cue> = if opening.is_empty() { [] } else { [cue(500, 0, 0, 20)] }
  expect not check_replay(Show { opening, cues }, recorded(:fader), chosen)
}

test "only a snap may move a selector" {
  (rise, fall) = (each(0, 1), each(0, 1))
  moving = cue(0, rise, fall, 5)
  chase = Chase { steps: [Step { wait: 9, parts: moving.parts }], beats: [0] }
  show =
    each(Show { opening: [0], cues: [moving] }, Show { opening: [0], cues: [], chases: [chase] })
  expect check_selectors(show, [:selector]) == (rise + fall == 0)
  expect check_selectors(show, [:fader])
}

test "a show that can't be played is rejected" {
  stepless = Chase { steps: [], beats: [] }
  show = Show { opening: [10], cues: [cue(500, 0, 0, 20)] }
  expect passes(show, recorded(:fader), chosen)
  expect not passes(Show { ..show, chases: [stepless] }, recorded(:fader), chosen)
}

// Checks a show that's right in every frame, but sends the channel to `slot` and back at `time`.
fn accepts_flick(kind: ChannelKind, time: Millis, length: Millis, slot: u8) -> Bool {
  right = if time + length < 500 { u8(10) } else { 20 }
  cues = [cue(500, 0, 0, 20), cue(time, 0, 0, slot), cue(time + length, 0, 0, right)]
  show = Show { opening: [10], cues }
  expect check_replay(show, recorded(kind), chosen)
  passes(show, recorded(kind), chosen)
}

test accepts_flick {
  // The selector was never on this slot.
  :selector, 210, 10, 15 => false
  :selector, 460, 10, 15 => false
  :selector, 999, 10, 15 => false
  // It was on this one, but not then.
  :selector, 410, 10, 20 => false
  :selector, 510, 10, 10 => false
  // No level shows a move that's overridden at once.
  :selector, 210, 0, 15  => false
  :selector, 450, 0, 20  => false
  :selector, 500, 0, 10  => false
  // Between the frames at 450 and 500, it may have been on either slot.
  :selector, 451, 48, 20 => true
  :selector, 499, 0, 10  => true
  // A fader may peak between frames.
  :fader, 210, 10, 15    => true
}

// Checks a show for a pair that goes from 1000 to 1001 at 500, with the frame at `time` wrong.
fn accepts_pair(time: Millis, error: Int) -> Bool {
  pairs: List<ChannelPair> = [ChannelPair { coarse: 0, fine: 1 }]
  var recording = Recording.with_pairs([:fader, :fader], pairs)
  for each in 0..1000 by 50 {
    recording.push(each, [3, if each < 500 { 232 } else { 233 }])
  }

  right = if time < 500 { 1000 } else { 1001 }
  cues = [
    cue(500, 0, 0, 1001),
    cue(time, 0, 0, u16(right + error)),
    cue(time + 1, 0, 0, u16(right)),
  ]
  passes(Show { opening: [3, 232], cues, pairs }, recording, chosen)
}

test accepts_pair {
  // The fine byte's change is enough to unsettle it, and then each level is 256 values.
  400, 512  => true
  550, -512 => true
  450, 513  => false
  500, -513 => false
  // A steady value is exact in both bytes.
  350, 1    => false
  600, 256  => false
  600, 0    => true
}

test "a show that doesn't list the recording's pairs is rejected" {
  var recording = Recording.with_pairs([:fader, :fader], [ChannelPair { coarse: 0, fine: 1 }])
  recording.push(0, [0, 0])
  pairs: List<ChannelPair> = each([], [ChannelPair { coarse: 1, fine: 0 }])
  expect not passes(Show { opening: [0, 0], cues: [], pairs }, recording, chosen)
}
