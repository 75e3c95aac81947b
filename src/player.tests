import ./show { Chase, Cue, Millis, Part, Step, Target }

fn cue(time: Millis, delay: Millis, rise: Millis, fall: Millis, targets: [(Size, u8)]) -> Cue {
  part = Part {
    delay,
    rise,
    fall,
    targets: targets.map(((channel, level)) => Target { channel, level }),
  }

  Cue { time, parts: [part] }
}

test "rising and falling channels wait for the delay, and then take their own times" {
  player =
    Player(Show { opening: [0, 200, 7], cues: [cue(100, 50, 1000, 4000, [(0, 100), (1, 0)])] })
  expect player.frame(150) == [0, 200, 7]
  expect player.frame(650) == [50, 175, 7]
  expect player.frame(1150) == [100, 150, 7]
  expect player.frame(4150) == [100, 0, 7]
}

test "a snap shows at its own time, and not before" {
  player = Player(Show { opening: [0], cues: [cue(100, 0, 0, 0, [(0, 9)])] })
  expect player.frame(99) == [0] and player.frame(100) == [9]
}

test "a half level goes toward the target" {
  player = Player(Show { opening: [0, 1], cues: [cue(0, 0, 100, 100, [(0, 1), (1, 0)])] })
  expect player.frame(49) == [0, 1] and player.frame(50) == [1, 0]
}

test "a later cue takes a channel from where it is, and leaves the others fading" {
  cues = [cue(400, 0, 9999, 100, [(0, 20)]), cue(0, 0, 1000, 1000, [(0, 100), (1, 100)])]
  player = Player(Show { opening: [0, 0], cues })
  expect player.frame(450) == [30, 45]
  expect player.frame(1000) == [20, 100]
}

test "cues at the same moment act in the order that they're listed" {
  cues = [cue(10, 0, 0, 0, [(0, 200)]), cue(10, 0, 0, 100, [(0, 0)])]
  expect Player(Show { opening: [0], cues }).frame(60) == [100]
}

test "a chase plays its steps in turn, one on each beat" {
  steps = [u8(10), 20].map(level => Step { wait: 100, parts: cue(0, 0, 0, 0, [(0, level)]).parts })
  player =
    Player(Show { opening: [0], cues: [], chases: [Chase { steps, beats: [100, 205, 298] }] })
  expect [99, 100, 204, 205, 298, 9999].map(time => player.frame(time)[0])
    == [0, 10, 10, 20, 10, 10]
}

test "a chase with no steps is refused" {
  show = Show { opening: [0], cues: [], chases: [Chase { steps: [], beats: [100] }] }
  expect Player(show) fails :chase_without_steps
}

test "a cue for a channel that the show doesn't have is refused" {
  expect Player(Show { opening: [0], cues: [cue(0, 0, 0, 0, [(1, 5)])] }) fails :unknown_channel(1)
}

test "any show can be played at any time, or is refused" (show: Show, time: Int) {
  player = Player(show) catch _ { return }
  expect player.frame(time).size == show.opening.size
}
