// Any recording at all has to be recovered, and `recovered` checks the promises on the result.

import random
import ./console {
  Frame, aim, any_quiet, between, bytes_of, capture, go, pairs_of, part, recovered, recoveries,
  rigs, show_of,
}
import /recue { recover }
import /src/recording { Recording }
import /src/settings { Settings }
import /src/show { Chase, Show, Step, max_time }

test "any frames are replayed" (steps: List<(u16, u8, u8, u8)>, chosen: Settings) {
  var frames: List<Frame> = [Frame { time: 0, levels: [0, 255, 0] }], time = 0
  for (gap, a, b, c) in steps {
    time += gap + 1
    frames.push(Frame { time, levels: [a, b, c] })
  }

  _ = recovered(frames, [2], chosen)
}

fn any_settings(edit rng: random.Rng) -> Settings {
  Settings {
    tolerance: u8([0, 1, 2, 5, 40][rng.below(5)]),
    settle: [0, 30, 250, 5000][rng.below(4)],
    max_delay: [0, 1000][rng.below(2)],
  }
}

test "a hand on a fader is replayed" (seed: u32) {
  var rng = random.new(seed), frames = List<Frame>(), time = 0
  var levels = [128, 0, 255], speeds = [0, 0, 0]
  (noise, widest_gap) = (rng.below(3), [1, 3, 40][rng.below(3)])
  for _ in 0..150 {
    time += 1 + rng.below(widest_gap)
    for channel in 0..3 {
      if rng.below(15) == 0 { speeds[channel] = rng.below(3) * (rng.below(9) - 4) }
      levels[channel] =
        (levels[channel] + speeds[channel] + rng.below(2 * noise + 1) - noise).clamp(0, 255)
    }

    frames.push(Frame { time, levels: levels.map(level => u8(level)) })
  }

  _ = recoveries(frames, [2], any_settings(edit rng))
}

test "any levels are replayed, however a quiet console's silences fall" (seed: u32) {
  var rng = random.new(seed), frames = List<Frame>(), levels = [128, 0, 255]
  (gap, hold, reach) =
    (between(edit rng, 1, 40), between(edit rng, 2, 30), [1, 4, 99][rng.below(3)])
  for at in 0..300 {
    for edit level in levels {
      if rng.below(hold) == 0 {
        level = (level + between(edit rng, -reach, reach)).clamp(0, 255)
      }
    }

    frames.push(Frame { time: at * gap, levels: levels.map(level => u8(level)) })
  }

  _ = recovered(any_quiet(edit rng).sends(frames), [2], any_settings(edit rng))
}

test "any overlapping cues are replayed" (seed: u32) {
  var rng = random.new(seed)
  cues = List.filled_by(8, _ => {
    channels = [0, 1, 2, 3].filter(_ => rng.chance(0.6))
    targets = channels.map(channel => (Size(channel), u8(rng.below([4, 256][rng.below(2)]))))
    go(rng.below(4000), [0, 40, 500, 3000][rng.below(4)], targets)
  })

  frames = capture(show_of([0, 0, 255, 0], cues), 5000, rigs[rng.below(rigs.size)])
  _ = recoveries(frames, [3], any_settings(edit rng))
}

test "any chase is replayed, whatever else is going on" (seed: u32) {
  var rng = random.new(seed)
  steps = List.filled_by(2 + rng.below(3), _ => {
    targets = [0, 1, 2, 3]
      .filter(_ => rng.chance(0.7))
      .map(channel => (Size(channel), u8(85 * rng.below(4))))
    Step { wait: 0, parts: [part(0, 150 * rng.below(4), 150 * rng.below(3), targets)] }
  })

  wait = [100, 300][rng.below(2)]
  chase = Chase { steps, beats: List.filled_by(10 + rng.below(12), at => 500 + at * wait) }
  cues = List.filled_by(rng.below(3), _ => {
    go(500 + wait * rng.below(20) + rng.below(2) * 70, 300 * rng.below(3), [
      (rng.below(4), u8(85 * rng.below(4))),
    ])
  })

  opening = List.filled_by(4, _ => u8(85 * rng.below(4)))
  frames = capture(Show { opening, cues, chases: [chase] }, 7500, rigs[rng.below(rigs.size)])
  _ = recoveries(frames, [3], any_settings(edit rng))
}

test "frames may be as far apart, and as late, as the clock allows" {
  gap = each(1, max_time / 3)
  levels: [u8; 4] = each([0, 85, 170, 255], [0, 1, 2, 2], [0, 1, 1, 2], [0, 200, 100, 0])
  frames = List.filled_by(4, at => Frame { time: max_time - (3 - at) * gap, levels: [levels[at]] })
  _ = recovered(frames, chosen: Settings {
    tolerance: each(0, 255),
    settle: each(0, max_time),
    max_delay: max_time,
  })
}

test "any frames are replayed, with two of their channels paired" (
  steps: List<(u16, u8, u8, u8)>,
  chosen: Settings,
) {
  var frames: List<Frame> = [Frame { time: 0, levels: [0, 255, 0] }], time = 0
  for (gap, a, b, c) in steps {
    time += gap + 1
    frames.push(Frame { time, levels: [a, b, c] })
  }

  _ = recovered(frames, [1], chosen, pairs_of([(2, 0)]))
}

const three_pairs = [(0, 3), (1, 4), (2, 5)]

// Returns `count` frames of three pairs that stop, start, creep and rush, up to `widest_gap` apart.
fn hand_on_pairs(edit rng: random.Rng, count: Int, widest_gap: Int) -> List<Frame> {
  var frames = List<Frame>(), time = 0, values = [32_768, 0, 65_535], speeds = [0, 0, 0]
  (noise, narrowest_gap) = ([0, 0, 1, 300][rng.below(4)], [1, widest_gap][rng.below(2)])
  for _ in 0..count {
    time += between(edit rng, narrowest_gap, widest_gap)
    for at in 0..3 {
      if rng.below(8) == 0 {
        speeds[at] = [0, 1, 30, 3000][rng.below(4)] * between(edit rng, -9, 9)
      }

      values[at] = (values[at] + speeds[at] + between(edit rng, -noise, noise)).clamp(0, 65_535)
    }

    frames.push(Frame { time, levels: bytes_of(values.list() + [0, 0, 0], pairs_of(three_pairs)) })
  }

  frames
}

test "a hand on a moving light is replayed" (seed: u32) {
  var rng = random.new(seed)
  frames = hand_on_pairs(edit rng, 150, [1, 3, 40][rng.below(3)])
  _ = recoveries(frames, [], any_settings(edit rng), pairs_of(three_pairs))
}

test "a pair's frames may be as far apart as the clock allows" (seed: u32) {
  var rng = random.new(seed)
  count = between(edit rng, 2, 30)
  frames = hand_on_pairs(edit rng, count, max_time / count)
  chosen = Settings {
    tolerance: u8([0, 2, 255][rng.below(3)]),
    settle: [0, max_time][rng.below(2)],
    max_delay: max_time,
  }

  // The model's floats can't hold such a time multiplied by a value, so this rests on the library's
  // own check.
  var recording = Recording.with_pairs(List.filled(6, :fader), pairs_of(three_pairs))
  for frame in frames { recording.push(frame.time, frame.levels) }
  expect recover(recording, chosen) succeeds
}

test "any overlapping cues and chases on pairs are replayed" (seed: u32) {
  var rng = random.new(seed)
  values = List.filled_by(3, _ => rng.below(65_000))
  var cues = List.filled_by(10, _ => {
    targets = [0, 1, 2].filter(_ => rng.chance(0.6)).map(channel => {
      value =
        [0, 65_535, values[rng.below(3)] + rng.below(2) * rng.below(500)][min(rng.below(5), 2)]
      (Size(channel), u16(if channel == 2 { value / 256 } else { value }))
    })

    aim(rng.below(4000), [0, 40, 60, 300, 3000][rng.below(5)], targets)
  })

  steps = cues.split_off(between(edit rng, 6, 8)).map(each => Step { wait: 0, parts: each.parts })
  wait = [100, 300, 900][rng.below(3)]
  played = Show {
    opening: [0, 255, 0, 0, 255],
    cues,
    chases: [Chase { steps, beats: List.filled_by(rng.below(20), at => 2000 + at * wait) }],
    pairs: pairs_of([(0, 3), (1, 4)]),
  }

  frames = capture(played, 4000 + 16 * wait, rigs[rng.below(rigs.size)])
  _ = recoveries(
    frames,
    if rng.chance(0.5) { [2] } else { [] },
    any_settings(edit rng),
    played.pairs,
  )
}
