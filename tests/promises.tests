// Any recording at all has to be recovered, and `recovered` checks the promises on the result.

import random
import ./console {
  Frame, any_quiet, between, capture, go, part, recovered, recoveries, rigs, show_of,
}
import /src/settings { Settings }
import /src/show { Chase, Show, Step, max_time }

test "any frames are replayed" (steps: List<(u16, u8, u8, u8)>, chosen: Settings) {
  var frames: List<Frame> = [Frame { time: 0, levels: [0, 255, 0] }], time = 0
  for (gap, a, b, c) in steps {
    time += gap + 1
    frames.push(Frame { time, levels: [a, b, c] })
  }

  _ = recovered(frames, [2], chosen)
}

fn any_settings(edit rng: random.Rng) -> Settings {
  Settings {
    tolerance: u8([0, 1, 2, 5, 40][rng.below(5)]),
    settle: [0, 30, 250, 5000][rng.below(4)],
    max_delay: [0, 1000][rng.below(2)],
  }
}

test "a hand on a fader is replayed" (seed: u32) {
  var rng = random.new(seed), frames = List<Frame>(), time = 0
  var levels = [128, 0, 255], speeds = [0, 0, 0]
  (noise, widest_gap) = (rng.below(3), [1, 3, 40][rng.below(3)])
  for _ in 0..150 {
    time += 1 + rng.below(widest_gap)
    for channel in 0..3 {
      if rng.below(15) == 0 { speeds[channel] = rng.below(3) * (rng.below(9) - 4) }
      levels[channel] =
        (levels[channel] + speeds[channel] + rng.below(2 * noise + 1) - noise).clamp(0, 255)
    }

    frames.push(Frame { time, levels: levels.map(level => u8(level)) })
  }

  _ = recoveries(frames, [2], any_settings(edit rng))
}

test "any levels are replayed, however a quiet console's silences fall" (seed: u32) {
  var rng = random.new(seed), frames = List<Frame>(), levels = [128, 0, 255]
  (gap, hold, reach) =
    (between(edit rng, 1, 40), between(edit rng, 2, 30), [1, 4, 99][rng.below(3)])
  for at in 0..300 {
    for edit level in levels {
      if rng.below(hold) == 0 {
        level = (level + between(edit rng, -reach, reach)).clamp(0, 255)
      }
    }

    frames.push(Frame { time: at * gap, levels: levels.map(level => u8(level)) })
  }

  _ = recovered(any_quiet(edit rng).sends(frames), [2], any_settings(edit rng))
}

test "any overlapping cues are replayed" (seed: u32) {
  var rng = random.new(seed)
  cues = List.filled_by(8, _ => {
    channels = [0, 1, 2, 3].filter(_ => rng.chance(0.6))
    targets = channels.map(channel => (Size(channel), u8(rng.below([4, 256][rng.below(2)]))))
    go(rng.below(4000), [0, 40, 500, 3000][rng.below(4)], targets)
  })

  frames = capture(show_of([0, 0, 255, 0], cues), 5000, rigs[rng.below(rigs.size)])
  _ = recoveries(frames, [3], any_settings(edit rng))
}

test "any chase is replayed, whatever else is going on" (seed: u32) {
  var rng = random.new(seed)
  steps = List.filled_by(2 + rng.below(3), _ => {
    targets = [0, 1, 2, 3]
      .filter(_ => rng.chance(0.7))
      .map(channel => (Size(channel), u8(85 * rng.below(4))))
    Step { wait: 0, parts: [part(0, 150 * rng.below(4), 150 * rng.below(3), targets)] }
  })

  wait = [100, 300][rng.below(2)]
  chase = Chase { steps, beats: List.filled_by(10 + rng.below(12), at => 500 + at * wait) }
  cues = List.filled_by(rng.below(3), _ => {
    go(500 + wait * rng.below(20) + rng.below(2) * 70, 300 * rng.below(3), [
      (rng.below(4), u8(85 * rng.below(4))),
    ])
  })

  opening = List.filled_by(4, _ => u8(85 * rng.below(4)))
  frames = capture(Show { opening, cues, chases: [chase] }, 7500, rigs[rng.below(rigs.size)])
  _ = recoveries(frames, [3], any_settings(edit rng))
}

test "frames may be as far apart, and as late, as the clock allows" {
  gap = each(1, max_time / 3)
  levels: [u8; 4] = each([0, 85, 170, 255], [0, 1, 2, 2], [0, 1, 1, 2], [0, 200, 100, 0])
  frames = List.filled_by(4, at => Frame { time: max_time - (3 - at) * gap, levels: [levels[at]] })
  _ = recovered(frames, chosen: Settings {
    tolerance: each(0, 255),
    settle: each(0, max_time),
    max_delay: max_time,
  })
}
