// A moving light's pan or tilt is one value on two channels, and has to come back as one.

import ./console { Rig, aim, bytes_of, capture, expect_same_show, pairs_of, recoveries }
import /src/show { Chase, Cue, Interruption, Show, Step }

// Returns a show that opens on these values, with 0 for each fine channel.
fn moving_light(opening: [Int], channels: [(Int, Int)], cues: [Cue]) -> Show {
  pairs = pairs_of(channels)
  Show { opening: bytes_of(opening, pairs), cues, pairs }
}

// Captures from 0 to `last`, and recovers that at the full rate and from a quiet console.
fn recover_until(played: Show, last: Int, gap: Int = 25) -> List<Show> {
  recoveries(capture(played, last + 1, Rig { gap }), pairs: played.pairs)
}

fn expect_as_written(played: Show, last: Int) {
  for found in recover_until(played, last) {
    expect_same_show(found, played, 25)
    expect found.opening == played.opening and found.interruptions.is_empty()
  }
}

test "a pan move is one cue" {
  played = moving_light([12_000, 0], [(0, 1)], [aim(1000, 5000, [(0, 42_000)])])
  expect played.opening == [46, 224]
  expect_as_written(played, 8000)
}

test "a trim across a rollover is a fade, and a snap of one value is a cue" {
  cues = [aim(1000, 4000, [(0, 32_800)]), aim(8000, 0, [(0, 32_801)])]
  expect_as_written(moving_light([32_700, 0], [(0, 1)], cues), 10_000)
}

test "a pair that's taken over is in both cues, and the interruption names its coarse channel" {
  cues = [aim(1000, 10_000, [(0, 60_000), (2, 255)]), aim(5000, 2000, [(0, 5000), (3, 200)])]
  played = moving_light([0, 0, 0, 0], [(0, 1)], cues)
  for found in recover_until(played, 13_000) {
    expect_same_show(found, played, 25)
    expect found.interruptions == [
      Interruption { time: found.cues[1].time, interrupted: :cue(0), by: :cue(1), channels: [0] },
    ]
  }
}

test "a chase of positions is one chase, with its exact targets" {
  moves: [(Size, u16); 4] = [(2, 20_000), (0, 50_000), (2, 45_000), (0, 10_000)]
  chase = Chase {
    steps: moves.map(move => Step { wait: 2000, parts: aim(0, 1000, [move]).parts }),
    beats: List.filled_by(16, at => 1000 + 2000 * at),
  }

  played = moving_light([10_000, 0, 45_000, 0], [(0, 1), (2, 3)], [])
  expect_as_written(Show { ..played, chases: [chase] }, 34_000)
}

test "a pair's chase goes from full to out, though it turns between frames" {
  (fades, wait, gap, first, beats): (List<Int>, Int, Int, Int, Int) = each(
    // No whole number of milliseconds suits the steep fade, from the nearest value that shows.
    ([46, 245], 250, 23, 1003, 7),
    ([48, 209, 201, 48], 217, 24, 1015, 12),
    // A round time is a millisecond or two out, and that's hundreds of values.
    ([0, 207], 208, 26, 1018, 6),
    ([224, 206, 0, 182], 231, 33, 1020, 12),
    ([183, 191], 201, 33, 1001, 12),
  )
  steps = List.filled_by(fades.size, at => {
    Step { wait, parts: aim(0, fades[at], [(0, u16(at % 2 * 65_535))]).parts }
  })

  chase = Chase { steps, beats: List.filled_by(beats, at => first + at * wait) }
  played = Show { ..moving_light([65_535, 0], [(0, 1)], []), chases: [chase] }
  for found in recover_until(played, 5000, gap) { expect_same_show(found, played, gap) }
}
