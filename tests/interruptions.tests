import random
import ./console { Rig, capture, cue, expect_cues, go, part, recovered, rigs, show_of }
import /src/show { Cue, Show }

// Expects just one interruption, of the first cue by the second.
fn expect_interruption(found: Show, channels: [Size]) {
  expect found.interruptions.size == 1
  only = found.interruptions[0]
  expect only.interrupted == :cue(0) and only.by == :cue(1) and only.channels == channels
  expect only.time == found.cues[1].time
}

test "an interrupted fade keeps its cue's time, and the target that it was heading for" {
  // The second cue turns it around, hurries it, slows it down or snaps it.
  (duration, level): (Int, u8) = each((2000, 0), (500, 255), (6000, 160), (0, 10))
  cues = [
    go(1000, 5000, [(0, 200), (1, 255)]),
    go(each(3000, 3011), duration, [(1, level), (2, 255)]),
  ]
  rig = each(rigs)
  found = recovered(capture(show_of([0, 0, 0], cues), 10_000, rig))
  expect_cues(found.cues, cues, 2 * rig.gap)
  expect_interruption(found, [1])
}

test "a falling fade that's interrupted takes the falling time" {
  cues = [cue(1000, [part(0, 6000, 4000, [(0, 255), (1, 0), (2, 40)])]), go(3000, 1000, [(2, 255)])]
  found = recovered(capture(show_of([0, 255, 200], cues), 8000))
  expect_cues(found.cues, cues, 23)
  expect_interruption(found, [2])
}

test "if every channel was interrupted, the cue ends at the levels that it had reached" {
  cues = [go(1000, 5000, [(0, 250), (1, 100)]), go(3000, 1500, [(0, 0), (1, 255)])]
  found = recovered(capture(show_of([0, 0], cues), 6000))
  expect_cues(found.cues, [go(1000, 2000, [(0, 100), (1, 40)]), cues[1]], 23)
  expect_interruption(found, [0, 1])
}

test "a peak that no frame shows is found between them" {
  cues = [go(1000, 300, [(0, 240)]), go(1300, 400, [(0, 0)])]
  frames = capture(show_of([0], cues), 3000)
  expect frames.all(frame => frame.levels[0] < 237)
  expect_cues(recovered(frames).cues, cues, 1)
}

test "a flash to full that no frame shows is found between them" {
  cues = [go(1000, 116, [(0, 255)]), go(1134, 116, [(0, 0)])]
  frames = capture(show_of([0], cues), 3000, Rig { gap: 30 })
  expect frames.all(frame => frame.levels[0] < 245)
  expect recovered(frames).cues == cues
}

test "a fade that's seen to rest just short of full isn't sent there" {
  cues = [go(1000, 500, [(0, 253)]), go(1530, 500, [(0, 0)])]
  expect recovered(capture(show_of([0], cues), 3000)).cues == cues
}

test "a cue that follows on as a fade ends isn't an interruption" {
  cues = [go(1000, 2000, [(0, 200), (1, 100)]), go(3000, 1000, [(1, 0)])]
  rig = each(rigs)
  found = recovered(capture(show_of([0, 0], cues), 5000, rig))
  expect_cues(found.cues, cues, rig.gap)
  expect found.interruptions.is_empty()
}

test "a cue on other channels, or after a rest, isn't an interruption" {
  cues = [go(1000, 4000, [(0, 200)]), go(3000, 500, [(1, 255)]), go(3700, 500, [(1, 0)])]
  found = recovered(capture(show_of([0, 0], cues), 6000))
  expect_cues(found.cues, cues, 23)
  expect found.interruptions.is_empty()
}

test "an estimated target that's close to full or out becomes that" {
  (from, to): (u8, u8) = each((0, 255), (255, 0))
  cues = [go(1000, 5000, [(0, 200), (1, to)]), go(each(1400, 1500, 1600, 1700), 0, [(1, 128)])]
  rig = each(rigs)
  found = recovered(capture(show_of([0, from], cues), 7000, rig))
  expect found.cues[0].parts == cues[0].parts
}

test "an interrupted fade takes the time that most of its cue had" {
  parts = [part(0, 5000, 5000, [(0, 200), (1, 255), (2, 100)]), part(0, 4000, 4000, [(3, 255)])]
  cues = [cue(1000, parts), go(3000, 1000, [(2, 0)])]
  found = recovered(capture(show_of([0, 0, 0, 0], cues), 7000))
  expect_cues(found.cues, cues, 23)
  expect_interruption(found, [2])
}

test "a fade is interrupted though another part of its cue had finished" {
  parts = [part(0, 500, 500, [(0, 255)]), part(0, 5000, 5000, [(1, 250)])]
  cues = [cue(1000, parts), go(3000, 1500, [(1, 0)])]
  expect_interruption(recovered(capture(show_of([0, 0], cues), 6000)), [1])
}

test "interruptions are listed in order, each with its own cues" {
  cues = [
    go(1000, 9000, [(0, 255), (1, 255), (2, 255)]),
    go(3000, 4000, [(1, 0)]),
    go(5000, 1000, [(1, 200)]),
    go(8000, 1000, [(0, 0)]),
  ]
  found = recovered(capture(show_of([0, 0, 0], cues), 11_000))
  expect found.interruptions.map(each => (each.interrupted, each.by, each.channels))
    == [(:cue(0), :cue(1), [1]), (:cue(1), :cue(2), [1]), (:cue(0), :cue(3), [0])]
  expect found.interruptions.map(each => each.time) == found.cues[1..].map(each => each.time)
}

test "a slow fade that the next cue follows on from ends with the rest of its part" {
  cues = [go(1033, 5900, [(0, 0), (1, 101)]), go(6933, 23_000, [(1, 0), (2, 0)])]
  found = recovered(capture(show_of([63, 198, 255], cues), 31_000, Rig { gap: 33 }))
  expect_cues(found.cues, cues, 33)
  expect found.interruptions.is_empty()
}

test "a cue that follows on from full or out isn't an interruption, though it takes every channel" {
  cues = [
    go(1000, 2000, [(0, 255), (1, each(0, 55))]),
    go(each(3000, 3050), 2000, [(0, 0), (1, 255)]),
  ]
  found = recovered(capture(show_of([0, 255], cues), 7000, Rig { gap: 25 }))
  expect_cues(found.cues, cues, 25)
  expect found.interruptions.is_empty()
}

test "no cue is interrupted if each runs to full or out before the next begins" (seed: u32) {
  var rng = random.new(seed), cues = List<Cue>(), levels = [u8(0), 255, 0], time = 1000
  for _ in 0..5 {
    var targets = List<(Size, u8)>()
    for channel in 0..levels.size {
      if channel > 0 and rng.chance(0.3) { continue }
      levels[channel] = 255 - levels[channel]
      targets.push((channel, levels[channel]))
    }

    duration = 500 + 100 * rng.below(50)
    cues.push(go(time, duration, targets))
    time += duration + rng.below(2) * rng.below(200)
  }

  rig = Rig { gap: 23 + rng.below(11) }
  expect recovered(capture(show_of([0, 255, 0], cues), time + 1000, rig)).interruptions == []
}
