import random
import ./console { Frame, Rig, capture, expect_cues, go, idling, recovered, rigs, show_of, usual }
import /src/settings { Settings }
import /src/show { Cue }

test "one channel's fades and snaps come back with their times" {
  cues = [
    go(1000, 3000, [(0, 100)]),
    go(6000, 1500, [(0, 255)]),
    go(9000, 0, [(0, 40)]),
    go(11_000, 500, [(0, 0)]),
  ]
  rig = each(rigs)
  expect_cues(recovered(capture(show_of([0], cues), 13_000, rig)).cues, cues, rig.gap)
}

test "with no tolerance, an ideal console's fades still come back whole" {
  cues = [go(1003, 3000, [(0, 100)]), go(6010, 1234, [(0, 255)]), go(9000, 7000, [(0, 3)])]
  found = recovered(capture(show_of([0], cues), 17_000), chosen: Settings { ..usual, tolerance: 0 })
  expect_cues(found.cues, cues, 1)
}

test "a sunset is one fade, though each of its steps is held for seconds" {
  cues = [go(2000, 120_000, [(0, 10)])]
  expect_cues(recovered(capture(show_of([50], cues), 125_000, Rig { jitter: 2 })).cues, cues, 23)
}

test "a held change that's smaller than the tolerance isn't lost" {
  cues = [go(1000, 0, [(0, 101)]), go(3000, 0, [(0, 100)])]
  expect_cues(recovered(capture(show_of([100], cues), 5000)).cues, cues, 23)
}

test "flicker within the tolerance makes no cues" {
  var rng = random.new(1)
  frames = List.filled_by(500, at => Frame { time: at * 23, levels: [u8(99 + rng.below(3))] })
  expect recovered(frames).cues.is_empty()
}

test "a selector that the console faded comes back as snaps" {
  found = recovered(capture(show_of([0], [go(1000, 2000, [(0, 20)])]), 4000), [0])
  expect found.cues.size == 20
}

test "a curved fade is a few straight ones" {
  frames = List.filled_by(300, at => {
    progress = (at - 50).clamp(0, 200)
    Frame { time: at * 25, levels: [u8(255 * progress * progress / 40_000)] }
  })

  expect 2 <= recovered(frames).cues.size <= 10
}

test "a short hold between two rises keeps its level" {
  cues = [
    go(500, 4000, [(0, 51)]),
    go(4900, 4000, [(0, 153)]),
    go(9300, 4000, [(0, 204)]),
    go(13_700, 4000, [(0, 255)]),
  ]
  rig = each(rigs)
  expect_cues(recovered(capture(show_of([0], cues), 19_000, rig)).cues, cues, 2 * rig.gap)
}

test "a console that rounds down still gives a round time" {
  cues = [go(788, 500, [(0, 255)])]
  expect_cues(recovered(capture(show_of([0], cues), 2000, Rig { truncates: true })).cues, cues, 2)
}

test "a fade's time is the roundest that suits its frames" {
  // A move of three levels only fixes its time to within a frame or two.
  (gap, written, wanted) =
    each((400, 3300, 4000), (120, 2400, 2500), (33, 2330, 2300), (12, 2260, 2250))
  found = recovered(capture(show_of([100], [go(1000, written, [(0, 103)])]), 6000, Rig { gap }))
  expect found.cues.map(cue => cue.parts[0].rise) == [wanted]
}

test "a time isn't rounded if the frames rule that out" {
  cues = [go(1000, each(3020, 2520, 2320, 2260), [(0, 255)])]
  expect recovered(capture(show_of([0], cues), 6000)).cues == cues
}

test "a fade that the recording cuts off covers just the part that was recorded" {
  whole = capture(show_of([0], [go(1000, 5000, [(0, 250)])]), 7000, Rig { gap: 20 })
  (first, last) = each((2000, 7000), (0, 4000), (2000, 4000))
  found = recovered(whole.filter(frame => first <= frame.time <= last))
  (start, end) = (max(first, 1000), min(last, 6000))
  expect found.opening == [u8((start - 1000) / 20)]
  expect found.cues == [go(start, end - start, [(0, u8((end - 1000) / 20))])]
}

test "two steps of one level are one fade, unless the level between them was steady" {
  rest = each(400, 600)
  cues = [go(1000, 0, [(0, 101)]), go(1000 + rest, 0, [(0, 102)])]
  found = recovered(capture(show_of([100], cues), 3000, Rig { gap: 20 })).cues
  expect_cues(found, if rest == 400 { [go(800, 800, [(0, 102)])] } else { cues }, 20)
}

test "a short hold keeps its level, though the console sends few frames while it's idle" {
  cues = [go(60_000, 500, [(0, 200)]), go(61_000, 500, [(0, 0)])]
  found = recovered(idling(capture(show_of([0], cues), 120_000, Rig { gap: 25 })))
  expect_cues(found.cues, cues, 25)
  expect found.interruptions.is_empty()
}

test "any cues come back as written, however long the console is idle" (seed: u32) {
  var rng = random.new(seed), cues = List<Cue>(), time = 1000 + rng.below(30_000)
  for number in 0..4 {
    // Each moves by a level a frame or more, so the console sends every frame of it.
    (duration, level) =
      (500 + 500 * rng.below(6), rng.below(70) + if number % 2 == 0 { 170 } else { 0 })
    cues.push(go(time, duration, [(0, u8(level))]))
    time += duration + 200 + rng.below(3000)
  }

  rig = Rig { gap: 23 + rng.below(8) }
  length = time + rng.below([1000, 600_000][rng.below(2)])
  found = recovered(idling(capture(show_of([0], cues), length, rig)))
  expect found.cues.size == cues.size and found.interruptions.is_empty()
  for at, written in cues {
    [only] = found.cues[at].parts else panic("one channel is one part")
    expect only.targets == written.parts[0].targets
    expect (found.cues[at].time - written.time).abs() <= rig.gap
    expect (only.rise - written.parts[0].rise).abs() <= 2 * rig.gap
  }
}

test "a fade keeps its start, though the recorder dropped out at the end of a long hold" {
  cues = [go(3000, 1000, [(0, 200)])]
  frames = capture(show_of([0], cues), 5000, Rig { gap: 25 })
  expect recovered(frames.filter(frame => not 2500 < frame.time < 3200)).cues == cues
}
