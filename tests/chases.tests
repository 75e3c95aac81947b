import ./console { capture, cue, expect_cues, go, part, recovered, rigs, show_of }
import /src/show { Chase, Cue, Millis, Show, Step }

// Returns a chase that brings up each of `channels` in turn, and takes out the one before.
fn marquee(channels: [Size], start: Int, wait: Millis, fade: Millis, count: Int) -> Chase {
  steps = List.filled_by(channels.size, at => {
    before = channels[(at + channels.size - 1) % channels.size]
    targets: List<(Size, u8)> = [(channels[at], 255), (before, 0)]
    Step { wait, parts: [part(0, fade, fade, targets.sorted())] }
  })

  Chase { steps, beats: List.filled_by(count, at => start + at * wait) }
}

fn dark_show(cues: [Cue], chases: [Chase]) -> Show {
  Show { opening: List.filled(6, 0), cues, chases }
}

// Expects the same looks, and each time to be within `slack` ms.
fn expect_chases(found: [Chase], wanted: [Chase], slack: Int) {
  expect found.map(chase => chase.beats.size) == wanted.map(chase => chase.beats.size)
  for number, chase in wanted {
    expect found[number].steps.map(step => step.parts) == chase.steps.map(step => step.parts)
    for at, step in chase.steps {
      expect (found[number].steps[at].wait - step.wait).abs() <= slack / 2
    }

    for at, beat in chase.beats { expect (found[number].beats[at] - beat).abs() <= slack }
  }
}

test "a chase comes back as one loop, whether its steps snap, fade or cross" {
  chase = marquee([0, 1, 2, 3], 1000, 500, each(0, 200, 500), 22)
  rig = each(rigs)
  found = recovered(capture(dark_show([], [chase]), 13_000, rig))
  expect_chases(found.chases, [chase], 2 * rig.gap)
  expect found.cues.is_empty() and found.interruptions.is_empty()
}

test "three loops are a chase, and fewer are cues" {
  count = each(11, 12)
  found = recovered(capture(dark_show([], [marquee([0, 1, 2, 3], 1000, 400, 100, count)]), 7000))
  expect (found.chases.size, found.cues.size) == if count == 12 { (1, 0) } else { (0, 11) }
}

test "a cue that runs during a chase stays a cue, even on a beat" {
  chase = marquee([0, 1, 2], 1000, 400, 200, 20)
  cues = [go(each(3000, 3100), 4000, [(4, 200), (5, 90)])]
  found = recovered(capture(dark_show(cues, [chase]), 10_000))
  expect_chases(found.chases, [chase], 23)
  expect_cues(found.cues, cues, 23)
}

test "two chases at different rates are kept apart" {
  chases = [marquee([0, 1, 2], 1000, 400, 200, 24), marquee([3, 4], 1200, 700, 0, 14)]
  found = recovered(capture(dark_show([], chases), 12_000))
  expect_chases(found.chases, chases, 23)
  expect found.cues.is_empty()
}

test "a chase may have uneven steps, a selector, and a channel that goes around twice" {
  looks: [[(Size, u8); 2]; 4] = [
    [(0, 255), (1, 10)],
    [(0, 0), (1, 20)],
    [(0, 255), (1, 30)],
    [(0, 0), (1, 40)],
  ]
  steps =
    List.filled_by(4, at => Step { wait: [200, 600][at % 2], parts: [part(0, 0, 0, looks[at])] })
  chase = Chase { steps, beats: List.filled_by(16, at => 1000 + at / 2 * 800 + at % 2 * 200) }
  found = recovered(capture(dark_show([], [chase]), 9000), [1])
  expect_chases(found.chases, [chase], 23)
}

test "a blackout interrupts a chase in the middle of a step" {
  chase = marquee([0, 1, 2], 1000, 600, 600, 12)
  blackout = go(7900, 0, [(1, 0), (2, 0)])
  found = recovered(capture(dark_show([blackout], [chase]), 9000))
  expect found.chases.size == 1 and found.chases[0].steps.size == 3
  expect_cues(found.cues.last_items(1), [blackout], 23)
  expect found.interruptions.map(each => (each.by, each.channels))
    == [(:cue(found.cues.size - 1), [1, 2])]
}

test "looks that repeat at no steady rate are cues" {
  cues = List.filled_by(10, at => go(1000 + 150 * at * at + 300 * at, 200, [
    (0, u8((at + 1) % 2 * 255)),
  ]))
  found = recovered(capture(show_of([0], cues), 18_000))
  expect found.chases.is_empty()
  expect_cues(found.cues, cues, 23)
}

test "a loop of 128 fades on one channel is a chase, and a longer one is cues" {
  count = each(128, 129)
  steps = List.filled_by(count, at => Step { wait: 100, parts: [part(0, 0, 0, [(0, u8(at + 1))])] })
  chase = Chase { steps, beats: List.filled_by(3 * count, at => 1000 + 100 * at) }
  found = recovered(capture(Show { opening: [0], cues: [], chases: [chase] }, 41_000), [0])
  expect_chases(found.chases, if count == 128 { [chase] } else { [] }, 23)
}

test "looks whose rate wanders by several frames are cues" {
  cues =
    List.filled_by(12, at => go(1000 + 500 * at + 15 * at * at, 0, [(0, u8((at + 1) % 2 * 255))]))
  found = recovered(capture(show_of([0], cues), 10_000))
  expect found.chases.is_empty()
  expect_cues(found.cues, cues, 23)
}

test "a channel that skips a beat, or differs twice in a loop, leaves the chase to the others" {
  chase = marquee([0, 1, 2], 1000, 400, 100, 30)
  var cues = List.filled_by(30, at => cue(chase.beats[at], chase.steps[at % 3].parts))
  if each(true, false) {
    cues[15].parts[0].targets.remove(0)
  } else {
    cues[15].parts[0].targets[0].level = 200
    cues[16].parts[0].targets[0].level = 50
  }

  found = recovered(capture(dark_show(cues, []), 14_000))
  others = found.chases.filter(each => channels_of(each) != [0])
  expect others.map(each => (channels_of(each), each.beats.size)) == [([1, 2], 29)]
}

fn channels_of(chase: Chase) -> List<Size> {
  targets = chase.steps.flat_map(step => step.parts.flat_map(each => each.targets))
  Set.of(targets.map(target => target.channel)).keys().sorted()
}

test "two odd beats that are loops apart each split the chase on all of its channels" {
  chase = marquee([0, 1, 2], 1000, 400, 100, 36)
  var cues = List.filled_by(36, at => cue(chase.beats[at], chase.steps[at % 3].parts))
  for odd in [12, 24] { cues[odd].parts[0].targets[0].level = 200 }

  found = recovered(capture(show_of([0, 0, 255], cues), 17_000))
  expect found.chases.map(each => (channels_of(each), each.beats.size))
    == [([0, 1, 2], 12), ([0, 1, 2], 11), ([0, 1, 2], 11)]
  expect_cues(found.cues, [cues[12], cues[24]], 23)
}

test "a fade that goes the other way from its step, and would get the wrong time, stays a cue" {
  steps = [
    Step { wait: 500, parts: [part(0, 100, 300, [(0, 0), (1, 255)])] },
    Step { wait: 500, parts: [part(0, 100, 300, [(0, 128), (1, 0)])] },
  ]
  chase = Chase { steps, beats: List.filled_by(10, at => 1500 + 500 * at) }

  // This is like the second step, but channel 0 falls to its level in the rising time.
  first = cue(1000, [part(0, 100, 100, [(0, 128)]), part(0, 300, 300, [(1, 0)])])
  found = recovered(capture(Show { opening: [255, 255], cues: [first], chases: [chase] }, 7000))
  expect_cues(found.cues, [first], 23)
  expect_chases(found.chases, [chase], 23)
}
