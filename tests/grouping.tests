import random
import ./console { Rig, capture, cue, expect_cues, go, part, recovered, rigs, show_of, usual }
import /src/settings { Settings }
import /src/show { Cue }

test "a crossfade is one cue, with separate rising and falling times" {
  cues = [cue(1003, [part(0, 3000, 5000, [(0, 255), (1, 60), (2, 0), (3, 140)])])]
  rig = each(rigs)
  expect_cues(
    recovered(capture(show_of([0, 20, 255, 180, 77], cues), 7000, rig)).cues,
    cues,
    rig.gap,
  )
}

test "a color wheel snaps in the same cue as the fade, wherever the frames fall" {
  cues = [
    cue(each(1000, 1008, 1012, 1013, 1023), [
      part(0, 4000, 4000, [(0, 200)]),
      part(0, 0, 0, [(1, 32)]),
    ]),
  ]
  rig = each(rigs)
  found = recovered(capture(show_of([0, 0], cues), 6000, rig), [1]).cues
  expect_cues(found, cues, 2 * rig.gap)
  expect found[0].parts.all(each => each.delay == 0)
}

test "a late fade is a delayed part, or a cue of its own if it's later than the longest delay" {
  (first, late) = (part(0, 2000, 2000, [(0, 255)]), part(750, 1000, 1000, [(1, 0), (2, 200)]))
  frames = capture(show_of([0, 255, 0], [cue(1000, [first, late])]), 4000)
  expect recovered(frames).cues == [cue(1000, [first, late])]

  apart = recovered(frames, chosen: Settings { ..usual, max_delay: 749 })
  expect apart.cues == [cue(1000, [first]), go(1750, 1000, [(1, 0), (2, 200)])]
}

test "channels that barely move still belong to their cue" {
  cues = [go(1000, each(400, 5000), [(0, 255), (1, 101), (2, 102), (3, 97)])]
  frames = capture(show_of([0, 100, 100, 100], cues), 7000, Rig { jitter: each(0, 2) })
  expect_cues(recovered(frames).cues, cues, 23)
}

test "a selector that steps once in the middle of a fade isn't drawn into it" {
  cues = [go(1000, 4000, [(0, 255)]), go(3000, 0, [(1, 1)])]
  expect_cues(recovered(capture(show_of([0, 0], cues), 6000), [1]).cues, cues, 23)
}

test "a whole list of cues comes back as it was written" (seed: u32) {
  var rng = random.new(seed), cues = List<Cue>(), steps = [0, 5, 0, 0, 0, 0, 0, 0]
  opening = steps.map(step => u8(51 * step))
  for number in 0..4 {
    var targets = List<(Size, u8)>()
    for channel in 0..steps.size {
      // The first two always cross, so that both of the cue's times are used.
      step = if channel < 2 { (number + channel + 1) % 2 * 5 } else { rng.below(6) }
      if step != steps[channel] { targets.push((channel, u8(51 * step))) }
      steps[channel] = step
    }

    (rise, fall) = (500 + 500 * rng.below(8), 500 + 500 * rng.below(8))
    cues.push(cue(500 + 5000 * number + rng.below(300), [part(0, rise, fall, targets)]))
  }

  rig = rigs[rng.below(rigs.size)]
  found = recovered(capture(show_of(opening, cues), 21_000, rig)).cues
  expect_cues(found, cues, rig.gap)
}

test "two nudges in different cues aren't joined into one long fade" {
  cues = [go(8000, 2000, [(0, 255), (1, 101)]), go(14_000, 2000, [(0, 0), (1, 102)])]
  found = recovered(capture(show_of([0, 100], cues), 20_000))
  expect_cues(found.cues, cues, 23)
}

test "a gentle fade keeps its own time, though another's would be within the tolerance" {
  cues = [cue(1000, [part(0, 5700, each(5500, 5600, 5800), [(0, 255), (1, 60)])])]
  rig = each(rigs)
  expect_cues(recovered(capture(show_of([0, 100], cues), 8000, rig)).cues, cues, rig.gap)
}

test "a gentle fade isn't drawn into a shorter one that has the same middle" {
  cues = [cue(1000, [part(0, 5600, 5600, [(0, 250)]), part(400, 4800, 4800, [(1, 17)])])]
  expect_cues(recovered(capture(show_of([222, 183], cues), 8000)).cues, cues, 23)
}

test "a color wheel stays with its cue, though a delayed fade begins just after its frame" {
  parts = [
    part(0, 2000, 2000, [(0, 255)]),
    part(0, 0, 0, [(1, 32)]),
    part(100, 5900, 5900, [(2, 127)]),
  ]
  cues = [cue(1025, parts)]
  expect recovered(capture(show_of([0, 0, 0], cues), 8000, Rig { gap: 32 }), [1]).cues == cues
}

data ChannelMove { channel: Size, start: Int, duration: Int, to: u16 }

// Returns what a cue does to each of its channels, in their order.
fn moves_in(played: Cue, opening: [u8]) -> List<ChannelMove> {
  var moves = List<ChannelMove>()
  for due in played.parts {
    for target in due.targets {
      (channel, to) = (target.channel, target.level)
      duration = if to > opening[channel] { due.rise } else { due.fall }
      moves.push(ChannelMove { channel, start: played.time + due.delay, duration, to })
    }
  }

  moves.sorted_by(move => move.channel)
}

test "any cue comes back whole, with its delayed part and its color wheel" (seed: u32) {
  var rng = random.new(seed)
  (gap, delay) = (23 + rng.below(11), 100 + 100 * rng.below(9))
  opening = List.filled_by(7, _ => u8(rng.below(256)))
  times = List.filled_by(3, _ => 100 + 100 * rng.below(60))

  // Each channel moves by 20 levels or more, either way.
  targets = List.filled_by(7, channel => {
    (Size(channel), u8.wrap(Int(opening[channel]) + 20 + rng.below(217)))
  })

  written = cue(1000 + rng.below(gap), [
    part(0, times[0], times[1], targets[..4]),
    part(0, 0, 0, targets[4..5]),
    part(delay, times[2], times[2], targets[5..]),
  ])
  frames = capture(show_of(opening, [written]), 9000, Rig { gap })
  wanted = moves_in(written, opening)

  // A delay that's less than a frame and one level's time looks like a console's rounding.
  level_time = wanted
      .map(move => move.duration / (Int(move.to) - Int(opening[move.channel])).abs())
      .max()
    else 0
  for tolerance in [u8(0), 2] {
    found = recovered(frames, [4], Settings { ..usual, tolerance }).cues
    expect found.size == 1

    moves = moves_in(found[0], opening)
    expect moves.map(move => (move.channel, move.to)) == wanted.map(move => (move.channel, move.to))

    is_clear = tolerance == 0 or delay > 2 * gap + level_time
    for at, move in moves {
      // A fade that moves by about a level a frame suits any time in a range two frames wide.
      expect (move.duration - wanted[at].duration).abs() <= 2 * gap
      expect (move.start - wanted[at].start).abs() <= if is_clear { gap } else { delay + gap }
      if is_clear and tolerance > 0 {
        expect move.start == moves[if at < 5 { 0 } else { 5 }].start
      }
    }
  }
}

test "a channel that pauses between two cues is in both, though it goes on at the same speed" {
  cues = [go(1000, 5000, [(0, 50), (1, 255)]), go(6400, 5000, [(0, 100), (2, 255)])]
  found = recovered(capture(show_of([0, 0, 0], cues), 13_000))
  expect_cues(found.cues, cues, 23)
  expect found.interruptions.is_empty()
}

test "any cues come back as written, if their channels rest between them" (seed: u32) {
  // Channel 0 builds up in three cues, and each of those moves a channel of its own too.
  var rng = random.new(seed), cues = List<Cue>(), level = 0, time = 1000, step_before = 0
  (gap, usual_step) = (23 + rng.below(11), 30 + rng.below(200))
  for number in 0..3 {
    height = 20 + rng.below(66)
    duration = (height * [usual_step, 10 + rng.below(300)][rng.below(2)]).round_up(100)

    // The rest is within README.md's limit, which goes by the time to move by one level.
    step = duration.ceil_div(height)
    time += 3 * gap + max(step_before, step) + 1 + rng.below(300)
    level += height
    cues.push(go(time, duration, [(0, u8(level)), (number + 1, 255)]))
    (time, step_before) = (time + duration, step)
  }

  found = recovered(capture(show_of([0, 0, 0, 0], cues), time + 1000, Rig { gap }))
  expect found.cues.size == cues.size and found.interruptions.is_empty()
  for at, written in cues {
    moves = moves_in(found.cues[at], [0, 0, 0, 0])
    expect moves.map(move => (move.channel, move.to))
      == written.parts[0].targets.map(target => (target.channel, target.level))
    for move in moves {
      expect move.start == found.cues[at].time and (move.start - written.time).abs() <= gap
      expect (move.duration - written.parts[0].rise).abs() <= 2 * gap
    }
  }
}
