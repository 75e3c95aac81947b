// A cue that takes over a running fade has to come back as it was written, and so has the cue that
// it cut. README.md gives the limits.

import random
import ./console {
  Frame, Rig, capture, cue, expect_cues, go, part, play, recovered, show_of, usual,
}
import /src/show { Cue, Interruption, Show }

// A cue that has one time for two channels.
data Go { time: Int, duration: Int, levels: [u8; 2] }

// The first cue moves channels 0 and 1, and the second moves channels 1 and 2. The frames are
// `gaps` apart, in turn.
data Pair { opening: [u8; 3], first: Go, second: Go, gaps: List<Int>, keeps_fractions: Bool }

// Each cue is its time, its duration and its two levels.
fn pair(
  opening: [u8; 3],
  first: (Int, Int, u8, u8),
  second: (Int, Int, u8, u8),
  gap: Int,
  keeps_fractions: Bool,
) -> Pair {
  Pair {
    opening,
    first: Go { time: first.0, duration: first.1, levels: [first.2, first.3] },
    second: Go { time: second.0, duration: second.1, levels: [second.2, second.3] },
    gaps: [gap],
    keeps_fractions,
  }
}

fn Pair.show(self) -> Show {
  show_of(@opening, [
    go(@first.time, @first.duration, [(0, @first.levels[0]), (1, @first.levels[1])]),
    go(@second.time, @second.duration, [(1, @second.levels[0]), (2, @second.levels[1])]),
  ])
}

fn Pair.gap(self) -> Int { @gaps.max() else panic("there's a gap") }

// Captures until a second after both cues are over.
fn Pair.frames(self) -> List<Frame> {
  length = max(@first.time + @first.duration, @second.time + @second.duration) + 1000
  var times = List<Int>(), time = 0
  while time < length {
    times.push(time)
    time += @gaps[times.size % @gaps.size]
  }

  levels = play(@show(), times, false, @keeps_fractions)
  List.filled_by(times.size, at => Frame { time: times[at], levels: levels[at] })
}

// Expects a cue of one part on these channels, with its start right to within a frame and its time
// to within two. A snap has no time at all.
fn expect_timing(found: Cue, written: Go, channels: [Size], gap: Int) {
  expect found.parts.size == 1
  only = found.parts[0]
  expect only.delay == 0 and only.targets.map(target => target.channel) == channels
  expect (found.time - written.time).abs() <= gap

  slack = if written.duration == 0 { 0 } else { 2 * gap }
  for duration in [only.rise, only.fall] { expect (duration - written.duration).abs() <= slack }
}

fn levels_of(found: Cue) -> List<u8> { found.parts[0].targets.map(target => u8(target.level)) }

fn Pair.expect_second_cue(self, found: Show) {
  expect found.cues.size == 2
  expect_timing(found.cues[1], @second, [1, 2], @gap())
  expect levels_of(found.cues[1]) == @second.levels
}

fn Pair.expect_first_cue(self, found: Show) {
  expect found.cues.size == 2
  expect_timing(found.cues[0], @first, [0, 1], @gap())
  levels = levels_of(found.cues[0])
  expect levels[0] == @first.levels[0]
  expect (Int(levels[1]) - Int(@first.levels[1])).abs() <= 3
    or @looks_alike(levels[1], found.cues[1].time)
}

// Returns whether the first cue could have had this other target, and given the very same frames
// until it was taken over, if the second came at `cut`. Nothing could then tell the two apart.
fn Pair.looks_alike(self, target: u8, cut: Int) -> Bool {
  seen = @frames().filter(frame => frame.time < @second.time)
  for time in @first.time - @gap()..=@first.time + @gap() {
    first = Go { ..@first, time, levels: [@first.levels[0], target] }
    other = Pair { ..self, first, second: Go { ..@second, time: cut } }
    if other.frames().first_items(seen.size) == seen { return true }
  }

  false
}

fn Pair.expect_as_written(self) {
  found = recovered(@frames())
  @expect_first_cue(found)
  @expect_second_cue(found)
  expect found.interruptions
    == [Interruption { time: found.cues[1].time, interrupted: :cue(0), by: :cue(1), channels: [1] }]
}

fn between(edit rng: random.Rng, low: Int, high: Int) -> Int { low + rng.below(high - low + 1) }

// Designers favor full and out.
fn any_level(edit rng: random.Rng) -> u8 {
  u8([0, 255, rng.below(256), rng.below(256)][rng.below(4)])
}

// Returns a time in tenths of a second, from `least` to 20 s. It leans to short ones and whole
// seconds.
fn any_duration(edit rng: random.Rng, least: Int) -> Int {
  between(edit rng, least, [3000, 20_000][rng.below(2)]).round_up([100, 1000][rng.below(2)])
}

// Returns any two cues within the limits, of which the second takes `duration`.
fn any_pair(edit rng: random.Rng, duration: Int) -> Pair {
  loop {
    first = Go {
      time: between(edit rng, 1000, 1033),
      duration: any_duration(edit rng, 1000),
      levels: [any_level(edit rng), any_level(edit rng)],
    }

    drawn = Pair {
      opening: [any_level(edit rng), any_level(edit rng), any_level(edit rng)],
      first,
      second: Go {
        time: first.time + rng.below(first.duration),
        duration,
        levels: [any_level(edit rng), any_level(edit rng)],
      },
      gaps: List.filled_by([1, 1, 7][rng.below(3)], _ => between(edit rng, 23, 33)),
      keeps_fractions: rng.chance(0.5),
    }

    if drawn.moves_enough() and drawn.replays_as_written() { return drawn }
  }
}

fn Pair.moves_enough(self) -> Bool {
  (from, target) = (F64(@opening[1]), F64(@first.levels[1]))
  speed = (target - from) / F64(@first.duration)
  reached = from + speed * F64(@second.time - @first.time)
  onward = F64(@second.levels[0]) - reached
  finisher = F64(@first.levels[0]) - F64(@opening[0])
  starter = F64(@second.levels[1]) - F64(@opening[2])

  [reached - from, onward, finisher, starter].all(move => move.abs() >= 20.0)
    and (target - reached).abs() >= 5.0
    and finisher * speed > 0.0
    and (@second.duration == 0 or not 0.5 < onward / F64(@second.duration) / speed < 2.0)
}

// A replay takes over from a whole level, so it may miss a steady one if the console kept
// fractions.
fn Pair.replays_as_written(self) -> Bool {
  frames = @frames()
  for at, levels in play(@show(), frames.map(frame => frame.time), false) {
    if levels == frames[at].levels { continue }

    Frame { time, levels: recorded } = frames[at]
    first = frames.partition_point(frame => frame.time < time - usual.settle)
    near = frames[first..frames.partition_point(frame => frame.time <= time + usual.settle)]
    for channel, level in recorded {
      is_steady = near.all(frame => frame.levels[channel] == level)
      if is_steady and levels[channel] != level { return false }
    }
  }

  true
}

test "a snap during a fade is a snap, and so are the rest of its cue" {
  (duration, time) = each((10_000, 8010), (5000, 3510))
  pair([255, 100, 0], (1000, duration, 0, 0), (time, 0, 0, 255), 25, each(true, false))
    .expect_as_written()
}

test "any snap during a fade is a snap" (seed: u32) {
  var rng = random.new(seed)
  for _ in 0..5 {
    written = any_pair(edit rng, 0)
    written.expect_second_cue(recovered(written.frames()))
  }
}

test "a slow fade that's taken over keeps its cue's time and its target" {
  keeps_fractions = each(true, false)
  each(
    pair([0, 217, 0], (1000, 15_000, 255, 255), (9340, 5000, 0, 255), 25, keeps_fractions),
    pair([255, 255, 0], (1000, 15_000, 0, 204), (13_270, 3000, 0, 255), 25, keeps_fractions),
  ).expect_as_written()
}

test "a fade that ended and rested keeps its own time, and isn't interrupted" {
  parts = [part(0, 15_000, 15_000, [(0, 255)]), part(0, 5000, 5000, [(1, 237)])]
  cues = [cue(1000, parts), go(9340, 5000, [(1, 0), (2, 255)])]
  found = recovered(capture(show_of([0, 217, 0], cues), 26_001, Rig { gap: 25 }))
  expect_cues(found.cues, cues, 25)
  expect found.cues[0].parts.all(each => each.delay == 0) and found.interruptions.is_empty()
}

test "a slow fade that takes over has its cue's time, and no delay" {
  (time, gap) = each((4510, 25), (3510, 23))
  pair([255, 100, 0], (1000, 5000, 0, 0), (time, 15_000, 0, 255), gap, each(true, false))
    .expect_as_written()
}

test "a short fade that takes over isn't a snap" {
  pair([255, 100, 0], (1000, 5000, 0, 0), (3510, 100, 0, 255), 25, each(true, false))
    .expect_as_written()
}

// A snap only shows in the next frame. If the fade would have arrived by then, it looks just as if
// the snap had followed on.
fn Pair.hides_its_cut(self) -> Bool {
  shown = @frames().first_where(frame => frame.time >= @second.time) else panic("frames go on")
  level_time = @first.duration / (Int(@first.levels[1]) - Int(@opening[1])).abs()
  @second.duration == 0 and shown.time + level_time >= @first.time + @first.duration
}

test "any cue that takes over a running fade comes back as written, with its interruption" (
  seed: u32,
) {
  var rng = random.new(seed)
  for duration in [0, 100, any_duration(edit rng, 100), any_duration(edit rng, 100), 15_000] {
    written = any_pair(edit rng, duration)
    if not written.hides_its_cut() { written.expect_as_written() }
  }
}

test "any run of early GOs comes back as written, though one channel never rests" (seed: u32) {
  // Each cue turns channel 0 around, and moves a channel of its own the same way.
  var rng = random.new(seed), cues = List<Cue>(), time = 1000
  for number in 0..6 {
    (duration, level) = (between(edit rng, 3, 8) * 1000, u8([255, 0][number % 2]))
    cues.push(go(time, duration, [(0, level), (number + 1, level)]))
    time += between(edit rng, duration / 2, duration * 9 / 10)
  }

  rig = Rig { gap: between(edit rng, 23, 33) }
  opening = [u8(0)] + List.filled_by(6, _ => u8(between(edit rng, 20, 235)))
  found = recovered(capture(show_of(opening, cues), time + 9000, rig))
  expect found.cues.size == cues.size
  for number, each in found.cues {
    level = levels_of(cues[number])[0]
    written = Go {
      time: cues[number].time,
      duration: cues[number].parts[0].rise,
      levels: [level, level],
    }

    expect_timing(each, written, [0, number + 1], rig.gap)
    expect (Int(levels_of(each)[0]) - Int(level)).abs() <= 3 and levels_of(each)[1] == level
  }

  expect found.interruptions == List.filled_by(5, at => Interruption {
    time: found.cues[at + 1].time,
    interrupted: :cue(at),
    by: :cue(at + 1),
    channels: [0],
  })
}

test "a fade that finishes doesn't take the length of one that was cut just before its end" {
  written = pair([149, 0, 0], (1030, 1000, 249, 255), (2007, 1000, 178, 255), 30, true)
  expect recovered(written.frames()).cues[0].parts == written.show().cues[0].parts
}

test "a target is the one that the frames show, even if it's near full or the fade was cut early" {
  each(
    pair([216, 30, 200], (1006, 10_000, 255, 249), (2354, 2000, 0, 0), 32, true),
    pair([29, 255, 124], (1039, 15_000, 0, 4), (3026, 100, 0, 4), 31, false),
    pair([0, 0, 112], (1005, 1000, 22, 255), (1128, 0, 0, 187), 33, false),
  ).expect_as_written()
}

test "a fast fade that's cut a frame or two before its end is interrupted" {
  each(
    pair([122, 0, 69], (1009, 1000, 255, 214), (1978, 1000, 0, 12), 29, true),
    pair([32, 35, 255], (1036, 1000, 101, 164), (1997, 0, 0, 0), 30, true),
  ).expect_as_written()
}

test "a snap that follows on as a fast fade ends isn't an interruption, wherever the frames fall" {
  time = each(1000..1033)
  written = pair([0, 0, 0], (time, 1000, 200, 255), (time + 1000, 0, 0, 255), 33, true)
  found = recovered(written.frames())
  written.expect_first_cue(found)
  written.expect_second_cue(found)
  expect found.interruptions.is_empty()
}

test "a fade that's hurried or slowed is cut at its corner, and not where the tolerance runs out" {
  each(
    pair([255, 255, 0], (1015, 10_000, 55, 0), (2002, 15_000, 46, 233), 25, false),
    pair([187, 188, 147], (1034, 2000, 0, 122), (2806, 2000, 97, 255), 28, false),
  ).expect_as_written()
}

test "a slow fade that sets out between two frames of a fast one keeps its end" {
  each(
    pair([0, 59, 0], (1033, 3000, 255, 255), (1687, 15_000, 210, 70), 28, false),
    pair([227, 0, 177], (1018, 1000, 255, 255), (1265, 15_000, 255, 111), 27, true),
  ).expect_as_written()
}

test "a slow fade from between two levels is only held to the frames that are steady" {
  pair([64, 0, 149], (1031, 10_000, 255, 255), (7917, 15_000, 201, 9), 25, true).expect_as_written()
}

test "a gentle takeover begins with the channel of its cue that began from rest" {
  each(
    pair([0, 107, 66], (1009, 15_000, 120, 255), (3700, 3000, 202, 24), 23, false),
    pair([0, 43, 0], (1036, 15_000, 56, 152), (4950, 10_000, 42, 28), 25, false),
    // Channel 2 is so gentle that it could pass for part of the first cue.
    pair([255, 255, 236], (1022, 1000, 7, 85), (1255, 10_000, 255, 194), 33, true),
    // Channel 2 seems to begin a millisecond late, which would miss a steady level of channel 1.
    pair([92, 255, 255], (1010, 3000, 69, 31), (1995, 19_200, 217, 155), 29, true),
  ).expect_as_written()
}

test "a cue is moved a little, if the fade that's cut would otherwise hand on the wrong level" {
  uneven = pair([255, 255, 215], (1026, 2000, 129, 0), (1234, 15_000, 255, 255), 33, true)
  each(
    pair([108, 81, 0], (1008, 2000, 0, 6), (2369, 15_000, 0, 116), 27, false),
    pair([255, 212, 90], (1012, 2000, 95, 4), (2815, 100, 220, 0), 30, true),
    // The second cue's steady levels fix its start, so it's the first that has to move.
    Pair { ..uneven, gaps: [25, 33, 30, 31, 33, 24, 31] },
  ).expect_as_written()
}

test "a fade that stops for no longer than one of its steps is interrupted" {
  // Each moves by about a level a frame, so it suits a round time that ends well before the snap.
  each(
    pair([224, 150, 0], (1016, 2000, 0, 93), (2010, 0, 167, 255), 33, false),
    pair([0, 178, 255], (1024, 2000, 113, 255), (2085, 0, 255, 143), 25, true),
  ).expect_as_written()
}

test "a target that the frames can't settle is one that would have given them" {
  // Six frames show the fade. They're the same if it goes out, and the second cue is 6 ms sooner.
  pair([51, 255, 201], (1025, 1700, 0, 10), (1179, 15_000, 255, 153), 28, true).expect_as_written()

  // Here one stray target suits the frames too, far from the others.
  pair([0, 5, 0], (1005, 2000, 200, 215), (1306, 3000, 135, 255), 30, true).expect_as_written()
}

test "a color wheel snaps with a cue that takes over, and not a frame before or after it" {
  (gap, opening, first, second) = each(
    (
      26,
      [u8(223), 255, 3, 0],
      go(1027, 10_000, [(0, 0), (1, 165)]),
      go(5696, 500, [(1, 255), (2, 80)]),
    ),
    (
      25,
      [u8(120), 169, 255, 0],
      go(1016, 10_000, [(0, 2), (1, 101)]),
      go(5925, 5000, [(1, 0), (2, 165)]),
    ),
  )
  cues = [first, cue(second.time, second.parts + [part(0, 0, 0, [(3, 64)])])]
  times = List.filled_by(12_000 / gap, at => at * gap)
  levels = play(show_of(opening, cues), times, false, true)
  found =
    recovered(List.filled_by(times.size, at => Frame { time: times[at], levels: levels[at] }), [3])
  expect_cues(found.cues, cues, gap)
  expect found.cues[1].parts.all(each => each.delay == 0)
}

test "a fade that's cut takes its time from one that reached full, though a cue followed on there" {
  cues = [
    go(1000, 5000, [(0, 255), (1, 200)]),
    go(3000, 1000, [(1, 0), (2, 255)]),
    go(6000, 1000, [(0, 0)]),
  ]
  found = recovered(capture(show_of([0, 0, 0], cues), 8000))
  expect_cues(found.cues, cues, 23)
  expect found.interruptions.map(each => (each.by, each.channels)) == [(:cue(1), [1])]
}

test "a jump from a running fade that's wholly between two frames is a snap" {
  snap = pair([255, 100, 0], (1000, 5000, 0, 0), (3505, 0, 0, 255), 25, each(true, false))
  snap.expect_second_cue(
    recovered(Pair { ..snap, second: Go { ..snap.second, duration: 15 } }.frames())
  )
}
