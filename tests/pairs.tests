// A moving light's pan or tilt is one value on two channels, and has to come back as one.

import random
import ./console {
  Frame, Quiet, Rig, aim, any_quiet, between, bytes_of, capture, capture_at_rate, expect_same_show,
  pairs_of, play, recovered, recoveries, rigs, usual, values_in,
}
import /src/settings { Settings }
import /src/show { Chase, Cue, Interruption, Millis, Show, Step }

// Returns a show that opens on these values, with 0 for each fine channel.
fn moving_light(opening: [Int], channels: [(Int, Int)], cues: [Cue]) -> Show {
  pairs = pairs_of(channels)
  Show { opening: bytes_of(opening, pairs), cues, pairs }
}

// Captures from 0 to `last`, and recovers that at the full rate and from a quiet console.
fn recover_until(played: Show, last: Int, gap: Int = 25) -> List<Show> {
  recoveries(capture(played, last + 1, Rig { gap }), pairs: played.pairs)
}

fn expect_as_written(played: Show, last: Int) {
  for found in recover_until(played, last) {
    expect_same_show(found, played, 25)
    expect found.opening == played.opening and found.interruptions.is_empty()
  }
}

test "a pan move is one cue" {
  played = moving_light([12_000, 0], [(0, 1)], [aim(1000, 5000, [(0, 42_000)])])
  expect played.opening == [46, 224]
  expect_as_written(played, 8000)
}

test "a trim across a rollover is a fade, and a snap of one value is a cue" {
  cues = [aim(1000, 4000, [(0, 32_800)]), aim(8000, 0, [(0, 32_801)])]
  expect_as_written(moving_light([32_700, 0], [(0, 1)], cues), 10_000)
}

test "a pair that's taken over is in both cues, and the interruption names its coarse channel" {
  cues = [aim(1000, 10_000, [(0, 60_000), (2, 255)]), aim(5000, 2000, [(0, 5000), (3, 200)])]
  played = moving_light([0, 0, 0, 0], [(0, 1)], cues)
  for found in recover_until(played, 13_000) {
    expect_same_show(found, played, 25)
    expect found.interruptions == [
      Interruption { time: found.cues[1].time, interrupted: :cue(0), by: :cue(1), channels: [0] },
    ]
  }
}

test "a chase of positions is one chase, with its exact targets" {
  moves: [(Size, u16); 4] = [(2, 20_000), (0, 50_000), (2, 45_000), (0, 10_000)]
  chase = Chase {
    steps: moves.map(move => Step { wait: 2000, parts: aim(0, 1000, [move]).parts }),
    beats: List.filled_by(16, at => 1000 + 2000 * at),
  }

  played = moving_light([10_000, 0, 45_000, 0], [(0, 1), (2, 3)], [])
  expect_as_written(Show { ..played, chases: [chase] }, 34_000)
}

test "a pair's chase goes from full to out, though it turns between frames" {
  (fades, wait, gap, first, beats): (List<Int>, Int, Int, Int, Int) = each(
    // No whole number of milliseconds suits the steep fade, from the nearest value that shows.
    ([46, 245], 250, 23, 1003, 7),
    ([48, 209, 201, 48], 217, 24, 1015, 12),
    // A round time is a millisecond or two out, and that's hundreds of values.
    ([0, 207], 208, 26, 1018, 6),
    ([224, 206, 0, 182], 231, 33, 1020, 12),
    ([183, 191], 201, 33, 1001, 12),
  )
  steps = List.filled_by(fades.size, at => {
    Step { wait, parts: aim(0, fades[at], [(0, u16(at % 2 * 65_535))]).parts }
  })

  chase = Chase { steps, beats: List.filled_by(beats, at => first + at * wait) }
  played = Show { ..moving_light([65_535, 0], [(0, 1)], []), chases: [chase] }
  for found in recover_until(played, 5000, gap) { expect_same_show(found, played, gap) }
}

// Returns a time in tenths of a second, up to 20 s. It leans to short ones.
fn any_duration(edit rng: random.Rng, least: Int = 100) -> Int {
  between(edit rng, least, max(least, [500, 3000, 20_000][rng.below(3)])).round_up(100)
}

// Returns a level that's from `least` to `most` away from `from`, and no higher than `full`.
fn any_move(edit rng: random.Rng, from: Int, least: Int, most: Int, full: Int) -> Int {
  loop {
    to = [0, full, from + between(edit rng, least, most) * [1, -1][rng.below(2)]][min(
      rng.below(8),
      2,
    )]
    if 0 <= to <= full and least <= (to - from).abs() <= most { return to }
  }
}

// Pan is the pair (0, 3) and tilt is (1, 4). Channel 2 is a dimmer.
const fixture = [(0, 3), (1, 4)]
const fulls = [65_535, 65_535, 255]

// Expects the same cues on the same channels, each with its start right to within a frame and its
// time to within two. A snap has no time at all. A target may be out by `slack` if it's
// interrupted.
fn expect_moves(found: Show, played: Show, gap: Int, slack: Int = 0) {
  expect found.cues.size == played.cues.size and found.chases.is_empty()
  for at, written in played.cues {
    (wanted, parts) = (written.parts[0], found.cues[at].parts)
    expect (found.cues[at].time - written.time).abs() <= gap
    expect parts.sum(each => each.targets.size) == wanted.targets.size
    for target in wanted.targets {
      moves = parts.flat_map(each => each.targets.map(move => (each, move)))
      (part, move) = moves.first_where(each => each.1.channel == target.channel)
        else panic("a channel left its cue")
      is_cut = found.interruptions.any(
        each => each.interrupted == :cue(at) and each.channels.has(target.channel)
      )
      expect (Int(move.level) - Int(target.level)).abs() <= if is_cut { slack } else { 0 }
      expect (found.cues[at].time + part.delay - written.time).abs() <= gap
      for duration in [part.rise, part.fall] {
        expect (duration - wanted.rise).abs() <= if wanted.rise == 0 { 0 } else { 2 * gap }
      }
    }
  }
}

// Returns any cues between which each channel rests, and when they're over. A pair moves by `least`
// values or more.
fn any_cues(edit rng: random.Rng, gap: Int, least: Int) -> (Show, Int) {
  var values = fulls.map(full => rng.below(full + 1)).list()
  var played = moving_light(values + [0, 0], fixture, [])
  var time = 1000 + rng.below(gap), step_before = 0
  for _ in 0..between(edit rng, 1, 4) {
    duration = if rng.chance(0.15) { 0 } else { any_duration(edit rng) }
    var targets = List<(Size, u16)>(), step = 0
    for channel, full in fulls {
      if channel > 0 and rng.chance(0.5) { continue }

      most = if channel == 2 { 255 } else { [2 * least, 30 * least, full][rng.below(3)] }
      to = any_move(
        edit rng,
        values[channel],
        if channel == 2 { 20 } else { least },
        min(most, full),
        full,
      )
      step = max(step, duration.ceil_div((to - values[channel]).abs()))
      targets.push((channel, u16(to)))
      values[channel] = to
    }

    // The rest is within README.md's limit, which goes by the time to move by one step.
    time += 3 * gap + max(step_before, step) + 1 + rng.below([1, 300, 2000][rng.below(3)])
    played.cues.push(aim(time, duration, targets))
    (time, step_before) = (time + duration, step)
  }

  (played, time + 1000)
}

// Expects `any_cues` to come back from their frames, at the full rate and from a quiet console.
fn expect_rested_cues(edit rng: random.Rng, played: Show, frames: [Frame], gap: Int) {
  var sent = any_quiet(edit rng).sends(frames), heard = copy played

  // It takes three silences to show that a console goes quiet. With fewer, a fader's slow fade may
  // run on through one, so the dimmer is held still. The pairs have no such excuse.
  silences = List
    .filled_by(sent.size - 1, at => sent[at + 1].time - sent[at].time)
    .count(time => 2 * time > 3 * gap)
  if silences < 3 {
    for edit frame in sent { frame.levels[2] = played.opening[2] }
    for edit each in heard.cues { each.parts[0].targets.retain(target => target.channel != 2) }
  }

  for (captured, written) in [(frames.list(), played), (sent, heard)] {
    found = recovered(captured, pairs: played.pairs)
    expect_moves(found, written, gap)
    expect found.interruptions.is_empty()
  }
}

test "any cues come back as written, if their pairs rest between them and move by 20 values" (
  seed: u32,
) {
  var rng = random.new(seed)
  gap = between(edit rng, 23, 33)
  (played, last) = any_cues(edit rng, gap, [20, 20 * 256][rng.below(2)])
  expect_rested_cues(edit rng, played, capture(played, last + 1, Rig { gap }), gap)
}

// Returns any two cues within README.md's limits for an interruption, and when they're over. The
// first moves channels 0 and 1, and the second takes pan over as it starts channel 2. Each of the
// other two is a pair or a fader.
fn any_takeover(edit rng: random.Rng, gap: Int) -> (Show, Int) {
  sizes = [256, [1, 256][rng.below(2)], [1, 256][rng.below(2)]]
  channels = [(0, 3), (1, 4), (2, 5)].filter(pair => sizes[pair.0] == 256)
  loop {
    (start, first) = (1000 + rng.below(gap), any_duration(edit rng, 1000))
    (cut, second) =
      (start + rng.below(first), if rng.chance(0.2) { 0 } else { any_duration(edit rng) })
    from = sizes.map(size => [0, 256 * size - 1, rng.below(256 * size)][min(rng.below(4), 2)])
    to = List.filled_by(
      3,
      at => any_move(edit rng, from[at], 20 * sizes[at], 256 * sizes[at], 256 * sizes[at] - 1),
    )
    reached = from[0] + (to[0] - from[0]) * (cut - start) / first
    onward = any_move(edit rng, reached, 20 * 256 + 1, 65_535, 65_535)
    ratio = F64((onward - reached) * first) / F64((to[0] - from[0]) * max(second, 1))

    // A snap that first shows where the fade would have arrived looks as if it followed on.
    is_clear = (reached - from[0]).abs() >= 20 * 256
      and (to[0] - reached).abs() > 5 * 256
      and (to[0] > from[0]) == (to[1] > from[1])
      and if second == 0 { cut.round_up(gap) < start + first } else { not 0.5 < ratio < 2.0 }
    if not is_clear { continue }

    cues = [
      aim(start, first, [(0, u16(to[0])), (1, u16(to[1]))]),
      aim(cut, second, [(0, u16(onward)), (2, u16(to[2]))]),
    ]
    return (
      moving_light(from.list() + [0, 0, 0], channels, cues),
      max(start + first, cut + second) + 1000,
    )
  }
}

fn expect_takeover(found: Show, played: Show, gap: Int, slack: Int = 3 * 256) {
  expect_moves(found, played, gap, slack)
  expect found.cues.all(cue => cue.parts.size == 1 and cue.parts[0].delay == 0)
  expect found.interruptions
    == [Interruption { time: found.cues[1].time, interrupted: :cue(0), by: :cue(1), channels: [0] }]
}

test "any cue that takes over a pair comes back as written, with its interruption" (seed: u32) {
  var rng = random.new(seed)
  gap = between(edit rng, 23, 33)
  (played, last) = any_takeover(edit rng, gap)
  for found in recover_until(played, last, gap) { expect_takeover(found, played, gap) }
}

test "a pair's long fade is cut at its corner, though that's near one end" {
  cues = [aim(1017, 20_000, [(0, 58_667), (2, 255)]), aim(8455, 1800, [(0, 32_551), (3, 255)])]
  played = moving_light([0, 0, 0, 0], [(0, 1)], cues)
  for found in recover_until(played, 22_000, 33) { expect_same_show(found, played, 33) }
}

test "a trim that's soon undone isn't lost, though it's within the tolerance and never steady" {
  duration = each(0, 100, 300)
  cues = [aim(1000, duration, [(0, 30_020)]), aim(1100 + duration, duration, [(0, 30_000)])]
  expect_as_written(moving_light([30_000, 0], [(0, 1)], cues), 3000)
}

test "a small snap stays a snap, though the rest of its cue fades quickly" {
  parts = aim(0, 100, [(2, 255)]).parts + aim(0, 0, [(0, 30_100)]).parts
  expect_as_written(moving_light([30_000, 0, 0], [(0, 1)], [Cue { time: 1005, parts }]), 3000)
}

test "a pair's flicker within the tolerance makes no cues" {
  var rng = random.new(1)
  (pairs, spread) = (pairs_of([(0, 1)]), each(3, 500))
  frames = List.filled_by(500, at => {
    Frame { time: at * 23, levels: bytes_of([32_767 + rng.below(spread), 0], pairs) }
  })

  expect recovered(frames, pairs: pairs).cues.is_empty()
}

test "a pair's curved fade is a few straight ones" {
  pairs = pairs_of([(0, 1)])
  frames = List.filled_by(300, at => {
    progress = (at - 50).clamp(0, 200)
    Frame { time: at * 25, levels: bytes_of([65_535 * progress * progress / 40_000, 0], pairs) }
  })

  expect 2 <= recovered(frames, pairs: pairs).cues.size <= 10
}

test "a pair's fades, trims and snaps keep their times on any console" {
  cues = [
    aim(1000, 3000, [(0, 25_000)]),
    aim(6000, 1500, [(0, 25_300)]),
    aim(9000, 0, [(0, 10_000)]),
    aim(11_000, 500, [(0, 0)]),
    aim(13_000, 20_000, [(0, 300)]),
  ]
  (played, rig) = (moving_light([0, 0], [(0, 1)], cues), each(rigs))
  expect_moves(recovered(capture(played, 35_000, rig), pairs: played.pairs), played, 2 * rig.gap)
}

test "a cue on a moving light is whole, though its frames are stamped to the millisecond before" {
  var fades = aim(0, 3000, [(0, 255), (1, 45_000), (4, 10_000)]).parts
  fades[0].fall = 5000
  written = Cue { time: 1000, parts: fades + aim(0, 0, [(3, 64)]).parts }
  played = moving_light([0, 20_000, 0, 0, 50_000, 0], [(1, 5), (4, 2)], [written])
  expect played.opening == [0, 78, 80, 0, 195, 32]

  frames = capture_at_rate(played, 8000, 44, :floor)
  expect frames.size == 353
  for found in recoveries(frames, [3], usual, played.pairs) {
    expect_same_show(found, played, 22)
    expect found.cues[0].parts == written.parts and found.interruptions.is_empty()
  }

  // `recovered` expects every byte of every frame to be replayed.
  _ = recovered(frames, [3], Settings { ..usual, tolerance: 0 }, played.pairs)
}

test "a pair's sweep is whole with such stamps, unless no one fade would keep the tolerance" {
  (start, duration) = (each(1000..1100), each(100, 128))
  played = moving_light([0, 0], [(0, 1)], [aim(start, duration, [(0, 65_535)])])
  frames = capture_at_rate(played, 2000, each(30, 44), :floor)
  found = recovered(frames, pairs: played.pairs)
  if duration == 128 or found.cues.size == 1 { return expect_moves(found, played, 23) }

  // A millisecond of this one is more than the tolerance.
  times = frames.map(frame => frame.time)
  for time in start - 5..=start + 5 {
    for other in duration - 8..=duration + 8 {
      replayed = play(Show { ..played, cues: [aim(time, other, [(0, 65_535)])] }, times, false)
      errors = List.filled_by(times.size, at => {
        values_in(replayed[at], played.pairs)[0] - values_in(frames[at].levels, played.pairs)[0]
      })

      expect errors.any(error => error.abs() > 512)
    }
  }
}

// Captures at `rate` frames a second with any stamps.
fn any_stamps(edit rng: random.Rng, played: Show, last: Int, rate: Int) -> List<Frame> {
  rounding = [Round.floor, :half_up, :ceiling][rng.below(3)]
  capture_at_rate(played, last, rate, rounding, rng.below(2) * rng.below(rate))
}

test "any cues come back as written, though frames are stamped to a whole millisecond" (seed: u32) {
  var rng = random.new(seed)
  rate = [30, 44, between(edit rng, 30, 44)][rng.below(3)]
  gap = 1000.ceil_div(rate)
  (played, last) = any_cues(edit rng, gap, [20, 20 * 256][rng.below(2)])
  frames = any_stamps(edit rng, played, last, rate)
  expect_rested_cues(edit rng, played, frames, gap + 1)
}

test "any takeover comes back as written, though frames are stamped to a whole millisecond" (
  seed: u32,
) {
  var rng = random.new(seed)
  rate = [30, 44, between(edit rng, 30, 44)][rng.below(3)]
  gap = 1000.ceil_div(rate)
  (played, last) = any_takeover(edit rng, gap)

  // A millisecond is too large a share of a few frames for them to show where a fade was heading.
  slack = if played.cues[1].time - played.cues[0].time < 10 * gap { 65_535 } else { 3 * 256 }
  for found in recoveries(any_stamps(edit rng, played, last, rate), pairs: played.pairs) {
    expect_takeover(found, played, gap + 1, slack)
  }
}

// Returns looks for pan and tilt, of which each moves something, and pan only repeats once a loop.
// The positions are far apart, or as little as `least` values, or some of each.
fn any_positions(edit rng: random.Rng, least: Int) -> List<List<Int>> {
  loop {
    centers = List.filled_by(between(edit rng, 1, 3), _ => least * rng.below(64_000 / least))
    spread = [3, 50][rng.below(2)]
    values = List.filled_by(4, _ => centers[rng.below(centers.size)] + least * rng.below(spread))
    looks =
      List.filled_by(between(edit rng, 2, 6), _ => List.filled_by(2, _ => values[rng.below(4)]))
    steps = List.filled_by(looks.size, at => at)
    each_step_shows = steps.all(at => looks[at] != looks[(at + 1) % looks.size])
    takes_the_loop =
      steps[1..].all(shift => steps.any(at => looks[at][0] != looks[(at + shift) % looks.size][0]))
    if each_step_shows and takes_the_loop { return looks }
  }
}

test "any chase of positions is one chase, if it snaps or each is held until it's steady" (
  seed: u32,
) {
  var rng = random.new(seed)
  gap = between(edit rng, 23, 33)
  fade =
    [0, 2 * gap, between(edit rng, 2 * gap, 3000), 100 * between(edit rng, 1, 30)][rng.below(4)]

  // A fade only keeps its time if it moves by 20 values.
  looks = any_positions(edit rng, if fade == 0 { 2 } else { 20 })
  hold = if fade == 0 and rng.chance(0.5) { 200 } else { 2 * usual.settle + 2 * gap }
  wait = fade + hold + rng.below(2) * rng.below(1000)
  steps = List.filled_by(looks.size, at => {
    before = looks[(at + looks.size - 1) % looks.size]
    moved = [0, 1].filter(channel => looks[at][channel] != before[channel])
    Step {
      wait,
      parts: aim(0, fade, moved.map(channel => (Size(channel), u16(looks[at][channel])))).parts,
    }
  })

  first = 1000 + rng.below(gap)
  beats: List<Millis> =
    List.filled_by(3 * looks.size + rng.below(2) * rng.below(10), at => first + at * wait)
  opening = looks[looks.size - 1] + [0, 0, 0]
  played = Show { ..moving_light(opening, fixture, []), chases: [Chase { steps, beats }] }
  for found in recover_until(played, first + beats.size * wait + 1000, gap) {
    expect_same_show(found, played, gap)
    expect found.interruptions.is_empty()
  }
}

test "a cue that follows on as a pair arrives isn't an interruption" (seed: u32) {
  var rng = random.new(seed)
  gap = between(edit rng, 23, 33)
  var (played, last) = any_takeover(edit rng, gap)

  // The second cue waits for the first, and turns pan back to where it began.
  played.cues[1].time = played.cues[0].time + played.cues[0].parts[0].rise
  played.cues[1].parts[0].targets[0].level = u16(values_in(played.opening, played.pairs)[0])
  for found in recover_until(played, last + played.cues[0].parts[0].rise, gap) {
    expect found.interruptions.is_empty()

    // No frame need show pan at its target, so that's an estimate.
    var exact = copy found
    for edit target in exact.cues[0].parts[0].targets {
      written = played.cues[0].parts[0].targets[0].level
      if target.channel == 0 and (Int(target.level) - Int(written)).abs() <= 256 {
        target.level = written
      }
    }

    expect_moves(exact, played, gap)
  }
}

test "a pair is taken over by a sunset, or during one, though each value lasts for frames" (
  seed: u32,
) {
  var rng = random.new(seed)
  (gap, slow) = (between(edit rng, 23, 33), 1000 * between(edit rng, 330, 480))
  (first, second) = if rng.chance(0.5) { (slow, 2000) } else { (2000, slow) }
  onward = u16(35_200 + [5200, -5200][rng.below(2)])
  cues = [
    aim(1000 + rng.below(gap), first, [(0, 36_500), (2, 255)]),
    aim(1000 + first * 4 / 5 + rng.below(gap), second, [(0, onward), (3, 255)]),
  ]
  played = moving_light([30_000, 0, 0, 0], [(0, 1)], cues)
  for found in recover_until(played, first + second + 1000, gap) {
    expect_takeover(found, played, gap)
  }
}

test "a very slow move is one fade, though frames are lost" (seed: u32) {
  var rng = random.new(seed)
  cues = [aim(1000, 1000 * between(edit rng, 5, 30), [(0, u16(between(edit rng, 100, 300)))])]
  played = moving_light([0, 0], [(0, 1)], cues)
  frames = capture(played, 32_000 + rng.below(1000), Rig { loses_one_in: 20 })
  expect_moves(recovered(frames, pairs: played.pairs), played, 2 * 23)
}

test "two trims stay apart, though the console is only quiet in the rest between them" {
  played = each(
    moving_light(
      [35_859, 0],
      [(0, 1)],
      [aim(1188, 2300, [(0, 35_838)]), aim(3668, 2900, [(0, 35_713)])],
    ),
    moving_light(
      [46_930, 0],
      [(0, 1)],
      [aim(2120, 0, [(0, 46_965)]), aim(2219, 700, [(0, 46_992)])],
    ),
  )
  quiet = Quiet { repeats: 3, pause: 9000, sends_last: false }
  frames = quiet.sends(capture_at_rate(played, 8000, 44, :half_up))
  expect_moves(recovered(frames, pairs: played.pairs), played, 23)
}
