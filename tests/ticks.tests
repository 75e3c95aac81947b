// Given the console's tick, frames that were stamped late have to come back as if they weren't.

import random
import ./console {
  Frame, Quiet, Rig, aim, any_quiet, between, capture, expect_replay, expect_same_show, go,
  pairs_of, part, play, recording_of, show_of, usual,
}
import /recue { recover, recover_with_tick }
import /src/recording { Recording }
import /src/show { Chase, ChannelPair, Millis, Show, Step, max_time }
import /src/tick { corrected_times }

// Recovers the cues with a tick, and expects them to keep the library's promises for every frame,
// at its corrected time.
fn ticked(frames: [Frame], tick: Int, selectors: [Size] = [], pairs: [ChannelPair] = []) -> Show {
  recording = recording_of(frames, selectors, pairs)
  found = recover_with_tick(recording, usual, tick)
  times = corrected_times(recording, tick)
  corrected = List.filled_by(frames.size, at => Frame { ..frames[at], time: times[at] })
  expect_replay(found, corrected, selectors, usual, pairs)
  found
}

// Captures frames 0 to `last`, which are 25 ms apart, and stamps them up to 9 ms late.
fn late(played: Show, last: Int) -> List<Frame> {
  capture(played, 25 * last + 1, Rig { gap: 25 }).map(frame => {
    Frame { ..frame, time: frame.time + [0, 9, 2, 7, 1, 4, 8][frame.time / 25 % 7] }
  })
}

fn running_light(wait: Int, fade: Int = 100) -> Show {
  steps = List.filled_by(4, at => {
    targets: List<(Size, u8)> = [(at, 255), ((at + 3) % 4, 0)]
    Step { wait, parts: [part(0, fade, fade, targets.sorted())] }
  })

  chase = Chase { steps, beats: List.filled_by(40, at => 1000 + at * wait) }
  Show { opening: [0, 0, 0, 255], cues: [], chases: [chase] }
}

fn expect_just(found: Show, played: Show, gap: Int = 25) {
  expect_same_show(found, played, gap)
  expect found.opening == played.opening and found.interruptions.is_empty()
}

test "a running light whose frames are late is one chase with the tick, and then cues without" {
  played = running_light(250)
  frames = late(played, 480)
  expect_just(ticked(frames, 25_000), played)

  recording = recording_of(frames)
  expect_just(recover_with_tick(recording, usual, 25_000), played)
  found = recover(recording, usual)
  expect found.cues.size == 86 and found.chases.is_empty()
}

test "a running light whose frames are late is one chase on a quiet console" {
  played = running_light(1000)
  frames = Quiet { repeats: 3, pause: 900 }.sends(late(played, 1680))
  expect_just(ticked(frames, 25_000), played)
}

test "a dimmer, a pair and a selector whose frames are late are one cue" {
  var cue = aim(1000, 500, [(0, 255), (1, 60_000)])
  cue.parts.push(part(0, 0, 0, [(3, 64)]))
  played = Show { opening: [0, 46, 224, 0], cues: [cue], pairs: pairs_of([(1, 2)]) }
  expect_just(ticked(late(played, 160), 25_000, [3], played.pairs), played)
}

test "it doesn't matter if the recorder's clock runs fast" {
  played = show_of([0], [go(500_000, 3000, [(0, 255)])])
  frames = capture(played, 600_001, Rig { gap: 25 })
    .map(frame => Frame { ..frame, time: frame.time * 1001 / 1000 })
  expect_just(ticked(frames, 25_000), played)

  recording = recording_of(frames)
  expect corrected_times(recording, 25_000).last() == 600_000
  expect_just(recover(recording, usual), show_of([0], [go(500_500, 3000, [(0, 255)])]))
}

test "a wrong tick is refused, and the right one still works" {
  played = running_light(250)
  recording = recording_of(late(played, 480))

  // The last of these would put every frame at one time.
  for tick in [33_333, 22_727, 100_000] {
    expect recover_with_tick(recording, usual, tick) fails :wrong
  }

  for tick in [999, 1_000_001] {
    expect recover_with_tick(recording, usual, tick) fails :out_of_range
  }

  expect_just(recover_with_tick(recording, usual, 25_000), played)
}

test "a recording with no frames has no cues with a tick either" {
  expect recover_with_tick(Recording([:fader]), usual, 25_000) fails :no_frames
}

test "a frame that comes twice in one tick changes nothing" {
  frames = late(running_light(250), 480)
  twice = frames.flat_map(frame => [frame, Frame { ..frame, time: frame.time + 1 }].list())
  expect ticked(twice, 25_000) == ticked(frames, 25_000)
}

// Returns frames of one channel, which has a new level in each.
fn climbing(stamps: [Int]) -> List<Frame> {
  List.filled_by(stamps.size, at => Frame { time: stamps[at], levels: [u8(10 * at)] })
}

fn expect_corrected(frames: [Frame], tick: Int, times: [Int]) {
  expect corrected_times(recording_of(frames), tick).map(time => Int(time)) == times
  _ = ticked(frames, tick)
}

test "different frames on one tick go before the last of them, a tick apart" {
  expect_corrected(climbing([0, 25, 63, 75, 100]), 25_000, [0, 25, 50, 75, 100])
  expect_corrected(climbing([0, 25, 110, 111, 112, 125, 150]), 25_000, [
    0, 25, 50, 75, 100, 125, 150,
  ])
}

test "different frames on one tick are spaced evenly, if there's no room for a tick between them" {
  expect_corrected(climbing([2, 27, 63, 75, 102]), 25_000, [2, 27, 40, 52, 77])
}

test "different frames on the first frame's tick don't move, and are refused" {
  recording = recording_of(climbing([0, 10, 25]))
  expect corrected_times(recording, 25_000) == [0, 0, 25]
  expect recover_with_tick(recording, usual, 25_000) fails :shared_time(1)
}

test "frames on one tick that are all alike don't move" {
  frames = [0, 1, 25, 26].map(time => Frame { time, levels: [if time < 25 { 0 } else { 10 }] })
  expect_corrected(frames, 25_000, [0, 0, 25, 25])
}

test "one frame that's over half a tick late doesn't cost an hour's cues" {
  played = show_of([0], [go(3_590_000, 3000, [(0, 255)])])
  var frames = capture(played, 3_600_001, Rig { gap: 25 })
  frames[3_591_000 / 25].time += 13
  expect_just(ticked(frames, 25_000), played)
}

test "a running light is one chase, though the recorder stalls for three frames" {
  played = running_light(250)
  var frames = capture(played, 12_001, Rig { gap: 25 })
  for at in 0..3 { frames[5025 / 25 + at].time = 5085 + at }

  expect_just(ticked(frames, 25_000), played)
}

test "any stalls of the recorder are undone, or at worst miscounted by a tick each" (seed: u32) {
  var rng = random.new(seed)
  gap = between(edit rng, 23, 33)

  // Every frame differs from the one before, or else they come in runs that are alike.
  hold = [1, between(edit rng, 2, 5)][rng.below(2)]
  var frames = List.filled_by(2000, at => Frame { time: at * gap, levels: [u8(at / hold % 256)] })

  // The frames that were held up come a millisecond apart, and before the next is due.
  var miscounts = 0
  for first in 100..frames.size by 400 {
    count = between(edit rng, 1, 8)
    lateness = between(edit rng, count - 1, gap - 1)
    for behind in 0..count {
      frames[first + count - 1 - behind].time = (first + count - 1) * gap + lateness - behind
    }

    if 2 * lateness >= gap { miscounts += 1 }
  }

  _ = ticked(frames, 1000 * gap)
  times = corrected_times(recording_of(frames), 1000 * gap)
  for at in 1..frames.size {
    if frames[at].levels == frames[at - 1].levels { continue }

    expect times[at - 1] < times[at]
    if hold == 1 { expect (times[at] - at * gap).abs() <= miscounts * gap }
  }
}

test "a frame that differs on any channel is moved apart, along with the others on its tick" {
  var frames = List.filled_by(9, at => Frame { time: 25 * at, levels: [0, 0] })
  frames.insert(5, Frame { time: 101, levels: [0, 0] })
  frames.insert(6, Frame { time: 105, levels: each([200, 0], [0, 1]) })
  expect corrected_times(recording_of(frames, [1]), 25_000)[3..=7] == [75, 83, 92, 100, 125]
  _ = ticked(frames, 25_000, [1])
}

test "different frames that still share a time are refused, since a replay would lose one" {
  recording = recording_of(climbing([0, 3, 4, 5, 6, 300]))
  expect corrected_times(recording, 3000) == [0, 1, 2, 2, 3, 297]
  expect recover_with_tick(recording, usual, 3000) fails :shared_time(3)
  expect recover(recording, usual) succeeds
}

test "any frames are replayed with any tick, unless it's wrong or two times clash" (seed: u32) {
  var rng = random.new(seed), frames = List<Frame>(), levels: List<u8> = [0, 0, 0, 0]
  tick = between(edit rng, 1000, [3000, 40_000, 1_000_000][rng.below(3)])
  var time = [0, rng.below(max_time / 2)][rng.below(2)]
  for _ in 0..between(edit rng, 1, 60) {
    is_crowded = rng.below(8) == 0
    time += 1 + rng.below(if is_crowded { tick } else { 20 * tick }).ceil_div(2000)
    if rng.below(if is_crowded { 10 } else { 2 }) == 0 { levels[rng.below(4)] = u8(rng.below(256)) }
    frames.push(Frame { time, levels })
  }

  recording = recording_of(frames, [1], pairs_of([(3, 0)]))
  times = corrected_times(recording, tick) catch :wrong {
    expect recover_with_tick(recording, usual, tick) fails :wrong
    return
  }

  clashes = List
    .filled_by(frames.size - 1, at => at + 1)
    .filter(at => times[at] == times[at - 1] and frames[at].levels != frames[at - 1].levels)
  _ = ticked(frames, tick, [1], recording.pairs) catch :shared_time(frame) {
    expect clashes.has(frame)
    return
  }

  expect clashes.is_empty()
}

// Returns the show with everything that happens in it `shift` ms sooner.
fn sooner(take show: Show, shift: Int) -> Show {
  for edit cue in show.cues { cue.time -= shift }
  for edit each in show.interruptions { each.time -= shift }
  for edit chase in show.chases { chase.beats = chase.beats.map(beat => Millis(beat - shift)) }

  show
}

test "the first frame's lateness only shifts the show, though it cuts into a fade" {
  played = show_of([0], [go(16, 663, [(0, 255)]), go(679, 206, [(0, 0)])])
  frames = capture(played, 2500, Rig { gap: 25 })[1..]
  shift = each(1, 9, 12)
  shows = [0, shift].map(lateness => {
    ticked(frames.map(frame => Frame { ..frame, time: frame.time - 25 + lateness }), 25_000)
  })

  expect sooner(shows[1], shift) == shows[0]
}

// Returns a stamp that's under half a tick late, for the frame `count` ticks after `begin`.
fn any_stamp(edit rng: random.Rng, begin: Int, tick: Int, count: Int) -> Int {
  (soonest, latest) = ((count * tick).ceil_div(1000), (2 * count * tick + tick - 1) / 2000)
  begin + [soonest, latest, between(edit rng, soonest, latest)][rng.below(3)]
}

test "any show is the same however late its frames are, if that's under half a tick" (seed: u32) {
  var rng = random.new(seed), played = running_light(between(edit rng, 100, 250))
  played.opening.extend([0, 255, 9, 9, 0])
  played.pairs = pairs_of([(6, 7)])
  played.cues = List.filled_by(8, at => {
    targets = [4, 5, 6, 8].filter(_ => rng.chance(0.6)).map(channel => {
      (Size(channel), u16(rng.below(if channel == 6 { 65_536 } else { 256 })))
    })

    aim(rng.below(1 + 1500 * at), [0, 40, 500, 3000][rng.below(4)], targets)
  })

  tick = [25_000, 22_727, between(edit rng, 15_000, 100_000)][rng.below(3)]
  var frames = List<Frame>()
  times = List.filled_by(12_000_000 / tick, count => count * tick / 1000)
  for count, levels in play(played, times, false) {
    frames.push(Frame { time: times[count], levels })
  }

  if rng.chance(0.5) { frames = any_quiet(edit rng).sends(frames) }

  // The second recorder's clock may count from 1970.
  shows = [0, [0, 1_800_000_000_000][rng.below(2)]].map(begin => {
    stamped = frames.map(frame => {
      Frame { ..frame, time: any_stamp(edit rng, begin, tick, (1000 * frame.time).ceil_div(tick)) }
    })

    sooner(ticked(stamped, tick, [8], played.pairs), stamped[0].time)
  })

  expect shows[0] == shows[1]
}

test "a recording may end as late as the clock allows" {
  played = running_light(250, each(0, 100, 250))
  frames = capture(played, each(10_751, 10_801, 10_876), Rig { gap: 25 })
  shift = max_time - frames[frames.size - 1].time
  latest = frames.map(frame => Frame { ..frame, time: frame.time + shift })
  expect sooner(ticked(latest, 25_000), shift) == ticked(frames, 25_000)
}
