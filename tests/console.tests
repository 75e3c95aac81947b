// A model of a lighting console, to make recordings and to replay cues. It works in floats, steps
// through time, and calls none of the library's playback.

import random
import /recue { recover }
import /src/recording { ChannelKind, Recording }
import /src/settings { Settings }
import /src/show { ChannelPair, Cue, Millis, Part, Show, Target, max_time }

pub const usual = Settings { tolerance: 2, settle: 250, max_delay: 1000 }

// How a console and its recorder differ from the ideal.
pub data Rig {
  // The time between frames.
  gap: Int = 23,
  // Whether levels are rounded down, and not to the nearest.
  truncates: Bool = false,
  // A frame is stamped up to this much late.
  jitter: Int = 0,
  // One frame in this many is lost, unless it's 0.
  loses_one_in: Int = 0,
}

pub const rigs = [
  Rig {},
  Rig { gap: 25 },
  Rig { truncates: true },
  Rig { jitter: 2 },
  Rig { gap: 33, truncates: true, jitter: 1, loses_one_in: 20 },
]

pub data Frame { time: Int, levels: List<u8> }

pub fn part(delay: Millis, rise: Millis, fall: Millis, targets: [(Size, u8)]) -> Part {
  Part { delay, rise, fall, targets: targets.map(((channel, level)) => Target { channel, level }) }
}

pub fn cue(time: Millis, parts: [Part]) -> Cue { Cue { time, parts } }

// Returns a cue that has one time for everything.
pub fn go(time: Millis, duration: Millis, targets: [(Size, u8)]) -> Cue {
  cue(time, [part(0, duration, duration, targets)])
}

// Returns a cue that has one time for everything, and may send a pair to any of its values.
pub fn aim(time: Millis, duration: Millis, values: [(Size, u16)]) -> Cue {
  targets = values.map(((channel, level)) => Target { channel, level })
  cue(time, [Part { delay: 0, rise: duration, fall: duration, targets }])
}

pub fn show_of(opening: [u8], cues: [Cue]) -> Show { Show { opening, cues } }

pub fn pairs_of(channels: [(Int, Int)]) -> List<ChannelPair> {
  channels.map(((coarse, fine)) => ChannelPair { coarse, fine })
}

// Returns a frame's levels, with each pair's value on its coarse channel and 0 on its fine one.
pub fn values_in(bytes: [u8], pairs: [ChannelPair]) -> List<Int> {
  var values = bytes.map(byte => Int(byte))
  for pair in pairs {
    values[pair.coarse] = 256 * values[pair.coarse] + values[pair.fine]
    values[pair.fine] = 0
  }

  values
}

pub fn bytes_of(take values: List<Int>, pairs: [ChannelPair]) -> List<u8> {
  for pair in pairs {
    values[pair.fine] = values[pair.coarse] % 256
    values[pair.coarse] /= 256
  }

  values.map(value => u8(value))
}

// Returns the cues, and a cue for each beat of each chase.
fn unrolled(played: Show) -> List<Cue> {
  var cues = copy played.cues
  for chase in played.chases {
    for at, beat in chase.beats {
      cues.push(cue(beat, chase.steps[at % chase.steps.size].parts))
    }
  }

  cues
}

type Motion { start: Int, duration: Int, from: F64, to: F64 }

fn Motion.exact(self, time: Int) -> F64 {
  if @duration == 0 or time >= @start + @duration { return @to }
  @from + (@to - @from) * F64(time - @start) / F64(@duration)
}

fn Motion.nearest(self, time: Int) -> F64 {
  if @to > @from { (@exact(time) + 0.5).floor() } else { (@exact(time) - 0.5).ceil() }
}

// Returns the levels at each of `times`, which have to be in order. If the console keeps fractions,
// a fade that takes over sets out from the exact level, and not from the one that was shown. Such a
// console rounds a half up, whichever way it's going.
pub fn play(
  played: Show,
  times: [Int],
  truncates: Bool,
  keeps_fractions: Bool = false,
) -> List<List<u8>> {
  var waiting = List<(Int, Part)>()
  for each in unrolled(played) {
    for due in each.parts { waiting.push((each.time + due.delay, due)) }
  }

  waiting.sort_by(entry => entry.0)

  var motions = values_in(played.opening, played.pairs)
    .map(level => Motion { start: 0, duration: 0, from: F64(level), to: F64(level) })
  var frames = List<List<u8>>(), next = 0
  for time in times {
    while waiting.get(next) is some((start, due)) and start <= time {
      for target in due.targets {
        running = motions[target.channel]
        from = if truncates or keeps_fractions {
          running.exact(start)
        } else {
          running.nearest(start)
        }

        duration = if F64(target.level) > from { due.rise } else { due.fall }
        motions[target.channel] = Motion { start, duration, from, to: F64(target.level) }
      }

      next += 1
    }

    values = motions.map(motion => {
      level = if truncates {
        motion.exact(time).floor()
      } else if keeps_fractions {
        (motion.exact(time) + 0.5).floor()
      } else {
        motion.nearest(time)
      }

      level.to_int() else panic("a level is finite")
    })

    frames.push(bytes_of(values, played.pairs))
  }

  frames
}

pub fn capture(played: Show, length: Int, rig: Rig = Rig {}) -> List<Frame> {
  var rng = random.new(length), times = List<Int>()
  for time in 0..length by rig.gap {
    if rig.loses_one_in == 0 or rng.below(rig.loses_one_in) > 0 { times.push(time) }
  }

  var frames = List<Frame>()
  for at, levels in play(played, times, rig.truncates) {
    frames.push(Frame { time: times[at] + rng.below(rig.jitter + 1), levels })
  }

  frames
}

// Captures cues from a console that works out `rate` frames a second, between whole milliseconds.
// `rounding` says how each frame is stamped. Each cue comes `late` ticks after its time, where a
// millisecond has `rate` ticks.
pub fn capture_at_rate(
  played: Show,
  length: Int,
  rate: Int,
  rounding: Round,
  late: Int = 0,
) -> List<Frame> {
  cues = played.cues.map(each => cue(each.time * rate + late, each.parts.map(due => {
    Part { ..due, delay: due.delay * rate, rise: due.rise * rate, fall: due.fall * rate }
  })))

  ticks = List.filled_by(length * rate / 1000 + 1, at => at * 1000)
  levels = play(Show { ..played, cues }, ticks, false)
  List.filled_by(ticks.size, at => {
    time = ticks[at].mul_div(1, rate, rounding) else panic("there's a rate")
    Frame { time, levels: levels[at] }
  })
}

// A console that goes quiet while nothing is changing, as those that use sACN or Art-Net do. It
// sends a change at once, then `repeats` more frames, and then one after each `pause`.
pub data Quiet { repeats: Int = 2, pause: Int = 1000, sends_last: Bool = true }

// Returns those of `frames` that the console sends.
pub fn Quiet.sends(self, frames: [Frame]) -> List<Frame> {
  var sent = frames[..1].list(), due = 0
  for at in 1..frames.size {
    due = if frames[at].levels != frames[at - 1].levels { @repeats + 1 } else { due - 1 }
    has_paused = frames[at].time - sent[sent.size - 1].time >= @pause
    if due > 0 or has_paused or (@sends_last and at == frames.size - 1) { sent.push(frames[at]) }
  }

  sent
}

// Returns the frames of a quiet console that never repeats a change.
pub fn idling(frames: [Frame]) -> List<Frame> {
  Quiet { repeats: 0, sends_last: false }.sends(frames)
}

pub fn recording_of(
  frames: [Frame],
  selectors: [Size] = [],
  pairs: [ChannelPair] = [],
) -> Recording {
  kinds = List.filled_by(frames[0].levels.size, channel => {
    if selectors.has(channel) { ChannelKind.selector } else { :fader }
  })

  var recorded = Recording.with_pairs(kinds, pairs)
  for frame in frames { recorded.push(frame.time, frame.levels) }

  recorded
}

// Recovers the cues, and expects the model's replay of them to keep the library's promises.
pub fn recovered(
  frames: [Frame],
  selectors: [Size] = [],
  chosen: Settings = usual,
  pairs: [ChannelPair] = [],
) -> Show {
  found = recover(recording_of(frames, selectors, pairs), chosen)
  expect_replay(found, frames, selectors, chosen, pairs)
  found
}

pub fn expect_replay(
  found: Show,
  frames: [Frame],
  selectors: [Size],
  chosen: Settings,
  pairs: [ChannelPair],
) {
  expect found.pairs == pairs

  values = frames.map(frame => values_in(frame.levels, pairs))
  for at, bytes in play(found, frames.map(frame => frame.time), false) {
    if bytes == frames[at].levels { continue }

    first = frames.partition_point(other => other.time < frames[at].time - chosen.settle)
    end = frames.partition_point(other => other.time <= frames[at].time + chosen.settle)
    for channel, value in values_in(bytes, pairs) {
      error = (value - values[at][channel]).abs()
      if error == 0 { continue }

      scale = if pairs.any(pair => pair.coarse == channel) { 256 } else { 1 }
      expect error <= scale * chosen.tolerance and not selectors.has(channel)
      expect values[first..end].any(other => other[channel] != values[at][channel])
    }
  }

  for each in unrolled(found).flat_map(each => each.parts) {
    if each.targets.any(target => selectors.has(target.channel)) {
      expect each.rise == 0 and each.fall == 0
    }
  }
}

// Returns any quiet console that README.md allows.
pub fn any_quiet(edit rng: random.Rng) -> Quiet {
  Quiet {
    repeats: [2, 2, 3, between(edit rng, 2, 12)][rng.below(4)],
    pause: [800, 1000, between(edit rng, 100, 4000), max_time][rng.below(4)],
    sends_last: rng.chance(0.5),
  }
}

// Recovers the cues from all of `frames`, and again from those that a quiet console sends. The
// frames are the seed that it's drawn from.
pub fn recoveries(
  frames: [Frame],
  selectors: [Size] = [],
  chosen: Settings = usual,
  pairs: [ChannelPair] = [],
) -> List<Show> {
  var rng = random.new(frames.sum(frame => frame.time * frame.levels.sum(level => Int(level))))
  sent = any_quiet(edit rng).sends(frames)
  [recovered(frames, selectors, chosen, pairs), recovered(sent, selectors, chosen, pairs)]
}

// Returns the show with a pair in place of each of `channels`, at 257 values to a level so that
// full stays full. Their fine channels are added to the end of the frame.
pub fn widened(take show: Show, channels: [Size]) -> Show {
  for channel in channels {
    show.pairs.push(ChannelPair { coarse: channel, fine: show.opening.size })
    show.opening.push(show.opening[channel])
  }

  rescaled(show, value => 257 * value)
}

// Undoes `widened`. A value that's between two levels is left as it is, so it won't pass for
// either.
pub fn narrowed(show: Show) -> Show {
  levels = rescaled(show, value => if value % 257 == 0 { value / 257 } else { value })
  Show { ..levels, opening: show.opening[..show.opening.size - show.pairs.size], pairs: [] }
}

fn rescaled(take show: Show, scale: fn(u16) -> u16) -> Show {
  coarse = show.pairs.map(pair => pair.coarse)
  for edit each in show.cues { rescale(edit each.parts, coarse, scale) }
  for edit chase in show.chases {
    for edit step in chase.steps { rescale(edit step.parts, coarse, scale) }
  }

  show
}

fn rescale(edit parts: [Part], channels: [Int], scale: fn(u16) -> u16) {
  for edit each in parts {
    for edit target in each.targets {
      if channels.has(target.channel) { target.level = scale(target.level) }
    }
  }
}

// Captures a show of faders and selectors, and returns its `recoveries`. It then does so again with
// pairs in place of some or all of the faders.
pub fn recoveries_of(played: Show, length: Int, rig: Rig, selectors: [Size] = []) -> List<Show> {
  var rng = random.new(length * rig.gap)
  share = [0.5, 1.0][rng.below(2)]
  channels = List
    .filled_by(played.opening.size, channel => Size(channel))
    .filter(channel => not selectors.has(channel) and rng.chance(share))

  wide = widened(played, channels)
  recoveries(capture(played, length, rig), selectors)
    + recoveries(capture(wide, length, rig), selectors, usual, wide.pairs).map(narrowed)
}

// Expects the same parts, levels and fade times, and each start to be within `slack` ms.
pub fn expect_cues(found: [Cue], wanted: [Cue], slack: Int) {
  expect found.map(each => without_delays(each.parts))
    == wanted.map(each => without_delays(each.parts))
  for at, each in wanted {
    for rank, due in each.parts {
      expect (found[at].time + found[at].parts[rank].delay - each.time - due.delay).abs() <= slack
    }
  }
}

pub fn without_delays(parts: [Part]) -> List<Part> { parts.map(each => Part { ..each, delay: 0 }) }

// Expects the same cues and chases, with the same channels and levels, and with each time right to
// within a frame.
pub fn expect_same_show(found: Show, played: Show, gap: Int) {
  expect found.chases.map(chase => (chase.steps.size, chase.beats.size))
    == played.chases.map(chase => (chase.steps.size, chase.beats.size))
  expect found.cues.size == played.cues.size
  expect parts_of(found).map(parts => parts.map(each => each.targets))
    == parts_of(played).map(parts => parts.map(each => each.targets))

  wanted = times_of(played)
  for at, time in times_of(found) { expect wanted[at] - gap <= time <= wanted[at] + gap }
}

fn parts_of(show: Show) -> List<List<Part>> {
  show.cues.map(cue => cue.parts)
    + show.chases.flat_map(chase => chase.steps.map(step => step.parts))
}

fn times_of(show: Show) -> List<Int> {
  var times = show.cues.map(cue => Int(cue.time))
  for chase in show.chases {
    for beat in chase.beats { times.push(beat) }
    for step in chase.steps { times.push(step.wait) }
  }

  for each in parts_of(show).flatten() { times.extend([each.delay, each.rise, each.fall]) }

  times
}

pub fn between(edit rng: random.Rng, low: Int, high: Int) -> Int { low + rng.below(high - low + 1) }
