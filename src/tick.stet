// Works out when the console made each frame, from its tick and the recorder's stamps.
//
// Each gap between stamps is rounded to whole ticks by itself, so it doesn't matter if the
// recorder's clock drifts. A tick is in microseconds, and every other time is in milliseconds.

import ./recording { Recording, are_in_order }
import ./show { Millis, max_time }

type Tick = Int where 1000 <= it <= 1_000_000

// Why a tick was refused. It's `wrong` if the corrected recording's length is too far from the
// stamped one's, and `too_late` if that recording would end after `max_time`. `shared_time` has a
// frame that differs from the one before but has the same corrected time, so no show replays both.
pub type BadTick = out_of_range | wrong | too_late | shared_time(Size)

// Returns the nearest whole number to a fraction. A half goes up.
spec fn nearest(numerator: Int, denominator: Int) -> Int {
  require denominator > 0

  (2 * numerator + denominator).floor_div(2 * denominator)
}

// Returns the number of ticks from the first frame to `frame`.
spec fn ticks_to(stamps: [Millis], tick: Int, frame: Int) -> Int {
  if tick <= 0 or not 0 < frame < stamps.size { return 0 }
  ticks_to(stamps, tick, frame - 1) + nearest(1000 * (stamps[frame] - stamps[frame - 1]), tick)
}

// Returns the time of the tick that `frame` lands on.
spec fn tick_time(stamps: [Millis], tick: Int, frame: Int) -> Int {
  first = stamps.first() else return 0
  first + nearest(tick * ticks_to(stamps, tick, frame), 1000)
}

// Returns the first frame that lands on the same tick as `frame`.
spec fn first_on_tick(stamps: [Millis], tick: Int, frame: Int) -> Int {
  claim min(frame, 0) <= result <= frame
  claim every at in result..frame { ticks_to(stamps, tick, at) == ticks_to(stamps, tick, frame) }

  is_first = frame <= 0 or ticks_to(stamps, tick, frame - 1) != ticks_to(stamps, tick, frame)
  if is_first { frame } else { first_on_tick(stamps, tick, frame - 1) }
}

// Returns the last frame that lands on the same tick as `frame`.
spec fn last_on_tick(stamps: [Millis], tick: Int, frame: Int) -> Int {
  claim frame <= result <= max(frame, stamps.size - 1)
  claim every at in frame..=result { ticks_to(stamps, tick, at) == ticks_to(stamps, tick, frame) }

  is_last =
    frame >= stamps.size - 1 or ticks_to(stamps, tick, frame + 1) != ticks_to(stamps, tick, frame)
  if is_last { frame } else { last_on_tick(stamps, tick, frame + 1) }
}

pub spec fn corrected_time(recording: Recording, tick: Int, frame: Int) -> Int {
  stamps = recording.times
  (first, last) = (first_on_tick(stamps, tick, frame), last_on_tick(stamps, tick, frame))
  are_alike = every at in first + 1..=last { not recording.is_change(at) }
  if first <= 0 or are_alike or stamps.is_empty() { return tick_time(stamps, tick, frame) }

  // They go before the last, a tick apart, unless that would reach the frame before them.
  (before, own) = (ticks_to(stamps, tick, first - 1), ticks_to(stamps, tick, frame))
  if own - (last - first) > before {
    return stamps[0] + nearest(tick * (own - (last - frame)), 1000)
  }

  count = last - first + 1
  stamps[0] + nearest(tick * (before * count + (own - before) * (frame - first + 1)), 1000 * count)
}

// Says that the corrected length is off by more than 2% of the stamped length, plus one tick.
pub spec fn is_wrong(stamps: [Millis], tick: Int) -> Bool {
  last = stamps.last() else return false
  error = (tick_time(stamps, tick, stamps.size - 1) - last).abs()
  100 * (1000 * error - tick) > 2 * 1000 * (last - stamps[0])
}

// Returns the corrected time of each frame so far, if the console sends on a steady `tick`. That's
// in microseconds, from 1,000 to 1,000,000. Frames under half a tick apart get the same time.
export fn corrected_times(recording: Recording, tick: Int) -> List<Millis> fails BadTick {
  spec stamps = recording.times
  spec is_in_range = 1000 <= tick <= 1_000_000
  spec end = tick_time(stamps, tick, stamps.size - 1)

  claim (fails :out_of_range) == not is_in_range
  claim (fails :wrong) == (is_in_range and is_wrong(stamps, tick))
  claim succeeds == (is_in_range and not is_wrong(stamps, tick) and end <= 1 << 48)
  claim if succeeds {
    result.size == stamps.size
      and result.is_sorted()
      and every frame, time in result { time == corrected_time(recording, tick, frame) }
  }

  times = correct(recording.times, Tick.of(tick) else fail :out_of_range)
  last = times.last() else return []

  // Each millisecond of the stamped length allows 2% of itself, which is 20 microseconds.
  stamped = recording.times[times.size - 1]
  if 1000 * (last - stamped).abs() > 20 * (stamped - times[0]) + tick { fail :wrong }
  if last > max_time { fail :too_late }
  times.map(time => Millis(time))
}

// Returns a copy of the recording that's in corrected times.
pub fn corrected(recording: Recording, tick: Int) -> Recording fails BadTick {
  claim succeeds == (corrected_times(recording, tick) returns times and recording.can_take(times))
  claim if succeeds {
    corrected_times(recording, tick) returns times and result.has_frames_of(recording, times)
  }

  times = corrected_times(recording, tick)
  recording.retimed(times) catch shared { fail :shared_time(shared.frame) }
}

fn correct(stamps: [Millis], tick: Tick) -> List<Int> {
  proved require are_in_order(stamps)
  claim result.size == stamps.size and result.is_sorted()
  claim every frame, time in result { time == tick_time(stamps, tick, frame) }

  var times = List<Int>(), ticks = 0
  for frame, stamp in stamps {
    invariant times.size == frame and ticks == ticks_to(stamps, tick, frame - 1)
    invariant every at, time in times { time == tick_time(stamps, tick, at) }

    if frame > 0 {
      ticks += (1000 * (stamp - stamps[frame - 1]) + tick / 2) / tick
    }

    times.push(stamps[0] + (ticks * tick + 500) / 1000)
  }

  times
}

// Says that the console made each frame one of `counts` ticks after `begin`, in microseconds, and
// that it was stamped less than half a tick later. A console has just one look on each tick.
spec fn are_a_little_late(recording: Recording, tick: Int, begin: Int, counts: [Int]) -> Bool {
  counts.size == recording.times.size and every frame, stamp in recording.times {
    0 <= 2 * (1000 * stamp - begin - counts[frame] * tick) < tick
      and not (frame > 0 and counts[frame] == counts[frame - 1] and recording.is_change(frame))
  }
}

// However late such frames are, their times are the console's own, counted from the first stamp.
// And its true tick is never taken for a wrong one.
pub proof fn lateness_is_undone(recording: Recording, tick: Int, begin: Int, counts: [Int]) {
  require 1000 <= tick, are_a_little_late(recording, tick, begin, counts)

  spec stamps = recording.times
  claim every frame, count in counts {
    error = 1000 * (corrected_time(recording, tick, frame) - stamps[0]) - (count - counts[0]) * tick
    -500 < error <= 500
  }

  claim not is_wrong(stamps, tick)

  prove every frame, count in counts { ticks_to(stamps, tick, frame) == count - counts[0] }
  prove every frame in 0..counts.size {
    corrected_time(recording, tick, frame) == tick_time(stamps, tick, frame)
  }
}
