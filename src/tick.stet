// Works out when the console made each frame, from its tick and the recorder's stamps.
//
// Each gap between stamps is rounded to whole ticks by itself, so it doesn't matter if the
// recorder's clock drifts. Different frames on one tick were held up, so all but the last go before
// it. A tick is in microseconds, and every other time is in milliseconds.

import ./recording { Recording, are_in_order }
import ./show { Millis, max_time }

type Tick = Int where 1000 <= it <= 1_000_000

// Why a tick was refused. It's `wrong` if the corrected recording's length is too far from the
// stamped one's, and `too_late` if that recording would end after `max_time`. `shared_time` has a
// frame that differs from the one before but has the same corrected time, so no show replays both.
pub type BadTick = out_of_range | wrong | too_late | shared_time(Size)

// Returns the nearest whole number to a fraction. A half goes up.
spec fn nearest(numerator: Int, denominator: Int) -> Int {
  require denominator > 0

  (2 * numerator + denominator).floor_div(2 * denominator)
}

// Returns the number of ticks from the first frame to `frame`.
spec fn ticks_to(stamps: [Millis], tick: Int, frame: Int) -> Int {
  if tick <= 0 or not 0 < frame < stamps.size { return 0 }
  ticks_to(stamps, tick, frame - 1) + nearest(1000 * (stamps[frame] - stamps[frame - 1]), tick)
}

// Returns the time of the tick that `frame` lands on.
spec fn tick_time(stamps: [Millis], tick: Int, frame: Int) -> Int {
  first = stamps.first() else return 0
  first + nearest(tick * ticks_to(stamps, tick, frame), 1000)
}

// Returns the first frame that lands on the same tick as `frame`.
spec fn first_on_tick(stamps: [Millis], tick: Int, frame: Int) -> Int {
  claim min(frame, 0) <= result <= frame
  claim result <= 0 or ticks_to(stamps, tick, result - 1) != ticks_to(stamps, tick, frame)
  claim every at in result..frame { ticks_to(stamps, tick, at) == ticks_to(stamps, tick, frame) }

  is_first = frame <= 0 or ticks_to(stamps, tick, frame - 1) != ticks_to(stamps, tick, frame)
  if is_first { frame } else { first_on_tick(stamps, tick, frame - 1) }
}

// Returns the last frame that lands on the same tick as `frame`.
spec fn last_on_tick(stamps: [Millis], tick: Int, frame: Int) -> Int {
  claim frame <= result <= max(frame, stamps.size - 1)
  claim result >= stamps.size - 1
    or ticks_to(stamps, tick, result + 1) != ticks_to(stamps, tick, frame)
  claim every at in frame..=result { ticks_to(stamps, tick, at) == ticks_to(stamps, tick, frame) }

  is_last =
    frame >= stamps.size - 1 or ticks_to(stamps, tick, frame + 1) != ticks_to(stamps, tick, frame)
  if is_last { frame } else { last_on_tick(stamps, tick, frame + 1) }
}

pub spec fn corrected_time(recording: Recording, tick: Int, frame: Int) -> Int {
  stamps = recording.times
  (first, last) = (first_on_tick(stamps, tick, frame), last_on_tick(stamps, tick, frame))
  are_alike = every at in first + 1..=last { not recording.is_change(at) }
  if first <= 0 or are_alike or stamps.is_empty() { return tick_time(stamps, tick, frame) }

  (before, own) = (ticks_to(stamps, tick, first - 1), ticks_to(stamps, tick, frame))
  stamps[0] + moved_time(tick, before, own, last - first + 1, last - frame)
}

// Returns the time from the first frame to one of `size` that land on the tick `own`, and that's
// `behind` their last. They're a tick apart, unless that would reach the tick `before`, which has
// the frame before them. Then they're spaced evenly.
spec fn moved_time(tick: Int, before: Int, own: Int, size: Int, behind: Int) -> Int {
  require size > 0

  if own - (size - 1) > before { return nearest(tick * (own - behind), 1000) }
  nearest(tick * (before * size + (own - before) * (size - behind)), 1000 * size)
}

// Says that the corrected length is off by more than 2% of the stamped length, plus one tick.
pub spec fn is_wrong(stamps: [Millis], tick: Int) -> Bool {
  last = stamps.last() else return false
  error = (tick_time(stamps, tick, stamps.size - 1) - last).abs()
  100 * (1000 * error - tick) > 2 * 1000 * (last - stamps[0])
}

// Returns the corrected time of each frame so far, if the console sends on a steady `tick`. That's
// in microseconds, from 1,000 to 1,000,000. Frames that land on one tick are moved apart,
// unless they're all alike or it's the first frame's.
export fn corrected_times(recording: Recording, tick: Int) -> List<Millis> fails BadTick {
  spec stamps = recording.times
  spec is_in_range = 1000 <= tick <= 1_000_000
  spec end = tick_time(stamps, tick, stamps.size - 1)

  claim (fails :out_of_range) == not is_in_range
  claim (fails :wrong) == (is_in_range and is_wrong(stamps, tick))
  claim succeeds == (is_in_range and not is_wrong(stamps, tick) and end <= 1 << 48)
  claim if succeeds {
    result.size == stamps.size
      and result.is_sorted()
      and every frame, time in result { time == corrected_time(recording, tick, frame) }
  }

  times = correct(recording, Tick.of(tick) else fail :out_of_range)
  last = times.last() else return []

  // Each millisecond of the stamped length allows 2% of itself, which is 20 microseconds.
  stamped = recording.times[times.size - 1]
  if 1000 * (last - stamped).abs() > 20 * (stamped - times[0]) + tick { fail :wrong }
  if last > max_time { fail :too_late }
  times.map(time => Millis(time))
}

// Returns a copy of the recording that's in corrected times.
pub fn corrected(recording: Recording, tick: Int) -> Recording fails BadTick {
  claim succeeds == (corrected_times(recording, tick) returns times and recording.can_take(times))
  claim if succeeds {
    corrected_times(recording, tick) returns times and result.has_frames_of(recording, times)
  }

  times = corrected_times(recording, tick)
  recording.retimed(times) catch shared { fail :shared_time(shared.frame) }
}

fn count_ticks(stamps: [Millis], tick: Tick) -> List<Int> {
  proved require are_in_order(stamps)
  claim result.size == stamps.size and result.is_sorted()
  claim every frame, count in result { count == ticks_to(stamps, tick, frame) and count >= 0 }

  var counts = List<Int>(), ticks = 0
  for frame, stamp in stamps {
    invariant counts.size == frame and ticks == ticks_to(stamps, tick, frame - 1)
    invariant every at, count in counts { count == ticks_to(stamps, tick, at) }

    if frame > 0 {
      ticks += (1000 * (stamp - stamps[frame - 1]) + tick / 2) / tick
    }

    counts.push(ticks)
  }

  counts
}

fn correct(recording: Recording, tick: Tick) -> List<Int> {
  spec stamps = recording.times
  claim result.size == stamps.size and result.is_sorted()
  claim every frame, time in result { time == corrected_time(recording, tick, frame) }
  claim if result.last() is some(time) { time == tick_time(stamps, tick, stamps.size - 1) }

  (counts, changes) = (count_ticks(recording.times, tick), recording.changes())
  var times = List<Int>()
  while times.size < counts.size {
    // Each pass does all the frames on one tick, and the last of them keeps its time.
    invariant every frame, time in times { time == corrected_time(recording, tick, frame) }
    invariant if times.last() is some(time) {
      time == tick_time(stamps, tick, times.size - 1)
        and counts.get(times.size) != counts[times.size - 1]
    }

    first = times.size
    var end = first + 1, are_alike = true
    while end < counts.size and counts[end] == counts[first] {
      invariant every at in first..end { counts[at] == counts[first] }
      invariant are_alike == every at in first + 1..end { not recording.is_change(at) }

      if changes[end] { are_alike = false }
      end += 1
    }

    // Frames that don't move are given no room before their tick.
    (own, size) = (counts[first], end - first)
    before = if first == 0 or are_alike { own } else { counts[first - 1] }
    prove if first > 0 {
      nearest(tick * counts[first - 1], 1000) <= nearest(tick * before, 1000)
    }

    proof moves_in_order(tick, before, own, size, 0)

    for frame in first..end {
      invariant times.size == frame and times.is_sorted()
      invariant every at, time in times { time == corrected_time(recording, tick, at) }
      invariant if times.last() is some(time) {
        time <= stamps[0] + moved_time(tick, before, own, size, end - frame)
      }

      invariant if frame == end { times[end - 1] == tick_time(stamps, tick, end - 1) }

      proof moves_in_order(tick, before, own, size, end - 1 - frame)
      times.push(recording.times[0] + move_back(tick, before, own, size, end - 1 - frame))
    }
  }

  times
}

fn move_back(tick: Tick, before: Int, own: Int, size: Int, behind: Int) -> Int {
  proved require 0 <= before <= own, 0 <= behind < size
  claim result == moved_time(tick, before, own, size, behind)

  // The frames share out this many ticks, which is one each if there's room.
  room = min(size, own - before)
  parts = i128(own) * size - i128(room) * behind
  proof cancels(tick * (own - behind), size)
  Int((2 * i128(tick) * parts + 1000 * size).floor_div(2000 * size))
}

// Frames that are moved stay in order, between the frame before them and their own tick.
proof fn moves_in_order(tick: Int, before: Int, own: Int, size: Int, behind: Int) {
  require tick > 0, before <= own, 0 <= behind < size

  spec time = moved_time(tick, before, own, size, behind)
  claim moved_time(tick, before, own, size, behind + 1) <= time
  claim nearest(tick * before, 1000) <= moved_time(tick, before, own, size, size)
  claim if behind == 0 or before == own { time == nearest(tick * own, 1000) }

  cancels(tick * before, size)
  cancels(tick * own, size)
  parts = before * size + (own - before) * (size - behind)
  keeps_order(tick * (parts - (own - before)), tick * parts, 1000 * size)
}

proof fn keeps_order(less: Int, more: Int, denominator: Int) {
  require less <= more, denominator > 0
  claim nearest(less, denominator) <= nearest(more, denominator)
}

proof fn cancels(micros: Int, size: Int) {
  require size > 0
  claim nearest(micros * size, 1000 * size) == nearest(micros, 1000)
}

// Says that the console made each frame one of `counts` ticks after `begin`, in microseconds, and
// that it was stamped less than half a tick later. A console has just one look on each tick.
spec fn are_a_little_late(recording: Recording, tick: Int, begin: Int, counts: [Int]) -> Bool {
  counts.size == recording.times.size and every frame, stamp in recording.times {
    0 <= 2 * (1000 * stamp - begin - counts[frame] * tick) < tick
      and not (frame > 0 and counts[frame] == counts[frame - 1] and recording.is_change(frame))
  }
}

// However late such frames are, their times are the console's own, counted from the first stamp.
// And its true tick is never taken for a wrong one.
pub proof fn lateness_is_undone(recording: Recording, tick: Int, begin: Int, counts: [Int]) {
  require 1000 <= tick, are_a_little_late(recording, tick, begin, counts)

  spec stamps = recording.times
  claim every frame, count in counts {
    error = 1000 * (corrected_time(recording, tick, frame) - stamps[0]) - (count - counts[0]) * tick
    -500 < error <= 500
  }

  claim not is_wrong(stamps, tick)

  prove every frame, count in counts { ticks_to(stamps, tick, frame) == count - counts[0] }
  prove every frame in 0..counts.size {
    corrected_time(recording, tick, frame) == tick_time(stamps, tick, frame)
  }
}
