// Finds where a channel reached full or out, and turned back at once.
//
// No frame need show it there, so its fades may have been fitted to a level such as 245. Both are
// fitted again, through the limit. A millisecond can be several levels, so it isn't enough to be
// within the tolerance: the error would be handed on, and keep the next fade out of its chase.
//
// In each of these functions, `gap` is the usual time between frames.

import ./fade { Fade, level_at }
import ./lane { Lane, Plan, Plateau }
import ./line { fit_between, round_times }
import ./show { Millis }

// Sends the fade `at` to full or out and starts the next one from there, if that's what the frames
// show. Otherwise it returns false and changes nothing.
pub fn try_peak(edit lane: Lane, at: Size, gap: Int) -> Bool {
  (into, out) = fit_peak(lane, at, gap) else return false

  // Either end may be out by a level, so they can seem to overlap. Then they meet halfway, unless
  // the fade out is much steeper, and can't bear to be moved.
  if into.end() - out.start > into.level_time() + out.level_time() { return false }
  overlap = if out.start < into.arrival() { into.end() - out.start } else { 0 }
  early = if 2 * out.duration < into.duration { overlap } else { overlap / 2 }
  (end, turn) = (into.end() - early, out.start + overlap - early)

  // A console that rounds down makes both fades seem nearer to the peak, so one with a round time
  // is moved, and not shortened. But a slow fade's round time may be far out, and it's only kept
  // if the frames miss a peak that any other console would show.
  is_hidden = into.level_time() > gap + 1 and lane.fades[at].to != into.to
  may_move = into.level_time() < gap or is_hidden
  time_in = if may_move and is_round(into) { Int(into.duration) } else { end - into.start }
  time_out = if may_move and is_round(out) { Int(out.duration) } else { out.end() - turn }

  earliest = min(lane.fades.get(at - 1)?.arrival() else 0, lane.fades[at].start)
  start = max(end - time_in, earliest)
  lane.try_plans(at, [
    Plan { start, duration: if is_round(into) { time_in } else { end - start }, to: into.to },
    Plan { start: turn, duration: time_out, to: out.to },
  ])
}

// Sends the fade `at`, which was cut, to full or out, if a snap follows it and the frames suit its
// getting there first. They also suit a snap that came a little early, so this is only for the
// steps of a chase.
pub fn try_peak_before_snap(edit lane: Lane, at: Size, gap: Int) {
  fade = lane.fades[at]
  snap = lane.fades.get(at + 1) else return
  if fade.duration == 0 or snap.duration > 0 or fade.to == lane.limit(fade) { return }
  if time_at(fade, lane.limit(fade)) > snap.start + gap { return }

  begin = lane.plateaus.partition_point(plateau => plateau.first <= fade.start) - 1
  peak = lane.plateaus.partition_point(plateau => plateau.first < snap.start) - 1
  into = fit_between(lane.plateaus[begin..=peak], fade.from, lane.limit(fade)) else return
  (nearest, shown) = (lane.plateaus[peak], lane.next_change(snap.start) else snap.start)
  if into.arrival() > shown
      or (Int(into.level(nearest.last)) - Int(nearest.level)).abs() > lane.level_size {
    return
  }

  _ = lane.try_plans(at, [
    Plan { start: fade.start, duration: into.end() - fade.start, to: into.to },
  ])
}

fn is_round(fade: Fade) -> Bool { round_times(fade.duration).has(fade.duration) }

// Returns the fade into the limit, and the fade out of it.
fn fit_peak(lane: Lane, at: Size, gap: Int) -> (Fade, Fade)? {
  if not may_peak(lane, at, gap) { return none }

  (fade, next) = (lane.fades[at], lane.fades[at + 1])
  begin = lane.plateaus.partition_point(plateau => plateau.first <= fade.start) - 1

  // No frame shows the target of a pair's fade that already goes to a peak.
  until = lane.fades.get(at + 2)?.end() else Int.max_value()
  shown = lane.plateaus[..lane.plateaus.partition_point(plateau => plateau.first <= until)]
  peak = try find_level(shown, begin + 1, fade.to)
  last_frame = shown.partition_point(plateau => plateau.first <= next.end()) - 1
  goal = find_level(shown, peak + 1, next.to)
    else if lane.is_pair() and last_frame > peak { last_frame } else { return none }
  into = try fit_between(lane.plateaus[begin..=peak], fade.from, lane.limit(fade))

  // One frame doesn't fix the time of the fade out, so then the nearest is tried as its second.
  nearest = lane.plateaus[peak]
  for first in reverse peak - Int(goal == peak + 2)..=peak {
    out = try fit_out(lane, at + 1, lane.plateaus[first..=goal], gap)

    // A frame that's on neither line shows that the channel rested short of the limit.
    is_explained = [nearest.first, nearest.last].all(time => {
      (Int(level_at(fade.from, [into, out], time)) - Int(nearest.level)).abs() <= lane.level_size
    })

    if is_explained { return (into, out) }
  }

  none
}

// Fits the fade `at` to its plateaus, as if it had come from the limit behind it.
fn fit_out(lane: Lane, at: Size, plateaus: [Plateau], gap: Int) -> Fade? {
  (from, fade) = (lane.limit(lane.fades[at - 1]), lane.fades[at])
  if not may_peak(lane, at, gap) { return fit_between(plateaus, from, fade.to) }

  // Its times are only whole milliseconds if it's fitted to its own limit. But it has to stop at
  // its present target until its own peak has been tried.
  whole = try fit_between(plateaus, from, lane.limit(fade))
  end = min(time_at(whole, fade.to), lane.fades[at + 1].start)
  Fade { ..whole, duration: try Millis.of(end - whole.start), to: fade.to }
}

// Returns whether the channel turns back after this fade, with about enough time to get to the
// limit and back.
fn may_peak(lane: Lane, at: Size, gap: Int) -> Bool {
  fade = lane.fades[at]
  next = lane.fades.get(at + 1) else return false
  fade.duration > 0
    and next.duration > 0
    and next.is_rising() != fade.is_rising()
    and time_at(next, lane.limit(fade)) - time_at(fade, lane.limit(fade)) >= -gap
}

// Returns when a fade's line is at `level`, which may be beyond either of its ends.
fn time_at(fade: Fade, level: u16) -> i128 {
  steps = if fade.is_rising() { Int(level) - Int(fade.from) } else { Int(fade.from) - Int(level) }
  height = max(fade.height(), 1)
  fade.start + (2 * i128(steps) * fade.duration + height).floor_div(2 * height)
}

fn find_level(plateaus: [Plateau], begin: Size, level: u16) -> Size? {
  begin + (try plateaus[begin..].find_where(plateau => plateau.level == level))
}
