// Estimates the level that a fade was heading for when it was cut.

import ./fade { Fade }
import ./lane { Lane }
import ./line { Starts, exact_starts }
import ./show { Millis }

// Returns where the fade `at` would have ended if it had run for `duration`. `cue_starts` says when
// its cue may have begun, if other channels show that.
pub fn likely_target(lane: Lane, at: Size, duration: Millis, cue_starts: Starts?) -> u16 {
  (fade, cut) = (lane.fades[at], lane.fades[at + 1].start)
  guess = Int(projected_level(lane, fade, recorded_slope(lane, at), duration))

  // The guess may be a few levels out at the cut, and that grows with the distance.
  reach = 4 * duration / fade.duration + 1
  var exact = List<u16>(), on_cue = List<u16>()
  for level in max(guess - reach, 0)..=min(guess + reach, lane.full()) {
    whole = Fade { ..fade, duration, to: u16(level) }
    if whole.height() == 0 or whole.is_rising() != fade.is_rising() { continue }

    starts = exact_starts(lane, whole, cut) else continue
    exact.push(whole.to)
    if cue_starts is some(allowed) and starts.overlaps(allowed) { on_cue.push(whole.to) }
  }

  // If the frames were stamped unevenly, no target gives them exactly.
  suited = if on_cue.is_empty() { exact } else { on_cue }
  if suited.is_empty() { return u16(guess) }
  if suited.has(lane.limit(fade)) { return lane.limit(fade) }

  // It's the middle one, or whichever of the middle two is nearer to the guess.
  (low, high) = (suited[(suited.size - 1) / 2], suited[suited.size / 2])
  if (guess - low).abs() <= (guess - high).abs() { low } else { high }
}

// Returns where a cut fade would be after `elapsed`, at the given slope.
fn projected_level(lane: Lane, fade: Fade, per_milli: F64, elapsed: Int) -> u16 {
  level = u16((F64(fade.from) + per_milli * F64(elapsed)).round().to_int_clamped(0, lane.full()))

  // An error of one level at the cut grows with the distance. Within that, full and out are
  // likeliest.
  limit = lane.limit(fade)
  if (Int(limit) - Int(level)).abs() <= (elapsed + fade.duration / 2) / fade.duration {
    limit
  } else {
    level
  }
}

// Measures a cut fade's slope by least squares, from the steps that it showed in full. Its own
// slope may have been bent by as much as the tolerance, and that error would grow with the
// distance.
fn recorded_slope(lane: Lane, at: Size) -> F64 {
  (fade, cut) = (lane.fades[at], lane.fades[at + 1].start)
  first = lane.plateaus.partition_point(plateau => plateau.first <= fade.start)
  unfinished = lane.plateaus.partition_point(plateau => plateau.first < cut) - 1
  if unfinished - first < 2 { return fade.slope() }

  // The line isn't tied to the fade's start, as a console that rounds down would then tilt it.
  points = lane.plateaus[first..unfinished].map(plateau => {
    (F64(plateau.first + plateau.last - 2 * fade.start) / 2.0, F64(plateau.level))
  })

  mean_time = points.sum(point => point.0) / F64(points.size)
  spread = points.sum(((time, _)) => (time - mean_time).powi(2))
  points.sum(((time, level)) => (time - mean_time) * level) / spread
}
