// Finds a pair's straight moves from one rest to the next.
//
// A trim may be far smaller than the tolerance, which would let a fitted line skip it, or pass
// through it and the next. But a pair's frames are fine enough to show it as clearly as any fade.

import ./lane { Lane, least_trim }
import ./line { is_straight }
import ./ramps { corner_reach, length }

// Marks the plateaus of each such move, and returns those at which one begins or ends. `gap` is
// the usual time between frames.
pub fn mark_moves(edit lane: Lane, gap: Int) -> List<Int> {
  var ends = List<Int>(), begin = 0
  for end in 1..lane.plateaus.size {
    if end < lane.plateaus.size - 1 and not is_pause(lane, begin, end, gap) { continue }

    // A smaller move may be flicker, unless it's between steady values.
    (first, last) = (lane.plateaus[begin], lane.plateaus[end])
    height = u16((Int(last.level) - Int(first.level)).abs())
    is_clear = height >= least_trim or (first.is_steady() and last.is_steady())
    if is_clear and is_straight(lane, lane.plateaus[begin..=end]) {
      for edit plateau in lane.plateaus[begin..=end] {
        plateau.move_height = min(plateau.move_height, height)
      }

      ends.extend([begin, end])
    }

    begin = end
  }

  ends
}

// Returns whether this inner plateau lasts for three frames, and isn't just a step of a slow fade.
// The pause before it was at `since`.
fn is_pause(lane: Lane, since: Size, at: Size, gap: Int) -> Bool {
  if not lane.plateaus[at].has_inner_frames { return false }

  // Such a fade moves by one value at a time, and its steps differ by a frame at most.
  (before, plateau, after) = (lane.plateaus[at - 1], lane.plateaus[at], lane.plateaus[at + 1])
  creeps = (Int(after.level) - Int(before.level)).abs() == 2
    and 2 * Int(plateau.level) == Int(before.level) + after.level
  is_longest = [at - 1, at + 1].all(side => {
    not 0 < side < lane.plateaus.size - 1
      or 2 * (length(lane.plateaus, at) - length(lane.plateaus, side)) > 3 * gap
  })

  if creeps and not is_longest { return false }

  // Lost frames can make a step look like a pause, but a line still passes through it. That line
  // only has to get as far as the next longer plateau, which may be the fade's end.
  var last = at + 1
  while last < min(at + corner_reach, lane.plateaus.size - 1)
      and length(lane.plateaus, last) <= length(lane.plateaus, at) {
    last += 1
  }

  around = lane.plateaus[max(at - corner_reach, since)..=last]
  levels = around.map(each => each.level)
  not ((levels.is_sorted() or levels.reversed().is_sorted()) and is_straight(lane, around))
}
