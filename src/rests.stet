// Finds a pair's straight moves from one rest to the next.
//
// A trim may be far smaller than the tolerance, which would let a fitted line skip it, or pass
// through it and the next. But a pair's frames are fine enough to show it as clearly as any fade.

import ./lane { Lane, least_trim }
import ./line { is_straight }
import ./ramps { length }

// Marks the plateaus of each such move, and returns those at which one begins or ends.
pub fn mark_moves(edit lane: Lane) -> List<Int> {
  var ends = List<Int>(), begin = 0
  for end in 1..lane.plateaus.size {
    if end < lane.plateaus.size - 1 and not is_pause(lane, end) { continue }

    // A smaller move may be flicker, unless it's between steady values.
    (first, last) = (lane.plateaus[begin], lane.plateaus[end])
    height = u16((Int(last.level) - Int(first.level)).abs())
    is_clear = height >= least_trim or (first.is_steady() and last.is_steady())
    if is_clear and is_straight(lane, lane.plateaus[begin..=end]) {
      for edit plateau in lane.plateaus[begin..=end] {
        plateau.move_height = min(plateau.move_height, height)
      }

      ends.extend([begin, end])
    }

    begin = end
  }

  ends
}

// Returns whether this inner plateau lasts for three frames, and isn't just a step of a slow fade.
fn is_pause(lane: Lane, at: Size) -> Bool {
  if not lane.plateaus[at].has_inner_frames { return false }

  // Such a fade moves by one value at a time, and most of its steps are no longer than the others.
  (before, plateau, after) = (lane.plateaus[at - 1], lane.plateaus[at], lane.plateaus[at + 1])
  creeps = (Int(after.level) - Int(before.level)).abs() == 2
    and 2 * Int(plateau.level) == Int(before.level) + after.level
  is_longest = [at - 1, at + 1].all(side => {
    not 0 < side < lane.plateaus.size - 1 or length(lane.plateaus, at) > length(lane.plateaus, side)
  })

  if creeps and not is_longest { return false }

  around = lane.plateaus[max(at - 2, 0)..min(at + 3, lane.plateaus.size)]
  levels = around.map(each => each.level)
  not ((levels.is_sorted() or levels.reversed().is_sorted()) and is_straight(lane, around))
}
