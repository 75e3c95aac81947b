// Finds where a channel snaps from one held level to the next, in a loop.
//
// Those are the looks of a chase. If the levels are close, the tolerance would let a fitted line
// pass through several of them, or let one stand for the next.

import ./fade { Fade }
import ./lane { Lane }
import ./repeats { find_repeats, least_hold }

// Returns the numbers of the plateaus that such a snap leads to. `gap` is the usual time between
// frames.
pub fn looped_holds(lane: Lane, gap: Int) -> Set<Int> {
  var holds = Set<Int>(), run = Lane { kind: lane.kind, tolerance: 0, plateaus: [], fades: [] }
  for at in 1..=lane.plateaus.size {
    if at < lane.plateaus.size and is_lone_snap(lane, at, gap) {
      run.fades.push(lane.snap_to(at))
    } else if not run.fades.is_empty() {
      begin = at - run.fades.size

      // No line can pass for larger jumps than these, so most chases needn't be searched twice.
      if run.fades.any(snap => snap.height() <= 3 * lane.leeway() + 1) {
        for repeat in find_repeats(run, 0, gap) {
          for index in repeat.first..repeat.end { holds.add(begin + index) }
        }
      }

      run.fades.clear()
    }
  }

  holds
}

// Returns whether the change to the plateau `at` is a step's time from the changes on either side.
// Two changes of one level each, in the same direction, may still be a slow fade.
fn is_lone_snap(lane: Lane, at: Size, gap: Int) -> Bool {
  [at - 1, at + 1].all(side => {
    if not 0 < side < lane.plateaus.size { return true }

    (snap, other) = (lane.snap_to(at), lane.snap_to(side))
    (other.start - snap.start).abs() >= least_hold(gap)
      and not (snap.height() == 1 and other.height() == 1 and snap.is_rising() == other.is_rising())
  })
}
