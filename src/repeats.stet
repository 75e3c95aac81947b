// Finds where one channel does the same thing again and again, at a steady rate.

import ./interruptions { is_cut }
import ./lane { Lane }

// Anything can happen twice, so it takes this many loops to make a chase.
pub const min_loops = 3

// The most fades that one channel can have in a loop. The search takes time in proportion to it,
// and a longer loop just stays as cues.
const max_fades_per_loop = 128

// A channel's fades from `first` up to `end`, of which each `per_loop` in a row make one loop.
pub data Repeat { channel: Size, first: Size, end: Size, per_loop: Size }

// Returns how much two passes of a loop may differ in length, given the usual time between frames.
// A snap can show two frames late if one is lost, which lengthens one pass and shortens the next.
pub fn beat_slack(gap: Int) -> Int { 4 * gap }

// Returns the lane's repeats, in order. They don't overlap.
pub fn find_repeats(lane: Lane, channel: Size, gap: Int) -> List<Repeat> {
  var repeats = List<Repeat>(), first = 0
  while first < lane.fades.size {
    var best = Repeat { channel, first, end: first, per_loop: 0 }
    for per_loop in 2..=min(max_fades_per_loop, (lane.fades.size - first + 1) / min_loops) {
      end = repeat_end(lane, first, per_loop, gap)

      // A chase's first step does nothing to a channel that's already there, so a fade may be
      // missing.
      if end - first >= min_loops * per_loop - 1 and end > best.end {
        best = Repeat { channel, first, end, per_loop }
      }
    }

    if best.end > first { repeats.push(best) }
    first = max(best.end, first + 1)
  }

  repeats
}

// Returns where the fades from `first` on stop keeping to a loop of `per_loop`.
fn repeat_end(lane: Lane, first: Size, per_loop: Size, gap: Int) -> Size {
  period = lane.fades[first + per_loop].start - lane.fades[first].start
  for at in first + per_loop..lane.fades.size {
    (fade, model) = (lane.fades[at], lane.fades[first + (at - first) % per_loop])
    slack = beat_slack(gap) + model.level_time()
    keeps_time = (fade.duration - model.duration).abs() <= slack
      and (fade.start - lane.fades[at - per_loop].start - period).abs() <= slack
    if not keeps_time { return at }

    // The target of a fade that was cut is an estimate, which may be out by a frame's travel.
    excess = (Int(fade.to) - Int(model.to)).abs() - lane.tolerance
    if excess > 0
        and not (is_cut(lane, at, gap) and excess * fade.duration <= fade.height() * gap) {
      return at
    }
  }

  lane.fades.size
}
