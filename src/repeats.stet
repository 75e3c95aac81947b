// Finds where one channel does the same thing again and again, at a steady rate.

import ./fade { Fade }
import ./lane { Lane }

// Anything can happen twice, so it takes this many loops to make a chase.
pub const min_loops = 3

// The most fades that one channel can have in a loop. The search takes time in proportion to it,
// and a longer loop just stays as cues.
const max_fades_per_loop = 128

// A channel's fades from `first` up to `end`, of which each `per_loop` in a row make one loop.
pub data Repeat { channel: Size, first: Size, end: Size, per_loop: Size }

// Returns how far a step may be from its beat, given the usual time between frames. A snap can show
// a frame late, and that frame may be lost.
pub fn beat_slack(gap: Int) -> Int { 3 * gap }

// Returns the lane's repeats, in order. They don't overlap.
pub fn find_repeats(lane: Lane, channel: Size, gap: Int) -> List<Repeat> {
  var repeats = List<Repeat>(), first = 0
  while first < lane.fades.size {
    var best = Repeat { channel, first, end: first, per_loop: 0 }
    for per_loop in 2..=min(max_fades_per_loop, (lane.fades.size - first + 1) / min_loops) {
      end = first + repeating_length(lane.fades[first..], per_loop, lane.tolerance, gap)

      // A chase's first step does nothing to a channel that's already there, so a fade may be
      // missing.
      if end - first >= min_loops * per_loop - 1 and end > best.end {
        best = Repeat { channel, first, end, per_loop }
      }
    }

    if best.end > first { repeats.push(best) }
    first = max(best.end, first + 1)
  }

  repeats
}

// Returns how many of the fades, from the first, keep to a loop of `per_loop`.
fn repeating_length(fades: [Fade], per_loop: Size, tolerance: u8, gap: Int) -> Size {
  period = fades[per_loop].start - fades[0].start
  for at in per_loop..fades.size {
    (fade, model) = (fades[at], fades[at % per_loop])
    slack = beat_slack(gap) + model.level_time()
    is_alike = (Int(fade.to) - Int(model.to)).abs() <= tolerance
      and (fade.duration - model.duration).abs() <= slack
      and (fade.start - fades[at - per_loop].start - period).abs() <= slack
    if not is_alike { return at }
  }

  fades.size
}
