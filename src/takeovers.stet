// Times a fade that takes over from another by the other channels of its cue.
//
// Such a fade shows no start of its own. All that its channel shows is where two lines cross, and
// if they're gentle that can be many frames out. A fade that began from rest in the same cue shows
// the start far better, even if it isn't as steep, so it serves as a guide.
//
// In each of these functions, `gap` is the usual time between frames.

import sorted { SortedSet }
import ./fade { Fade }
import ./grouping { SnapTime, find_snap_times }
import ./interruptions { crossing_time, is_taken_over, possible_starts, tidied, try_corner }
import ./lane { Lane, Plan }
import ./playbacks { playback_count }
import ./show { Millis }

// Any two steps lie on a line, so it takes more to show when a fade began.
const least_guide_height = 3

// A fade that began from rest. Its duration is only its cue's if it finishes.
type Guide { fade: Fade, finishes: Bool }

// Moves each takeover to its cue's start, if the lane still replays, and returns those starts for
// each playback.
pub fn align_takeovers(edit lanes: [Lane], times: [Millis], gap: Int) -> List<SortedSet<Int>> {
  var guides = List.filled(playback_count(lanes), List<Guide>()), takeovers = List<(Size, Size)>()
  for channel, lane in lanes {
    for at, fade in lane.fades {
      if fade.duration == 0 { continue }

      if is_taken_over(lane, at - 1, gap) {
        takeovers.push((channel, at))
      } else if fade.height() >= least_guide_height {
        guides[fade.playback].push(Guide { fade, finishes: not is_taken_over(lane, at, gap) })
      }
    }
  }

  for edit each in guides { each.sort_by_int(guide => guide.fade.start) }

  snaps = find_snap_times(lanes, times)
  var known = guides.map(_ => SortedSet<Int>())
  for (channel, at) in takeovers {
    on = lanes[channel].fades[at].playback
    if align(edit lanes[channel], at, guides[on], snaps[on], known[on], gap) is some(start) {
      _ = known[on].add(start)
    }
  }

  known
}

// Starts the fade `at` with a guide, and returns that start. If they end together too, it takes the
// guide's time. `known` has the starts that other takeovers were given.
fn align(
  edit lane: Lane,
  at: Size,
  guides: [Guide],
  snaps: [SnapTime],
  known: SortedSet<Int>,
  gap: Int,
) -> Int? {
  (cut, fade) = (lane.fades[at - 1], lane.fades[at])
  corner = crossing_time(cut, fade) else fade.start

  // The corner may be anywhere that the two lines are within a level of each other, and each of
  // them may be a millisecond out.
  parting = 1.0 / (cut.slope() - fade.slope()).abs()
  doubt = parting.to_int_clamped(0, cut.level_time() + 2 * fade.level_time()) + 2
  guide = try starting_near(guides, corner, gap + doubt)
    .filter(each => each.fade.start > cut.start + gap)
    .min_by(each => (not each.ends_with(fade, gap), each.fade.level_time()))

  // To keep the cue together, a start that's already known comes first, and then one that meets a
  // snap.
  guided = guide.fade.start.clamp(corner - doubt, corner + doubt)
  var starts = known.iter()
    .at_least(guide.fade.start - gap)
    .at_most(guide.fade.start + gap)
    .map(start => Int(start))
  if meeting_a_snap(snaps, guided, gap) is some(start) { starts.push(start) }

  for start in starts + possible_starts(guided, min(gap, doubt)) {
    if start >= fade.end() { continue }

    duration = if is_taken_over(lane, at, gap) {
      fade.end() - start
    } else if guide.ends_with(fade, gap) {
      Int(guide.fade.duration)
    } else {
      tidied(fade.end() - start, fade)
    }

    // A slow fade may miss a steady level if it's made to end at the corner. Then it's left as it
    // is.
    if try_corner(edit lane, at - 1, start, duration)
        or lane.try_plans(at, [Plan { start, duration, to: fade.to }]) {
      return start
    }
  }

  none
}

// Returns those of `guides`, which are in order, that start within `reach` of `time`.
fn starting_near(guides: [Guide], time: Int, reach: Int) -> [Guide] {
  first = guides.partition_point(guide => guide.fade.start < time - reach)
  guides[first..guides.partition_point(guide => guide.fade.start <= time + reach)]
}

// Returns the nearest time to `start` at which something may have snapped, if that's within a
// frame.
fn meeting_a_snap(snaps: [SnapTime], start: Int, gap: Int) -> Int? {
  after = snaps.partition_point(snap => snap.latest < start)
  near = [after - 1, after].filter_map(
    at => snaps.get(at).map(snap => start.clamp(snap.earliest, snap.latest))
  )
  near.filter(time => (time - start).abs() <= gap).min_by(time => (time - start).abs())
}

fn Guide.ends_with(self, fade: Fade, gap: Int) -> Bool {
  @finishes and (@fade.end() - fade.end()).abs() <= 2 * gap + fade.level_time()
}
