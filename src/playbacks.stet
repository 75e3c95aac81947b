// Keeps each chase's fades apart from the cues, and from the other chases.
//
// A fade borrows its times from others that seem to begin with it. But a fast chase has a beat near
// any moment, so a slow fade would always find one. Each fade is therefore put on a playback, as it
// is on a console, and only borrows from the others there.
//
// Chases can't be found until the fades have their times. So the playbacks are first guessed from
// how each channel repeats, and then corrected by the chases that were found.
//
// In each of these functions, `gap` is the usual time between frames.

import graph { UnionFind }
import ./fade { Fade, Playback, cue_list }
import ./interruptions { is_cut }
import ./lane { Lane, least_trim }
import ./line { clear_height }
import ./repeats { Repeat, beat_slack, find_all_repeats }
import ./show { Source }
import ./teams { is_most }

// How many passes are enough to show whether two repeats keep a beat together.
const sampled_passes = 16

// A repeat, with the starts of its first and last fades, and its average time for one loop. Each
// start may be out by `doubt`, besides a frame.
type Run { repeat: Repeat, begin: Int, end: Int, period: F64, doubt: Int }

// Returns one more than the highest playback.
pub fn playback_count(lanes: [Lane]) -> Size {
  var highest = cue_list
  for lane in lanes {
    for fade in lane.fades { highest = max(highest, fade.playback) }
  }

  Size(highest) + 1
}

// Gives a playback to each set of repeats that may be one chase. Other fades stay in the cue list.
pub fn guess_playbacks(edit lanes: [Lane], gap: Int) {
  runs = runs_of(find_all_repeats(lanes, gap), lanes, gap)

  var sets = UnionFind()
  for at, run in runs {
    for later in at + 1..runs.size {
      if runs[later].begin > run.end { break }
      if sets.find(at) != sets.find(later) and keep_a_beat(run, runs[later], lanes, gap) {
        _ = sets.union(at, later)
      }
    }
  }

  var members = List.filled(runs.size, List<Repeat>())
  for at, run in runs { members[sets.find(at)].push(run.repeat) }

  for number, repeats in members {
    // An effect nearly always ends up as cues, and would be slow to try.
    if repeats.all(repeat => is_curve(repeat, lanes, gap)) { continue }

    for repeat in repeats {
      for edit fade in lanes[repeat.channel].fades[repeat.first..repeat.end] {
        fade.playback = Playback(number + 1)
      }
    }
  }
}

// Returns whether most of the fades run straight on into another that goes the same way.
fn is_curve(repeat: Repeat, lanes: [Lane], gap: Int) -> Bool {
  lane = lanes[repeat.channel]
  var pieces = 0
  for at in repeat.first..repeat.end {
    if is_cut(lane, at, gap) and lane.fades[at].is_rising() == lane.fades[at + 1].is_rising() {
      pieces += 1
    }
  }

  is_most(pieces, repeat.end - repeat.first)
}

// Returns the runs in order of their beginnings.
fn runs_of(repeats: [Repeat], lanes: [Lane], gap: Int) -> List<Run> {
  var gentle =
    repeats.flat_map(repeat => repeat.fades(lanes).filter(fade => 4 * fade.level_time() > gap))
  gentle.sort_by_int(fade => fade.start)

  runs = repeats.map(repeat => {
    fades = repeat.fades(lanes)
    is_exact = fades.all(fade => fade.height() >= least_trim)
      and fades.any(fade => has_opposite(fade, gentle, gap))
    level_time = fades.map(fade => fade.level_time()).max() else panic("a repeat has fades")
    Run {
      repeat,
      begin: fades[0].start,
      end: fades[fades.size - 1].start,
      period: repeat.period(lanes),
      doubt: if is_exact { 0 } else { level_time },
    }
  })

  runs.sorted_by(run => run.begin)
}

// Returns whether one of `others`, which are in order, goes the other way at the same time. A
// console that rounds down would have made the rise seem late, and the fall early.
fn has_opposite(fade: Fade, others: [Fade], gap: Int) -> Bool {
  for other in others[others.partition_point(each => each.start < fade.start - gap / 4)..] {
    if other.start > fade.start + gap / 4 { break }
    if other.is_rising() != fade.is_rising() and (other.end() - fade.end()).abs() <= gap {
      return true
    }
  }

  false
}

// Returns whether one goes around in step with the other, and some fade of the slower one's loop
// meets a fade of the faster on nearly every pass while they both run.
fn keep_a_beat(a: Run, b: Run, lanes: [Lane], gap: Int) -> Bool {
  (slower, faster) = if a.period >= b.period { (a, b) } else { (b, a) }
  (turns, doubt) = ((slower.period / faster.period).round(), max(a.doubt, b.doubt))
  slack = beat_slack(gap) + doubt
  if (slower.period - turns * faster.period).abs() > F64(slack) { return false }

  (own, others) = (slower.repeat.fades(lanes), faster.repeat.fades(lanes))
  first = own.partition_point(fade => fade.start < faster.begin - slack)
  fades = own[first..own.partition_point(fade => fade.start <= faster.end + slack)]

  per_loop = slower.repeat.per_loop
  stride = fades.size.ceil_div(sampled_passes * per_loop) * per_loop
  for slot in 0..min(per_loop, fades.size - per_loop) {
    // A few passes of a long run may have been fitted badly. And channels of one running light only
    // meet for as long as it keeps its order.
    passes = (fades.size - slot).ceil_div(stride)
    var spare = if turns == 1.0 { passes - 2 } else { passes / 5 }
    for at in slot..fades.size by stride {
      next = others.partition_point(other => other.start < fades[at].start)
      near = others[max(next - 1, 0)..].first_items(2)
      if not near.any(other => distance(fades[at], other, gap) <= gap + doubt) { spare -= 1 }
      if spare < 0 { break }
    }

    if spare >= 0 { return true }
  }

  false
}

// Returns how far apart two fades seem. A move of a few levels shows its middle better than its
// start.
fn distance(a: Fade, b: Fade, gap: Int) -> Int {
  by_start = (likely_start(a, gap) - likely_start(b, gap)).abs()
  if min(a.height(), b.height()) >= clear_height { return by_start }
  min(by_start, (a.middle() - b.middle()).abs())
}

// A snap came at some time in the gap before the frame that shows it.
fn likely_start(fade: Fade, gap: Int) -> Int {
  if fade.duration == 0 { fade.start - gap / 2 } else { fade.start }
}

// Puts the lane's fades back as they were `fitted`, but each on the playback of its chase, or else
// in the cue list.
pub fn start_again(edit lane: Lane, take fitted: List<Fade>, sources: [Source?]) {
  for edit fade in fitted {
    // Tidying may have moved a fade or split it, so this goes by what's running at its middle.
    at = lane.fades.partition_point(each => each.start <= fade.middle()) - 1
    fade.playback = if sources.get(at) is some(some(:chase(number))) {
      Playback(number + 1)
    } else {
      cue_list
    }
  }

  lane.fades = fitted
}
