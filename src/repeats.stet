// Finds where one channel does the same thing again and again, at a steady rate.

import ./fade { Fade, Playback, cue_list }
import ./interruptions { is_cut }
import ./lane { Lane }

// Anything can happen twice, so it takes this many loops to make a chase.
pub const min_loops = 3

// The shortest step, in milliseconds, with which a chase of any pattern has to come back whole.
pub const least_step = 200

// The most fades that one channel can have in a loop. The search takes time in proportion to it,
// and a longer loop just stays as cues.
const max_fades_per_loop = 128

// How many fades may lead into a loop: one from the cue before, and one from the first beat.
const max_lead_in = 2

// A channel's fades from `first` up to `end`, of which each `per_loop` in a row make one loop.
pub data Repeat { channel: Size, first: Size, end: Size, per_loop: Size }

pub fn Repeat.fades(self, lanes: [Lane]) -> [Fade] { lanes[@channel].fades[@first..@end] }

pub fn Repeat.starts(self, lanes: [Lane]) -> List<Int> { @fades(lanes).map(fade => fade.start) }

// Returns the average time for one loop.
pub fn Repeat.period(self, lanes: [Lane]) -> F64 {
  fades = @fades(lanes)
  whole_loops = (fades.size - 1) / @per_loop
  F64(fades[whole_loops * @per_loop].start - fades[0].start) / F64(whole_loops)
}

// A chase's first step does nothing to a channel that's already there, so a fade may be missing.
pub fn Repeat.has_enough_loops(self) -> Bool { @end - @first >= min_loops * @per_loop - 1 }

// Returns how much two passes of a loop may differ in length, given the usual time between frames.
// A snap can show two frames late if one is lost, which lengthens one pass and shortens the next.
pub fn beat_slack(gap: Int) -> Int { 4 * gap }

// Returns how long a level has to show for, to be taken for a look. If frames are far apart, each
// one of a fade lasts as long as a step.
pub fn least_hold(gap: Int) -> Int { max(least_step - gap, 5 * gap) }

// Returns the repeats that begin on the playback `least`, or a later one.
pub fn find_all_repeats(lanes: [Lane], gap: Int, least: Playback = cue_list) -> List<Repeat> {
  var found = List<Repeat>()
  for channel, lane in lanes { found.append(find_repeats(lane, channel, gap, least)) }

  found
}

// Returns the lane's repeats, in order. They don't overlap.
pub fn find_repeats(
  lane: Lane,
  channel: Size,
  gap: Int,
  least: Playback = cue_list,
) -> List<Repeat> {
  levels = Set.of(lane.fades.filter(fade => fade.duration == 0).map(fade => Int(fade.to))).keys()
  has_close_snaps = are_any_close(levels.sorted(), lane.leeway())
  strict = Lane {
    kind: lane.kind,
    tolerance: 0,
    level_size: lane.level_size,
    plateaus: [],
    fades: lane.fades,
  }

  var repeats = List<Repeat>(), first = 0
  while first < lane.fades.size {
    if lane.fades[first].playback < least {
      first += 1
      continue
    }

    var best = next_repeat(lane, channel, first, gap)

    // A snap's level is exact, so two looks may differ by less than the tolerance. A cue that
    // follows may have passed for one more fade.
    if has_close_snaps and is_held_snap(lane.fades[first..], gap) {
      exact = next_repeat(strict, channel, first, gap)
      is_better = exact.per_loop > best.per_loop and exact.end >= best.end - 1
      if is_better and lane.fades[exact.first..exact.end].all(fade => fade.duration == 0) {
        best = exact
      }
    }

    if best.end > first { repeats.push(best) }
    first = max(best.end, first + 1)
  }

  over_odd_fades(lane, repeats, gap)
}

fn are_any_close(ordered: [Int], leeway: Int) -> Bool {
  for at in 1..ordered.size {
    if ordered[at] - ordered[at - 1] <= leeway { return true }
  }

  false
}

fn is_held_snap(fades: [Fade], gap: Int) -> Bool {
  fades is [fade, next, ..] and fade.duration == 0 and next.start - fade.start >= least_hold(gap)
}

// Returns the longest repeat from `first`, or a better one from just after it. The fades that bring
// a channel into its chase may make a short repeat with the start of the real loop, or give that
// the wrong time.
fn next_repeat(lane: Lane, channel: Size, first: Size, gap: Int) -> Repeat {
  var best = longest_repeat(lane, channel, first, gap)
  if not first < best.end <= first + max_fades_per_loop + max_lead_in { return best }

  for later in first + 1..=first + max_lead_in {
    rival = longest_repeat(lane, channel, later, gap)
    is_whole = rival.end - rival.first >= min_loops * rival.per_loop
    if is_whole and rival.per_loop >= best.per_loop and rival.end > best.end { best = rival }
  }

  best
}

// The repeat is empty if none begins at `first`.
fn longest_repeat(lane: Lane, channel: Size, first: Size, gap: Int) -> Repeat {
  var best = Repeat { channel, first, end: first, per_loop: 0 }
  model = lane.fades[first]
  slack = beat_slack(gap) + model.level_time()
  for per_loop in 2..=min(max_fades_per_loop, (lane.fades.size - first + 1) / min_loops) {
    // Most sizes are ruled out far more quickly by how this one fade comes around.
    (second, third) = (lane.fades[first + per_loop], lane.fades[first + 2 * per_loop])
    if not is_near(lane, second, model, gap) { continue }
    if (third.start - 2 * second.start + model.start).abs() > slack { continue }

    // A multiple of the best size needn't be followed all the way, if it stops at the same fade.
    if best.end == lane.fades.size { break }
    if best.end >= first + per_loop and not keeps_loop(lane, first, per_loop, best.end, gap) {
      continue
    }

    found = Repeat { channel, first, end: repeat_end(lane, first, per_loop, gap), per_loop }
    if not found.has_enough_loops() or found.end <= best.end { continue }
    if not has_shorter_loop(lane, found, gap) { best = found }
  }

  best
}

// Returns where the fades from `first` on stop keeping to a loop of `per_loop`.
fn repeat_end(lane: Lane, first: Size, per_loop: Size, gap: Int) -> Size {
  for at in first + per_loop..lane.fades.size {
    if not keeps_loop(lane, first, per_loop, at, gap) { return at }
  }

  lane.fades.size
}

// Returns whether the fade `at` keeps to the loop of `per_loop` that begins at `first`.
inline fn keeps_loop(lane: Lane, first: Size, per_loop: Size, at: Size, gap: Int) -> Bool {
  period = lane.fades[first + per_loop].start - lane.fades[first].start
  model = first + (at - first) % per_loop
  taken = lane.fades[at].start - lane.fades[at - per_loop].start
  is_on_time(taken, period, lane.fades[model], gap) and is_like(lane, at, model, gap)
}

// Likeness is loose, so a few loops can pass for one long one if there's an odd fade in the first.
// A longer loop may also take in a cue that comes nearly on the beat, so the last loop is let off.
fn has_shorter_loop(lane: Lane, repeat: Repeat, gap: Int) -> Bool {
  second_loop = repeat.first + repeat.per_loop
  for shorter in 2..repeat.per_loop {
    if repeat.per_loop % shorter == 0
        and repeat_end(lane, second_loop, shorter, gap) >= repeat.end - shorter {
      return true
    }
  }

  false
}

fn is_on_time(taken: Int, usual: Int, model: Fade, gap: Int) -> Bool {
  (taken - usual).abs() <= beat_slack(gap) + model.level_time()
}

// Returns whether a fade's target is within the tolerance of the model's, plus a frame's travel.
inline fn is_near(lane: Lane, fade: Fade, model: Fade, gap: Int) -> Bool {
  excess = (Int(fade.to) - Int(model.to)).abs() - lane.leeway()
  excess <= 0 or (fade.duration > 0 and i128(excess) * fade.duration <= i128(fade.height()) * gap)
}

// Returns whether the fade `at` has about the duration and the target of the fade `model_at`.
inline fn is_like(lane: Lane, at: Size, model_at: Size, gap: Int) -> Bool {
  (fade, model) = (lane.fades[at], lane.fades[model_at])
  if not is_near(lane, fade, model, gap) { return false }
  if not is_on_time(fade.duration, model.duration, model, gap) { return false }

  // The target of a fade that was cut is an estimate, which may be out by a frame's travel. If only
  // the model was cut, this pass may show that it was heading for full or out.
  difference = (Int(fade.to) - Int(model.to)).abs()
  if difference > lane.leeway() {
    return is_cut(lane, at, gap) or (fade.to == lane.limit(fade) and is_cut(lane, model_at, gap))
  }

  // A pair's positions may be far closer than the tolerance, and still have to be kept apart.
  difference == 0
    or not lane.is_pair()
    or [fade, model].any(each => difference <= lane.target_leeway(each))
}

// Carries each repeat on past any odd fade, which comes on time but does something else. Otherwise
// its channel would seem to leave the chase there, while the others went on. The odd fade's beat
// won't match its step, so the chase is split there for all of them.
fn over_odd_fades(lane: Lane, repeats: [Repeat], gap: Int) -> List<Repeat> {
  var longer = List<Repeat>()
  for at, repeat in repeats {
    taken = longer.last()?.end else 0
    if repeat.end <= taken { continue }

    first = max(furthest_fade(lane, repeat, -1, gap), taken)
    var end = furthest_fade(lane, repeat, 1, gap) + 1

    // A later repeat is taken in whole, or left whole.
    other =
      repeats[at + 1..].first_where(each => each.end > end or each.per_loop != repeat.per_loop)
    if other is some(next) { end = min(end, next.first) }
    longer.push(Repeat { ..repeat, first, end })
  }

  longer
}

// Returns the last fade, in the `direction` 1 or -1, that keeps to the repeat if odd fades are let
// by. A second one within a loop means that the channel has moved on to something else.
fn furthest_fade(lane: Lane, repeat: Repeat, direction: Int, gap: Int) -> Size {
  period = lane.fades[repeat.first + repeat.per_loop].start - lane.fades[repeat.first].start
  var at = if direction > 0 { repeat.end - 1 } else { Int(repeat.first) }
  var furthest = at, odd: Int? = none
  while lane.fades.get(at + direction) is some(fade) {
    at += direction
    model = repeat.first + (at - repeat.first).floor_mod(repeat.per_loop)
    taken = (fade.start - lane.fades[at - direction * repeat.per_loop].start).abs()
    if not is_on_time(taken, period, lane.fades[model], gap) { break }

    if is_like(lane, at, model, gap) {
      furthest = at
    } else if odd is some(before) and (at - before).abs() <= repeat.per_loop {
      return before - direction
    } else {
      odd = at
    }
  }

  furthest
}
