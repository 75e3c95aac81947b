// Finds where one fade was cut short by another, and what it would have done.
//
// In each of these functions, `gap` is the usual time between frames.

import ./fade { Fade, Playback }
import ./lane { Lane, Plan }
import ./line { Starts, exact_starts, round_times }
import ./peaks { try_peak }
import ./show { Interruption, Millis, Source }
import ./targets { likely_target }

// How far from a cue's likeliest start another is looked for, in milliseconds. Each is tried in
// turn, and this is more than a frame on any usual console.
const max_shift = 40

// Returns how far apart the end of one fade and the start of the next may seem, when they're really
// the same moment.
fn blur(fade: Fade, next: Fade, gap: Int) -> Int {
  2 * gap + (fade.level_time() + next.level_time()) / 2
}

// Returns whether the channel was never seen to rest between this fade and the next.
pub fn is_cut(lane: Lane, at: Size, gap: Int) -> Bool {
  fade = lane.fades[at]
  next = lane.fades.get(at + 1) else return false
  (rest, doubt) = (next.start - fade.end(), blur(fade, next, gap))
  if fade.duration == 0 or rest > 2 * doubt { return false }
  if rest <= doubt { return true }

  // Rounding may have made the fade end early, but its last step is then no longer than the others.
  last = lane.plateaus.partition_point(plateau => plateau.first < next.start) - 1
  lane.plateaus.get(last) is some(step)
    and step.level == fade.to
    and next.start - step.first <= fade.level_time() + gap
}

// Returns whether there's a fade `at`, and it was cut with somewhere further to go. One that
// reached full or out had finished.
pub fn is_taken_over(lane: Lane, at: Int, gap: Int) -> Bool {
  lane.fades.get(at) is some(fade) and fade.to != lane.limit(fade) and is_cut(lane, at, gap)
}

// A fade is fitted between two recorded levels, but one that's interrupted turns between frames.
// This moves each such corner to where the two lines cross.
pub fn sharpen_corners(edit lane: Lane, gap: Int) {
  for at in 0..lane.fades.size {
    if not is_cut(lane, at, gap) { continue }

    // A fade that got to full or out had finished, and its lines would cross beyond that.
    (fade, next) = (lane.fades[at], lane.fades[at + 1])
    if try_peak(edit lane, at, gap) or fade.to == lane.limit(fade) { continue }

    time = crossing_time(fade, next) else continue
    if (time - next.start).abs() > blur(fade, next, gap) { continue }

    // If the next fade was cut too, no designer chose its length.
    after = next.end() - time
    likeliest = if is_taken_over(lane, at + 1, gap) { after } else { tidied(after, next) }
    for duration in [likeliest, after] {
      if try_corner(edit lane, at, time, duration) { break }
    }
  }
}

// Ends the fade `at` at `time` and starts the next one there, to last for `duration`, if the lane
// then still replays. Neither may be a snap.
pub fn try_corner(edit lane: Lane, at: Size, time: Int, duration: Int) -> Bool {
  (fade, next) = (lane.fades[at], lane.fades[at + 1])

  // An error in the time makes the least difference to the gentler line.
  gentler = if fade.slope().abs() <= next.slope().abs() { fade } else { next }
  exact = F64(gentler.from) + gentler.slope() * F64(time - gentler.start)
  level = exact.round().to_int_clamped(0, lane.full())

  // That may be a level out, and within that, full and out are likeliest.
  limit = lane.limit(fade)
  to = if (Int(limit) - level).abs() <= lane.level_size { limit } else { u16(level) }
  lane.try_plans(at, [
    Plan { start: fade.start, duration: time - fade.start, to },
    Plan { start: time, duration, to: next.to },
  ])
}

// Returns none if either is a snap, or the lines don't cross while the fades are running.
pub fn crossing_time(fade: Fade, next: Fade) -> Int? {
  if fade.duration == 0 or next.duration == 0 { return none }

  elapsed = F64(next.start - fade.start)
  lead = F64(fade.from) + fade.slope() * elapsed - F64(next.from)
  offset = (lead / (next.slope() - fade.slope())).round()
  next.start + (try offset.to_int(fade.start - next.start + 1, next.duration - 1))
}

// Rounds a new duration for `fade`, by no more than it's in doubt.
pub fn tidied(duration: Int, fade: Fade) -> Int {
  doubt = fade.level_time() + 2
  round_times(duration).first_where(time => time > 0 and (time - duration).abs() <= doubt)
    else duration
}

// Returns the starts that a cue may really have had, if it seems to begin at `start`, likeliest
// first.
pub fn possible_starts(start: Int, doubt: Int) -> List<Int> { nearby(start, min(doubt, max_shift)) }

// Returns `middle` and the numbers within `reach` of it, nearest first.
fn nearby(middle: Int, reach: Int) -> List<Int> {
  List.filled_by(2 * reach + 1, at => middle + if at % 2 == 0 { at / 2 } else { -at / 2 - 1 })
}

// A fade that ran to its end. It may not have rested there, if that was full or out.
type Finished { channel: Size, fade: Fade, rests: Bool }

// Returns the fades that ran to their end, by their playback and their start.
fn find_finished(lanes: [Lane], gap: Int) -> Map<(Playback, Int), List<Finished>> {
  var finished = Map<(Playback, Int), List<Finished>>()
  for channel, lane in lanes {
    for at, fade in lane.fades {
      if fade.duration == 0 or is_taken_over(lane, at, gap) { continue }

      rests = not is_cut(lane, at, gap)
      finished.get_or_insert((fade.playback, fade.start), [])
        .push(Finished { channel, fade, rests })
    }
  }

  finished
}

// If other channels of its cue ran to their end, a fade that was cut probably had their time. This
// gives it that time, and the target that it was heading for.
pub fn extend_cut_fades(edit lanes: [Lane], gap: Int) {
  var finished = find_finished(lanes, gap)
  for channel in 0..lanes.size {
    for at in 0..lanes[channel].fades.size {
      if not is_cut(lanes[channel], at, gap) { continue }

      fade = lanes[channel].fades[at]
      siblings = finished.get((fade.playback, fade.start)) else continue
      plans = longer_plans(lanes, channel, at, siblings, gap)
      if plans.is_empty() or try_any(edit lanes[channel], at, plans) { continue }

      (before, start) = try_moving_a_cue(edit lanes, channel, at, plans[0], gap) else continue
      for each in finished.swap_remove((before.playback, before.start)) else [] {
        finished.get_or_insert((before.playback, start), [])
          .push(Finished { ..each, fade: Fade { ..each.fade, start } })
      }
    }
  }
}

fn try_any(edit lane: Lane, at: Size, plans: [Plan]) -> Bool {
  for plan in plans {
    if lane.try_plans(at, [plan]) { return true }
  }

  false
}

// Returns what the fade `at` may have been meant to do, likeliest first.
fn longer_plans(
  lanes: [Lane],
  channel: Size,
  at: Size,
  siblings: [Finished],
  gap: Int,
) -> List<Plan> {
  lane = lanes[channel]
  (fade, next) = (lane.fades[at], lane.fades[at + 1])
  var times = longer_times(fade, next, siblings.filter(each => each.rests), gap)

  // One that reached full or out had nowhere further to go.
  if fade.to == lane.limit(fade) {
    return times
      .filter(duration => 0 < (duration - fade.duration).abs() <= blur(fade, next, gap))
      .map(duration => Plan { start: fade.start, duration, to: fade.to })
  }

  // A sibling that didn't rest has a less certain time, so it's a second resort.
  if times.is_empty() { times = longer_times(fade, next, siblings, gap) }

  starts = if is_taken_over(lane, at - 1, gap) { none } else { cue_starts(lanes, siblings, gap) }
  times.flat_map(duration => {
    // The next fade may have to set out from one exact level, and the target decides that.
    target = Int(likely_target(lane, at, duration, starts))
    levels = nearby(target, 2).filter(level => 0 <= level <= lane.full())
    levels.map(to => Plan { start: fade.start, duration, to: u16(to) })
  })
}

// Returns when a cue may have begun, going by the steepest of its fades that finished.
fn cue_starts(lanes: [Lane], siblings: [Finished], gap: Int) -> Starts? {
  steepest = try siblings.min_by(each => each.fade.level_time())
  (lane, fade) = (lanes[steepest.channel], steepest.fade)

  // One that took over may have set out from between two levels.
  if is_taken_over(lane, (try lane.fade_starting(fade.start)) - 1, gap) { return none }
  exact_starts(lane, fade, fade.end())
}

// Returns how long `fade` may have been meant to take before `next` cut it, likeliest first.
fn longer_times(fade: Fade, next: Fade, finished: [Finished], gap: Int) -> List<Millis> {
  siblings = finished.map(each => each.fade)
  if siblings.any(sibling => sibling.duration == fade.duration) { return [fade.duration] }

  // Rising and falling times may differ, so a sibling that goes the same way says more. One that
  // ended a little before the cut is a last resort, in case the next cue just followed on.
  var votes = Map<(Bool, Bool, Millis), Int>()
  for sibling in siblings {
    lead = min(fade.end(), next.start) - sibling.end()
    if lead <= blur(fade, next, gap) {
      votes.increment((lead > gap, sibling.is_rising() != fade.is_rising(), sibling.duration))
    }
  }

  ranked = votes.entry_list().sorted_by(vote => (vote.key.0, vote.key.1, -vote.value))
  ranked.map(vote => vote.key.2)
}

// A cue's start is only known to within a frame, so `plan` may leave the channel at the wrong level
// for the next fade. This gives the plan to the fade `at` by moving one of their two cues, and
// returns that cue's fade as it was, and its new start. If no move suits all of its channels, it
// changes nothing.
fn try_moving_a_cue(
  edit lanes: [Lane],
  channel: Size,
  at: Size,
  plan: Plan,
  gap: Int,
) -> (Fade, Int)? {
  (fade, next) = (lanes[channel].fades[at], lanes[channel].fades[at + 1])
  for before in [next, fade] {
    for start in possible_starts(before.start, gap) {
      plans = if before == next {
        [plan, moved(next, start)]
      } else {
        [Plan { ..plan, start }, moved(next, next.start)]
      }

      if not lanes[channel].allows(at, plans) { continue }
      if not others_can_move(lanes, channel, before, start) { continue }

      _ = lanes[channel].try_plans(at, plans)
      for edit lane in lanes {
        index = lane.fade_played_with(before) else continue
        _ = lane.try_plans(index, [moved(lane.fades[index], start)])
      }

      return (before, start)
    }
  }

  none
}

fn others_can_move(lanes: [Lane], channel: Size, before: Fade, start: Int) -> Bool {
  for other, lane in lanes {
    index = lane.fade_played_with(before) else continue
    if other != channel and not lane.allows(index, [moved(lane.fades[index], start)]) {
      return false
    }
  }

  true
}

fn moved(fade: Fade, start: Int) -> Plan { Plan { start, duration: fade.duration, to: fade.to } }

// Returns whether the fade `at`, which was cut, had as good as ended.
fn had_ended(lane: Lane, at: Size, gap: Int) -> Bool {
  (fade, next) = (lane.fades[at], lane.fades[at + 1])

  // A snap that shows before the fade's end may have come just after the frame before.
  is_early_snap = next.duration == 0 and next.start < fade.arrival()
  reached = if is_early_snap { fade.level(next.start - gap) } else { next.from }

  // The level at the cut may be out by the tolerance, and the estimated target by one more.
  next.start >= fade.end() - blur(fade, next, gap)
    and (Int(fade.to) - Int(reached)).abs() <= (max(Int(lane.tolerance), 2) + 1) * lane.level_size
}

// Returns the interruptions, in order. `sources` says where each lane's fades came from.
pub fn list(lanes: [Lane], sources: [List<Source?>], gap: Int) -> List<Interruption> {
  finished = find_finished(lanes, gap)

  var channels = Map<(Int, Source, Source), List<Size>>()
  for channel, lane in lanes {
    for at, fade in lane.fades {
      if not is_cut(lane, at, gap) { continue }

      // If its part ran to its end at that moment, on this channel or another, the next cue just
      // followed on.
      next = lane.fades[at + 1]
      follows_on = had_ended(lane, at, gap)
        and finished.get((fade.playback, fade.start)) is some(siblings)
        and siblings.any(sibling => sibling.fade.duration == fade.duration)
      if follows_on { continue }

      // A chase's steps often run into each other, and that's just how it goes.
      [some(interrupted), some(by)] =
        sources[channel][at..at + 2] else panic("each fade has a source")
      if interrupted != by {
        channels.get_or_insert((next.start, interrupted, by), []).push(channel)
      }
    }
  }

  all = channels.map((key, taken) => Interruption {
    time: key.0,
    interrupted: key.1,
    by: key.2,
    channels: taken,
  })

  all.sorted_by(interruption => interruption.time)
}
