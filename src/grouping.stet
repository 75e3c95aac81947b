// Finds which channels faded together.
//
// Each channel was fitted alone, so the fades of one cue have slightly different times. The
// steepest fade has the truest, so fades are taken from steepest to gentlest, with snaps last. Each
// adopts the times of an earlier one on its playback if its frames suit them, and its channel still
// replays.

import sorted { SortedSet }
import ./fade { Fade, Playback, cue_list }
import ./interruptions { is_taken_over }
import ./lane { Lane, Plan }
import ./line { clear_height, rules_out }
import ./playbacks { playback_count }
import ./show { Millis }

type Timing { start: Int, duration: Int }

// The frames only say that a snap came at some time from `earliest` to `latest`.
pub data SnapTime { earliest: Int, latest: Int }

// What has been grouped so far on one playback.
type Groups {
  gap: Int,
  snap_times: List<SnapTime> = [],
  starts: SortedSet<Int>,
  // The timings so far, by middle and duration. A fade of one or two levels shows little of its
  // ends, but its middle is still sharp.
  timings: SortedSet<(Int, Int)> = SortedSet(),
  // The timings that came from a fade which was taken over. They end at a cut, and not at a target.
  cut_timings: Set<Timing> = Set(),
  // The channel and the number of each fade so far, by its start. Snaps aren't listed.
  members: Map<Int, List<(Size, Size)>> = Map(),
}

// `known_starts` has the times when each playback is known to have begun a cue, and `gap` is the
// usual time between frames. This leaves alone the playbacks before `first`.
pub fn group_fades(
  edit lanes: [Lane],
  times: [Millis],
  known_starts: [SortedSet<Int>],
  gap: Int,
  first: Playback = cue_list,
) {
  var by_playback = known_starts.map(starts => Groups { gap, starts })
  note_snaps(edit by_playback, lanes, times)

  // Any two steps lie on a line, so they're only believed to be a fade if another began with them.
  var doubtful = List<(Size, Size)>()
  for (channel, at) in ordered(
    lanes,
    fade => fade.duration > 0 and fade.playback >= first,
    fade => fade.duration * 255 / max(fade.height(), 1),
  ) {
    edit groups = by_playback[lanes[channel].fades[at].playback]
    groups.retime(edit lanes[channel], at)
    fade = lanes[channel].fades[at]
    if fade.height() == 2 and not groups.starts.has(fade.start) {
      doubtful.push((channel, at))
    } else {
      if not groups.starts.has(fade.start) { groups.draw_in(edit lanes, fade) }
      if is_taken_over(lanes[channel], at, gap) { groups.note_cut(fade) }
      groups.add(fade)
      groups.members.get_or_insert(fade.start, []).push((channel, at))
    }
  }

  // A split renumbers the fades after it.
  for (channel, at) in reverse doubtful.sorted() { lanes[channel].try_as_two_snaps(at) }

  note_snaps(edit by_playback, lanes, times)
  for (channel, at) in ordered(
    lanes,
    fade => fade.duration == 0 and fade.playback >= first,
    fade => -fade.height(),
  ) {
    edit groups = by_playback[lanes[channel].fades[at].playback]
    groups.retime(edit lanes[channel], at)
    groups.add(lanes[channel].fades[at])
  }
}

fn note_snaps(edit by_playback: [Groups], lanes: [Lane], times: [Millis]) {
  for playback, snaps in find_snap_times(lanes, times) { by_playback[playback].snap_times = snaps }
}

// Returns the channel and the number of each fade that's wanted, in order of `rank`.
fn ordered(
  lanes: [Lane],
  is_wanted: fn(Fade) -> Bool,
  rank: fn(Fade) -> Int,
) -> List<(Size, Size)> {
  var order = List<(Size, Size)>()
  for channel, lane in lanes {
    for at, fade in lane.fades {
      if is_wanted(fade) { order.push((channel, at)) }
    }
  }

  order.sort_by_int(((channel, at)) => rank(lanes[channel].fades[at]))
  order
}

// Gives a fade the first of its choices that fits, if any does.
fn Groups.retime(self, edit lane: Lane, at: Size) {
  fade = lane.fades[at]
  for timing in @choices(fade, lane.tolerance) {
    if @is_far_out(lane, fade, timing.duration) or @cuts_short(lane, at, timing) { continue }
    if lane.try_plans(at, [Plan { start: timing.start, duration: timing.duration, to: fade.to }]) {
      return
    }
  }
}

// A fast fade shows in few frames, so a group may have taken a round time that a later fade rules
// out. If the group's frames suit that fade's time to within a millisecond, this moves it there.
fn Groups.draw_in(edit self, edit lanes: [Lane], fade: Fade) {
  near = @shared_timings(fade, @gap, 0).first() else return
  members = @members.get(near.start) else return
  can_move = members.all(((channel, at)) => {
    (lane, member) = (lanes[channel], lanes[channel].fades[at])
    member.duration == near.duration
      and lane.allows(at, [Plan { start: fade.start, duration: fade.duration, to: member.to }])
      and lane.plateaus_of(member) is some(plateaus)
      and not rules_out(plateaus, fade.duration, 1)
  })

  if not can_move { return }

  for (channel, at) in @members.swap_remove(near.start) else [] {
    plan = Plan { start: fade.start, duration: fade.duration, to: lanes[channel].fades[at].to }
    _ = lanes[channel].try_plans(at, [plan])
    @members.get_or_insert(fade.start, []).push((channel, at))
  }

  _ = @starts.remove(near.start)
  _ = @timings.remove((near.start + near.duration / 2, near.duration))
}

// Returns whether a fade's frames show that `duration` is more than a frame out. The tolerance may
// still allow it, since a gentle fade can be a long way behind and only a level or two off.
fn Groups.is_far_out(self, lane: Lane, fade: Fade, duration: Int) -> Bool {
  (duration - fade.duration).abs() > @gap
    and lane.plateaus_of(fade) is some(plateaus)
    and rules_out(plateaus, duration, @gap)
}

// A timing that a finished fade had first is its cue's, even if a cut fade takes it too.
fn Groups.note_cut(edit self, fade: Fade) {
  if not @timings.has((fade.middle(), fade.duration)) {
    @cut_timings.add(Timing { start: fade.start, duration: fade.duration })
  }
}

// Returns whether `timing` would make a fade that finished end early, when another was cut. Its
// cue's time would then be lost, and so would the interruption.
fn Groups.cuts_short(self, lane: Lane, at: Size, timing: Timing) -> Bool {
  fade = lane.fades[at]
  timing.duration < fade.duration
    and fade.height() >= clear_height
    and @cut_timings.has(timing)
    and not is_taken_over(lane, at, @gap)
}

// Returns the times when anything on each playback snapped, in order.
pub fn find_snap_times(lanes: [Lane], times: [Millis]) -> List<List<SnapTime>> {
  var starts = List.filled(playback_count(lanes), Set<Int>())
  for lane in lanes {
    for fade in lane.fades {
      if fade.duration == 0 { starts[fade.playback].add(fade.start) }
    }
  }

  starts.map(each => each.keys().sorted().filter_map(start => {
    frame = times.partition_point(time => time < start)
    if times.get(frame) != start { return none }
    SnapTime { earliest: (try times.get(frame - 1)) + 1, latest: start }
  }))
}

fn Groups.add(edit self, fade: Fade) {
  _ = @starts.add(fade.start)
  _ = @timings.add((fade.middle(), fade.duration))
}

// Returns the timings that `fade` might really have had, best first.
fn Groups.choices(self, fade: Fade, tolerance: u8) -> List<Timing> {
  // A snap shows in the first frame after it, and the frames in between may have been lost.
  doubt = if @snap_time_after(fade.start) is some(snap) and fade.duration == 0 {
    max(@gap, snap.latest - snap.earliest)
  } else {
    @gap + fade.level_time()
  }

  var choices = @shared_timings(fade, doubt, tolerance)
  for start in @shared_starts(fade, doubt) {
    choices.push(Timing { start, duration: fade.duration })
    if fade.duration == 0 { continue }

    // It keeps its end, or else its middle, which is all that a fade shows if it's in one frame.
    choices.push(Timing { start, duration: fade.end() - start })
    choices.push(Timing { start, duration: fade.duration + 2 * (fade.start - start) })
  }

  choices
}

fn Groups.shared_timings(self, fade: Fade, doubt: Int, tolerance: u8) -> List<Timing> {
  // A change of one level looks like a snap, in the middle of a fade of any length.
  reach = if fade.height() <= 1 { Int.max_value() } else { doubt + tolerance * fade.level_time() }

  near =
    @timings.iter().at_least((fade.middle() - doubt, 0)).less_than((fade.middle() + doubt + 1, 0))
  var found = List<Timing>()
  for (center, duration) in near {
    start = center - duration / 2
    if (start - fade.start).abs() <= reach { found.push(Timing { start, duration }) }
  }

  found.sorted_by(
    timing => (timing.start - fade.start).abs()
      + (timing.start + timing.duration - fade.end()).abs()
  )
}

fn Groups.shared_starts(self, fade: Fade, doubt: Int) -> List<Int> {
  var starts =
    @starts.iter().at_least(fade.start - doubt).at_most(fade.start + doubt).map(start => Int(start))
  starts.sort_by(start => (start - fade.start).abs())

  // A snap can't leave its gap between frames, so a fade that's first in its cue goes to meet it.
  after = @snap_times.partition_point(snap => snap.latest < fade.start)
  near_snaps = [after - 1, after].filter_map(at => {
    snap = try @snap_times.get(at)

    // If a fade already starts there, a second start would only draw the snap away from it.
    if @starts.iter().at_least(snap.earliest).at_most(snap.latest).first() is not none {
      return none
    }

    fade.start.clamp(snap.earliest, snap.latest)
  })

  if near_snaps.min_by(start => (start - fade.start).abs()) is some(start)
      and (start - fade.start).abs() <= doubt {
    starts.push(start)
  }

  starts
}

fn Groups.snap_time_after(self, time: Int) -> SnapTime? {
  @snap_times.get(@snap_times.partition_point(snap => snap.latest < time))
}
