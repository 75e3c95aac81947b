// Finds where a running light was given another order or fade time.
//
// Such a change needn't break the repeat on every channel. One may keep its place in the new order,
// and a small change is within a repeat's slack. So where any channel shows a change, all of the
// light's channels are searched again on each side of it.
//
// In each of these functions, `gap` is the usual time between frames.

import ./fade { Fade }
import ./lane { Lane, least_trim }
import ./repeats { Repeat, beat_slack, find_repeats }
import ./teams { Team, find_teams }

// The smallest change of a fade time that has to be found, in milliseconds.
const least_change = 100

// How many passes a channel has to show on each side of a change. With fewer, they're likelier to
// be the steps of one long chase.
const side_passes = 6

// A channel's fade number `at`, and its start. It's in a repeat of the team with this number.
type Place { channel: Size, at: Size, start: Int, team: Size, repeat_end: Int }

// A change comes just after `time`. Shortly before, the light took `period` for a loop, and had the
// rise `usual`.
type Change { time: Int, period: Int, usual: Place }

// Returns the teams that the repeats make, once none of them runs through a change.
pub fn teams_between_changes(take repeats: List<Repeat>, lanes: [Lane], gap: Int) -> List<Team> {
  var cuts = List.filled(lanes.size, List<Int>())

  // Changes at a steady rate can pass for a long loop on some channels, until another cuts it.
  loop {
    teams = find_teams(lanes, repeats, gap)
    channels = add_cuts(edit cuts, teams, lanes, gap)
    if channels.is_empty() { return teams }

    repeats.retain(repeat => not channels.has(repeat.channel))
    for channel in channels {
      repeats.append(repeats_between(lanes[channel], channel, cuts[channel].sorted(), gap))
    }

    repeats.sort_by(repeat => repeat.channel)
  }
}

// Adds the time of each new change to the cuts of its light's channels, and returns those channels.
fn add_cuts(edit cuts: [List<Int>], teams: [Team], lanes: [Lane], gap: Int) -> Set<Size> {
  falls = find_falls(teams, lanes)
  var changes = List<Change>()
  for number, team in teams {
    for repeat in team.members {
      changes.append(changes_in(repeat, number, falls, lanes, gap))
    }
  }

  // Several channels may show one change, and the first to do so has its time.
  var channels = Set<Size>()
  for change in changes.sorted_by(each => each.time) {
    time = change.known_time(cuts[change.usual.channel]) else change.time
    for team in change.teams(falls, lanes, gap) {
      for repeat in teams[team].members {
        if change.known_time(cuts[repeat.channel]) is not none { continue }

        cuts[repeat.channel].push(time)
        channels.add(repeat.channel)
      }
    }
  }

  channels
}

// Returns the one of a channel's `cuts` that was made for this same change, if any was.
fn Change.known_time(self, cuts: [Int]) -> Int? {
  cuts.first_where(time => (time - @time).abs() < (side_passes - 1) * @period)
}

fn place_in(repeat: Repeat, at: Size, team: Size, lanes: [Lane]) -> Place {
  fades = lanes[repeat.channel].fades
  Place {
    channel: repeat.channel,
    at,
    start: fades[at].start,
    team,
    repeat_end: fades[repeat.end - 1].start,
  }
}

// Returns the teams' falling fades, in order.
fn find_falls(teams: [Team], lanes: [Lane]) -> List<Place> {
  var falls = List<Place>()
  for number, team in teams {
    for repeat in team.members {
      for at in repeat.first..repeat.end {
        if not lanes[repeat.channel].fades[at].is_rising() {
          falls.push(place_in(repeat, at, number, lanes))
        }
      }
    }
  }

  falls.sort_by_int(fall => fall.start)
  falls
}

// Returns the changes that come during a repeat, or just after it.
fn changes_in(repeat: Repeat, team: Size, falls: [Place], lanes: [Lane], gap: Int) -> List<Change> {
  fades = lanes[repeat.channel].fades
  var found = List<Change>()
  for at in repeat.first + 2 * side_passes - 2..min(repeat.end, fades.size - 2 * side_passes) {
    before = steady_rises(fades, at + 2 - 2 * side_passes, gap) else continue
    after = steady_rises(fades, at + 2, gap) else continue
    period = period_of(before)
    (due, came) = (fades[at].start + period, after[0].start)
    if (came - due).abs() >= period or (period_of(after) - period).abs() > beat_slack(gap) {
      continue
    }

    // If the whole light was held up, or this channel skipped a beat, it still follows the same
    // one. That's judged two passes away, where no other channel is disturbed.
    usual = place_in(repeat, at - 4, team, lanes)
    has_moved = (came - due).abs() > gap
      and fall_with(usual.start, period, falls, lanes, gap) is some(was)
      and fall_with(after[2].start, period, falls, lanes, gap) is some(now)
      and was.channel != now.channel
    if (has_moved or have_other_times(before, after, gap))
        and not comes_around(repeat, at, period, falls, lanes, gap) {
      found.push(Change { time: min(due, came) - 3 * gap / 2, period, usual })
    }
  }

  found
}

// Returns whether what follows the rise `at` may just be a step of the repeat's own, longer loop.
fn comes_around(
  repeat: Repeat,
  at: Size,
  period: Int,
  falls: [Place],
  lanes: [Lane],
  gap: Int,
) -> Bool {
  if repeat.per_loop == 2 { return false }
  if at + 2 * side_passes >= repeat.end { return true }

  // In another loop, the channel would break off alike, after following the same one until then.
  fades = lanes[repeat.channel].fades
  followed = fall_with(fades[at - 4].start, period, falls, lanes, gap)?.channel
  [at - repeat.per_loop, at + repeat.per_loop].any(other => {
    if other - 4 < repeat.first or other + 2 >= repeat.end { return false }

    (rise, next) = (fades[other], fades[other + 2])
    ((next.start - rise.start - period).abs() > gap or (next.duration - rise.duration).abs() > gap)
      and fall_with(fades[other - 4].start, period, falls, lanes, gap)?.channel == followed
  })
}

// Returns a rise for each of `side_passes` from the fade `first`, if they come at a steady rate
// with one fall after each, as they do on a running light's channel.
fn steady_rises(fades: [Fade], first: Int, gap: Int) -> List<Fade>? {
  period = fades[first + 2].start - fades[first].start
  for at in first..first + 2 * side_passes - 2 by 2 {
    if not fades[at].is_rising() or fades[at + 1].is_rising() { return none }
    if (fades[at + 2].start - fades[at].start - period).abs() > beat_slack(gap) { return none }
  }

  List.filled_by(side_passes, pass => fades[first + 2 * pass])
}

fn period_of(rises: [Fade]) -> Int {
  (rises[rises.size - 1].start - rises[0].start) / (rises.size - 1)
}

// Returns whether all of one side's fades are clearly slower than all of the other's.
fn have_other_times(before: [Fade], after: [Fade], gap: Int) -> Bool {
  margin = max(least_change / 2, 2 * gap)
  [1, -1].any(sign => before.all(was => after.all(now => {
    sign * (now.duration - was.duration) > margin and min(was.height(), now.height()) >= least_trim
  })))
}

// Returns the fall that goes with a rise at `time`, in a light that takes `period` for a loop.
fn fall_with(time: Int, period: Int, falls: [Place], lanes: [Lane], gap: Int) -> Place? {
  later = falls[falls.partition_point(fall => fall.start < time - gap)..]
  near = later[..later.partition_point(fall => fall.start <= time + gap)].filter(fall => {
    [fall.at - 2, fall.at + 2].all(at => {
      lanes[fall.channel].fades.get(at) is some(other)
        and ((other.start - fall.start).abs() - period).abs() <= beat_slack(gap)
    })
  })

  // Another light may share these beats, and go on for longer.
  near.min_by(fall => (fall.repeat_end, fall.channel))
}

// Returns the teams of the light that changed, by following it back through a loop.
fn Change.teams(self, falls: [Place], lanes: [Lane], gap: Int) -> Set<Size> {
  var teams = Set.of([@usual.team]), time = @usual.start
  while @usual.start - time < @period {
    fall = fall_with(time, @period, falls, lanes, gap) else break
    teams.add(fall.team)

    rise = lanes[fall.channel].fades.get(fall.at - 1) else break
    if rise.start >= time { break }
    time = rise.start
  }

  teams
}

// Returns the lane's repeats, as if its fades began afresh after each of `cuts`, which are in
// order.
fn repeats_between(lane: Lane, channel: Size, cuts: [Int], gap: Int) -> List<Repeat> {
  ends =
    cuts.map(time => lane.fades.partition_point(fade => fade.start <= time)) + [lane.fades.size]
  var found = List<Repeat>(), side = copy lane, first = 0
  for end in ends {
    side.fades = lane.fades[first..end]
    for repeat in find_repeats(side, channel, gap) {
      found.push(Repeat { ..repeat, first: first + repeat.first, end: first + repeat.end })
    }

    first = end
  }

  found
}
