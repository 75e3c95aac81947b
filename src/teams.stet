// Gathers the channels that repeat on the same beats.
//
// Two chases can have nearly the same rate, and begin and end at about the same time. What shows
// that channels belong together is that their fades begin together, pass after pass.

import ./lane { Lane }
import ./repeats { Repeat, beat_slack }

// How many passes are enough to show whether a repeat shares a beat. A wave across hundreds of
// channels has each of them compared with all the others.
const sampled_passes = 30

// Repeats that are linked by their beats. `begin` and `end` are the starts of the first member's
// first and last fades, and `period` is its average time for one loop.
pub data Team {
  members: List<Repeat>,
  begin: Int,
  end: Int,
  period: F64,
  is_running_light: Bool = false,
}

// Returns the teams, in order of their beginnings. Each repeat is in one.
pub fn find_teams(lanes: [Lane], repeats: [Repeat], gap: Int) -> List<Team> {
  alone = repeats.map(repeat => team_of(repeat, lanes)).sorted_by(team => team.begin)

  var teams = List<Team>(), is_taken = List.filled(alone.size, false)
  for at, first in alone {
    if is_taken[at] { continue }

    members = gather(first, alone[at + 1..], edit is_taken[at + 1..], lanes, beat_slack(gap))
    is_running_light = members.size > 1 and hands_over(members, lanes)
    teams.push(Team { ..first, members, is_running_light })
  }

  teams
}

fn team_of(repeat: Repeat, lanes: [Lane]) -> Team {
  fades = repeat.fades(lanes)
  (begin, end) = (fades[0].start, fades[fades.size - 1].start)
  Team { members: [repeat], begin, end, period: repeat.period(lanes) }
}

// Returns the repeat of `first`, and takes all those of `later` that are linked to it.
fn gather(
  first: Team,
  later: [Team],
  edit is_taken: [Bool],
  lanes: [Lane],
  slack: Int,
) -> List<Repeat> {
  var members = copy first.members, beats = Set.of(members[0].starts(lanes))

  // A cue may look like one more beat on one channel, so a repeat only has to begin and end within
  // a loop of some member, and not of all.
  var last_begin = first.begin, first_end = first.end, last_end = first.end
  reach = first.period + F64(slack)
  loop {
    size = members.size
    for at, other in later {
      if F64(other.begin - last_begin) > reach { break }
      if is_taken[at] or (other.period - first.period).abs() > F64(slack) { continue }
      if F64(max(first_end - other.end, other.end - last_end)) > reach { continue }
      if not shares_a_beat(other.members[0], beats, lanes) { continue }

      is_taken[at] = true
      members.push(other.members[0])
      beats.extend(other.members[0].starts(lanes))
      last_begin = max(last_begin, other.begin)
      (first_end, last_end) = (min(first_end, other.end), max(last_end, other.end))
    }

    if members.size == size { return members }
  }
}

// On a few passes, a step's fades may have come apart or been joined by another chase's.
pub fn is_most(count: Int, total: Int) -> Bool { 3 * count >= 2 * total }

// Returns whether some fade of the repeat's loop starts on one of `beats`, on most passes.
pub fn shares_a_beat(repeat: Repeat, beats: Set<Int>, lanes: [Lane]) -> Bool {
  fades = repeat.fades(lanes)
  stride = fades.size.ceil_div(sampled_passes * repeat.per_loop) * repeat.per_loop
  for slot in 0..repeat.per_loop {
    var passes = 0, shared = 0
    for at in slot..fades.size by stride {
      passes += 1
      if beats.has(fades[at].start) { shared += 1 }
    }

    if is_most(shared, passes) { return true }
  }

  false
}

// Returns whether most beats bring one channel up as they take another down.
fn hands_over(members: [Repeat], lanes: [Lane]) -> Bool {
  var rises = Set<Int>(), falls = Set<Int>()
  for repeat in members {
    for fade in repeat.fades(lanes) {
      if fade.is_rising() { rises.add(fade.start) } else { falls.add(fade.start) }
    }
  }

  is_most(rises.intersection(falls).size, rises.union(falls).size)
}
