// Gathers the channels that repeat together into a loop of steps.

import ./lane { Lane }
import ./repeats { Repeat, beat_slack }
import ./speeds { steady_stretches }
import ./teams { Team, find_teams }

// One fade of a loop. In the loop that it was taken from, it's the channel's fade number `index`.
pub data Slot { repeat: Repeat, index: Int }

// Each step has the slots that begin together.
pub data Loop { steps: List<List<Slot>> }

// Returns the slot's fade number, `shift` loops later. That's none if the channel isn't repeating
// then.
pub fn Slot.shifted(self, shift: Int) -> Size? {
  index = @index + shift * @repeat.per_loop
  if @repeat.first <= index < @repeat.end { index } else { none }
}

// Each repeat is in one loop at most. The slowest team leads, since a channel may go around several
// times in one loop of its chase.
pub fn find_loops(lanes: [Lane], repeats: [Repeat], gap: Int) -> List<Loop> {
  teams = find_teams(lanes, repeats, gap)
  slack = beat_slack(gap)

  var loops = List<Loop>(), is_taken = List.filled(teams.size, false)
  for leader_at in teams.sorted_indexes((a, b) => a.period > b.period) {
    if is_taken[leader_at] { continue }

    leader = teams[leader_at]
    reach = leader.period + F64(slack)
    var members = copy leader.members, has_light = leader.is_running_light, has_faster = false
    is_taken[leader_at] = true
    for at in teams.partition_point(each => F64(leader.begin - each.begin) > reach)..teams.size {
      other = teams[at]
      if F64(other.begin - leader.begin) > reach { break }
      if is_taken[at] or F64(other.end - leader.end).abs() > reach { continue }

      turns = turns_per_loop(other, leader, slack) else continue

      // A running light is a chase by itself, so it's never joined to another, or to channels that
      // go around at another rate.
      (with_light, with_faster) = (has_light or other.is_running_light, has_faster or turns > 1)
      if (has_light and other.is_running_light) or (with_light and with_faster) { continue }

      (has_light, has_faster) = (with_light, with_faster)
      for each in other.members {
        members.push(Repeat { ..each, per_loop: each.per_loop * turns })
      }

      is_taken[at] = true
    }

    for stretch in steady_stretches(members, lanes, gap) {
      if tidiest_loop(lanes, stretch) is some(found) { loops.push(found) }
    }
  }

  loops
}

// Returns how many times `other` goes around in each of the leader's loops, if the two stay in
// step.
fn turns_per_loop(other: Team, leader: Team, slack: Int) -> Int? {
  turns = (leader.period / other.period).round()
  drift = (turns * other.period / leader.period - 1.0) * F64(leader.end - leader.begin)
  if drift.abs() <= F64(slack) {
    turns.to_int(1, other.members[0].end - other.members[0].first)
  } else {
    none
  }
}

// Returns the pass that has the fewest steps, since in another a step's fades may have come apart.
// Passes begin where the leader's do, and the leader is the first member.
fn tidiest_loop(lanes: [Lane], members: [Repeat]) -> Loop? {
  leader = members[0]
  var best: Loop? = none
  for index in leader.first..leader.end by leader.per_loop {
    pass = loop_from(lanes, members, lanes[leader.channel].fades[index].start) else continue
    if best is none or (best is some(known) and pass.steps.size < known.steps.size) { best = pass }
  }

  best
}

// Returns none unless every member is repeating for the whole pass that begins at `time`.
fn loop_from(lanes: [Lane], members: [Repeat], time: Int) -> Loop? {
  var slots = List<Slot>()
  for repeat in members {
    first = lanes[repeat.channel].fades.partition_point(fade => fade.start < time)
    if first < repeat.first or first + repeat.per_loop > repeat.end { return none }
    for index in first..first + repeat.per_loop { slots.push(Slot { repeat, index }) }
  }

  slots.sort_by(slot => start_of(slot, lanes))
  if start_of(slots[slots.size - 1], lanes) >= next_pass(lanes, members[0], time) { return none }
  Loop { steps: slots.chunks_by(slot => start_of(slot, lanes)).map(step => step.list()) }
}

fn start_of(slot: Slot, lanes: [Lane]) -> Int { lanes[slot.repeat.channel].fades[slot.index].start }

// Returns when the leader begins the pass after the one at `time`.
fn next_pass(lanes: [Lane], leader: Repeat, time: Int) -> Int {
  fades = lanes[leader.channel].fades[..leader.end]
  fades.get(fades.partition_point(fade => fade.start < time) + leader.per_loop)?.start else time
}
