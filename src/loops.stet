// Gathers the channels that repeat together into a loop of steps.

import ./lane { Lane }
import ./repeats { Repeat, beat_slack }

// One fade of a loop. In the loop that it was taken from, it's the channel's fade number `index`.
pub data Slot { repeat: Repeat, index: Int }

// Each step has the slots that begin together.
pub data Loop { steps: List<List<Slot>> }

// A repeat, with the starts of its first and last fades, and the average time for one loop.
type TimedRepeat { repeat: Repeat, begin: Int, end: Int, period: F64 }

// Returns the slot's fade number, `shift` loops later. That's none if the channel isn't repeating
// then.
pub fn Slot.shifted(self, shift: Int) -> Size? {
  index = @index + shift * @repeat.per_loop
  if @repeat.first <= index < @repeat.end { index } else { none }
}

// Each repeat is in one loop at most. The slowest leads, since a channel may go around several
// times in one loop of its chase.
pub fn find_loops(lanes: [Lane], repeats: [Repeat], gap: Int) -> List<Loop> {
  all = repeats.map(repeat => timed(repeat, lanes[repeat.channel])).sorted_by(each => each.begin)
  slack = beat_slack(gap)

  var loops = List<Loop>(), is_taken = List.filled(all.size, false)
  for leader_at in all.sorted_indexes((a, b) => a.period > b.period) {
    if is_taken[leader_at] { continue }

    leader = all[leader_at]
    reach = leader.period + F64(slack)
    var members: List<Repeat> = [leader.repeat]
    is_taken[leader_at] = true
    for at in all.partition_point(each => F64(leader.begin - each.begin) > reach)..all.size {
      other = all[at]
      if F64(other.begin - leader.begin) > reach { break }
      if is_taken[at] or F64(other.end - leader.end).abs() > reach { continue }

      turns = turns_per_loop(other, leader, slack) else continue
      members.push(Repeat { ..other.repeat, per_loop: other.repeat.per_loop * turns })
      is_taken[at] = true
    }

    if tidiest_loop(lanes, members) is some(found) { loops.push(found) }
  }

  loops
}

fn timed(repeat: Repeat, lane: Lane) -> TimedRepeat {
  fades = lane.fades[repeat.first..repeat.end]
  whole_loops = (fades.size - 1) / repeat.per_loop
  period = F64(fades[whole_loops * repeat.per_loop].start - fades[0].start) / F64(whole_loops)
  TimedRepeat { repeat, begin: fades[0].start, end: fades[fades.size - 1].start, period }
}

// Returns how many times `other` goes around in each of the leader's loops, if the two stay in
// step.
fn turns_per_loop(other: TimedRepeat, leader: TimedRepeat, slack: Int) -> Int? {
  turns = (leader.period / other.period).round()
  drift = (turns * other.period / leader.period - 1.0) * F64(leader.end - leader.begin)
  if drift.abs() <= F64(slack) {
    turns.to_int(1, other.repeat.end - other.repeat.first)
  } else {
    none
  }
}

// Returns the pass that has the fewest steps, since in another a step's fades may have come apart.
// Passes begin where the leader's do, and the leader is the first member.
fn tidiest_loop(lanes: [Lane], members: [Repeat]) -> Loop? {
  leader = members[0]
  var best: Loop? = none
  for index in leader.first..leader.end by leader.per_loop {
    pass = loop_from(lanes, members, lanes[leader.channel].fades[index].start) else continue
    if best is none or (best is some(known) and pass.steps.size < known.steps.size) { best = pass }
  }

  best
}

// Returns none unless every member is repeating for the whole pass that begins at `time`.
fn loop_from(lanes: [Lane], members: [Repeat], time: Int) -> Loop? {
  var slots = List<Slot>()
  for repeat in members {
    first = lanes[repeat.channel].fades.partition_point(fade => fade.start < time)
    if first < repeat.first or first + repeat.per_loop > repeat.end { return none }
    for index in first..first + repeat.per_loop { slots.push(Slot { repeat, index }) }
  }

  slots.sort_by(slot => start_of(slot, lanes))
  if start_of(slots[slots.size - 1], lanes) >= next_pass(lanes, members[0], time) { return none }
  Loop { steps: slots.chunks_by(slot => start_of(slot, lanes)).map(step => step.list()) }
}

fn start_of(slot: Slot, lanes: [Lane]) -> Int { lanes[slot.repeat.channel].fades[slot.index].start }

// Returns when the leader begins the pass after the one at `time`.
fn next_pass(lanes: [Lane], leader: Repeat, time: Int) -> Int {
  fades = lanes[leader.channel].fades[..leader.end]
  fades.get(fades.partition_point(fade => fade.start < time) + leader.per_loop)?.start else time
}
