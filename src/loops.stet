// Lays out the fades of channels that repeat together as a loop of steps.

import ./lane { Lane }
import ./repeats { Repeat }
import ./speeds { steady_stretches }

// One fade of a loop. In the loop that it was taken from, it's the channel's fade number `index`.
pub data Slot { repeat: Repeat, index: Int }

// Each step has the slots that begin together.
pub data Loop { steps: List<List<Slot>> }

// Returns the slot's fade number, `shift` loops later. That's none if the channel isn't repeating
// then.
pub fn Slot.shifted(self, shift: Int) -> Size? {
  index = @index + shift * @repeat.per_loop
  if @repeat.first <= index < @repeat.end { index } else { none }
}

// Returns a loop for each speed that the repeats keep to. They have to take the same time for a
// loop.
pub fn find_loops(lanes: [Lane], members: [Repeat], gap: Int) -> List<Loop> {
  steady_stretches(members, lanes, gap).filter_map(stretch => tidiest_loop(lanes, stretch))
}

// Returns the pass that has the fewest steps, since in another a step's fades may have come apart.
// Passes begin where the leader's do, and the leader is the first member.
fn tidiest_loop(lanes: [Lane], members: [Repeat]) -> Loop? {
  leader = members[0]
  var best: Loop? = none
  for index in leader.first..leader.end by leader.per_loop {
    pass = loop_from(lanes, members, lanes[leader.channel].fades[index].start) else continue
    if best is none or (best is some(known) and pass.steps.size < known.steps.size) { best = pass }
  }

  best
}

// Returns none unless every member is repeating for the whole pass that begins at `time`.
fn loop_from(lanes: [Lane], members: [Repeat], time: Int) -> Loop? {
  var slots = List<Slot>()
  for repeat in members {
    first = lanes[repeat.channel].fades.partition_point(fade => fade.start < time)
    if first < repeat.first or first + repeat.per_loop > repeat.end { return none }
    for index in first..first + repeat.per_loop { slots.push(Slot { repeat, index }) }
  }

  slots.sort_by(slot => start_of(slot, lanes))
  if start_of(slots[slots.size - 1], lanes) >= next_pass(lanes, members[0], time) { return none }
  Loop { steps: slots.chunks_by(slot => start_of(slot, lanes)).map(step => step.list()) }
}

fn start_of(slot: Slot, lanes: [Lane]) -> Int { lanes[slot.repeat.channel].fades[slot.index].start }

// Returns when the leader begins the pass after the one at `time`.
fn next_pass(lanes: [Lane], leader: Repeat, time: Int) -> Int {
  fades = lanes[leader.channel].fades[..leader.end]
  fades.get(fades.partition_point(fade => fade.start < time) + leader.per_loop)?.start else time
}
