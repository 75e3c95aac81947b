// Finds where a chase was sped up or slowed down.
//
// A loop may be a few frames longer than the one before, and still be part of one repeat. So a
// small change of speed only shows over several loops, as a bend in the line of their times.

import ./lane { Lane }
import ./repeats { Repeat, beat_slack }

// A console's own timing may wander, so a change of speed has to be more than this share of it.
const least_change = 0.02

// Returns the stretches in which some repeats, which loop together, keep to one speed. Each has all
// of the repeats, in the same order. `gap` is the usual time between frames.
pub fn steady_stretches(members: [Repeat], lanes: [Lane], gap: Int) -> List<List<Repeat>> {
  var stretches = List<List<Repeat>>(), waiting: List<List<Repeat>> = [members]
  while waiting.pop() is some(stretch) {
    if split_at_bend(stretch, lanes, gap) is some((before, after)) {
      waiting.append([after, before])
    } else {
      stretches.push(stretch)
    }
  }

  stretches
}

// Returns the parts before and after the sharpest bend, if each is a chase with its own speed.
fn split_at_bend(members: [Repeat], lanes: [Lane], gap: Int) -> (List<Repeat>, List<Repeat>)? {
  if not members.all(each => each.has_enough_loops()) { return none }

  (time, distance) = try members.map(each => furthest_off(each, lanes)).max_by(bend => bend.1)
  if distance <= F64(beat_slack(gap)) { return none }

  var before = List<Repeat>(), after = List<Repeat>()
  for repeat in members {
    cut = repeat.first + repeat.fades(lanes).partition_point(fade => fade.start <= time)
    before.push(Repeat { ..repeat, end: cut })
    after.push(Repeat { ..repeat, first: cut })
  }

  if not (before + after).all(each => each.has_enough_loops()) { return none }

  (was, now) = (before[0].period(lanes), after[0].period(lanes))
  if (now - was).abs() > max(F64(gap), least_change * was) { (before, after) } else { none }
}

// Returns the start of the fade that's furthest from where the average speed would put it, and how
// far that is.
fn furthest_off(repeat: Repeat, lanes: [Lane]) -> (Int, F64) {
  (fades, period) = (repeat.fades(lanes), repeat.period(lanes))
  bends = List.filled_by(fades.size, at => {
    taken = fades[at].start - fades[at % repeat.per_loop].start
    (fades[at].start, (F64(taken) - F64(at / repeat.per_loop) * period).abs())
  })

  bends.max_by(bend => bend.1) else panic("a repeat has fades")
}
