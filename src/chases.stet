// Recognizes chases, which are looping sequences of looks.
//
// Each pass of a loop was fitted alone, so the passes differ slightly. They're first made alike
// wherever the channels still replay. Beats that then match their steps exactly can be written as a
// chase without changing any level.

import ./changes { teams_between_changes }
import ./cues { ChannelFade, build_parts }
import ./ensembles { Ensemble, find_ensembles }
import ./fade { Fade }
import ./interruptions { is_cut }
import ./lane { Lane, Plan, level_count }
import ./line { exact_durations }
import ./loops { Loop, Slot, find_loops }
import ./peaks { try_peak_before_snap }
import ./repeats { Repeat, min_loops }
import ./show { Chase, Millis, Step, max_time }

// The most shapes that are tried for a step. In noise, every pass may have its own.
const max_shapes = 8

// How many milliseconds a fitted time may be out by, likeliest first.
const nudges = [0, -1, 1, -2, 2]

// A loop, the passes that any of its channels take part in, and a model fade for each slot.
type Pattern { steps: List<List<Slot>>, shifts: List<Int>, models: List<List<ChannelFade>> }

// Says that a chase goes around three times or more, and that each beat is later than the last.
pub spec fn has_three_loops(chase: Chase) -> Bool {
  chase.beats.size >= 3 * chase.steps.size
    and every at in 1..chase.beats.size { chase.beats[at - 1] < chase.beats[at] }
}

// Returns the chases that these repeats make, in order. `gap` is the usual time between frames.
pub fn find_chases(edit lanes: [Lane], found: [Repeat], gap: Int) -> List<Chase> {
  claim every chase in result { has_three_loops(chase) }

  for repeat in found {
    edit lane = lanes[repeat.channel]
    for at in repeat.first..repeat.end {
      if is_cut(lane, at, gap) { try_peak_before_snap(edit lane, at, gap) }
    }
  }

  var patterns = List<Pattern>()
  for ensemble in find_ensembles(teams_between_changes(found, lanes, gap), lanes, gap) {
    together = settle_loops(edit lanes, ensemble, gap)

    // Two lights may each have three loops, but not three together.
    is_lost =
      ensemble.teams.size > 1 and together.all(pattern => chases_in(pattern, lanes, gap).is_empty())
    parts = if is_lost { ensemble.parts(lanes, gap) } else { [] }
    if parts.size > 1 {
      for each in parts { patterns.append(settle_loops(edit lanes, each, gap)) }
    } else {
      patterns.append(together)
    }
  }

  // This waits until no fade will change again.
  patterns.flat_map(pattern => chases_in(pattern, lanes, gap)).sorted_by(chase => chase.beats[0])
}

fn settle_loops(edit lanes: [Lane], ensemble: Ensemble, gap: Int) -> List<Pattern> {
  var patterns = List<Pattern>()
  for each in find_loops(lanes, ensemble.members(), gap) {
    patterns.push(settle_loop(edit lanes, each, gap))
  }

  patterns
}

// Makes a loop's passes alike, as far as the channels allow.
fn settle_loop(edit lanes: [Lane], found: Loop, gap: Int) -> Pattern {
  slots = found.steps.flatten()
  var low = 0, high = 0
  while slots.any(slot => slot.shifted(low - 1) is not none) { low -= 1 }
  while slots.any(slot => slot.shifted(high + 1) is not none) { high += 1 }

  shifts = List.filled_by(high - low + 1, at => low + at)

  // What suits a step depends on the fades that it runs into, so each is settled before the next.
  var models = List<List<ChannelFade>>()
  for step in found.steps {
    best = best_models(step, shifts, lanes, gap)
    for shift in shifts { conform(edit lanes, step, best, shift) }
    models.push(best)
  }

  Pattern { steps: found.steps, shifts, models }
}

// Returns the fades that a step has on one pass. Near the ends of a chase, some may be missing.
fn fades_of(slots: [Slot], shift: Int, lanes: [Lane]) -> List<ChannelFade> {
  slots.filter_map(slot => {
    channel = slot.repeat.channel
    ChannelFade { channel, fade: lanes[channel].fades[try slot.shifted(shift)] }
  })
}

// Returns what a step has to say about a fade.
fn shape(fade: Fade) -> (Int, u16, Bool) { (fade.duration, fade.to, fade.is_rising()) }

// Returns a step's fades, in the shape that suits the most passes. That's usually the commonest,
// but a fast fade shows in few frames, and those can favor a time that other passes rule out.
fn best_models(slots: [Slot], shifts: [Int], lanes: [Lane], gap: Int) -> List<ChannelFade> {
  var choices = likely_models(slots, shifts, lanes)
  tidier = with_shared_times(choices[0], gap)
  if tidier != choices[0] { choices.insert(0, tidier) }
  if less_rounded(choices[0], slots, shifts, lanes, gap) is some(models) {
    choices.insert(0, models)
  }

  var best = 0, most = 0
  for at, models in choices {
    suited = shifts.count(shift => common_start(slots, models, shift, lanes) is not none)
    if suited > most { (best, most) = (at, suited) }
    if suited == shifts.size { break }
  }

  choices[best]
}

// Returns a step's fades in the shapes that they have most often, and then in the commonest of
// those with slightly different times.
fn likely_models(slots: [Slot], shifts: [Int], lanes: [Lane]) -> List<List<ChannelFade>> {
  var whole =
    shifts.map(shift => fades_of(slots, shift, lanes)).filter(fades => fades.size == slots.size)

  // Whatever stopped the chase may have cut the last pass short. Its levels could be within the
  // tolerance of every other pass, but they aren't the step's.
  if whole.last_items(2) is [before, last] and levels_of(before) != levels_of(last) { whole.pop() }

  alike = whole.group_by(fades => fades.map(each => shape(each.fade))).values()
  seen = alike.sorted_by(group => -group.size).first_items(max_shapes).map(group => group[0])
  commonest = seen.first() else panic("the pass that the loop came from is whole")
  seen + nudges[1..].map(nudge => commonest.map(model => lengthened(model, nudge)))
}

// A fade whose end didn't show may have been fitted a little apart from the rest of its step.
fn with_shared_times(models: [ChannelFade], gap: Int) -> List<ChannelFade> {
  durations = Set.of(models.map(model => Int(model.fade.duration)).filter(time => time > 0)).keys()
  models.map(model => {
    extras = durations.map(duration => duration - model.fade.duration)
    lengthened(model, extras.first_where(extra => extra.abs() <= gap / 4) else 0)
  })
}

fn levels_of(fades: [ChannelFade]) -> List<u16> { fades.map(each => each.fade.to) }

// A fade between full and out that moves by a level every frame, or every few, can suit any time in
// a range two frames wide. Its start is then only known to within a frame either way. So it is
// with a pair's move between any two positions, if that's about as slow in its own values.
fn is_slow_sweep(model: ChannelFade, lanes: [Lane], gap: Int) -> Bool {
  (lane, fade) = (lanes[model.channel], model.fade)
  if lane.is_pair() { return 2 * fade.level_time() >= gap }
  fade.to == lane.limit(fade) and fade.height() > level_count / 2 and fade.level_time() >= gap
}

// If a slow sweep's time was rounded to one edge of what its passes allow, this returns the models
// with a time that's within a frame of both edges.
fn less_rounded(
  models: [ChannelFade],
  slots: [Slot],
  shifts: [Int],
  lanes: [Lane],
  gap: Int,
) -> List<ChannelFade>? {
  at = try models.find_where(model => is_slow_sweep(model, lanes, gap))
  (lane, duration) = (lanes[models[at].channel], Int(models[at].fade.duration))
  ranges = shifts
    .filter_map(shift => {
      fade = lane.fades[try slots[at].shifted(shift)]
      exact_durations(
        try if lane.is_pair() { lane.plateaus_of(fade) } else { lane.full_sweep(fade) }
      )
    })
    .filter(((shortest, longest)) => shortest - gap <= duration <= longest + gap)

  shortest = try ranges.map(range => range.0).max()
  longest = try ranges.map(range => range.1).min()
  safe = min(max(duration, longest - gap), shortest + gap)
  if safe == duration { return none }
  models.map(
    model => lengthened(model, if model.fade.duration == duration { safe - duration } else { 0 })
  )
}

// A snap stays a snap, and a fade stays a fade.
fn lengthened(model: ChannelFade, extra: Int) -> ChannelFade {
  if model.fade.duration == 0 { return model }

  duration = (model.fade.duration + extra).clamp(1, max_time)
  ChannelFade { ..model, fade: Fade { ..model.fade, duration } }
}

fn plan_of(model: ChannelFade, start: Int) -> Plan {
  Plan { start, duration: model.fade.duration, to: model.fade.to }
}

// Returns a start at which all of one beat's fades could take their models' times and targets.
fn common_start(slots: [Slot], models: [ChannelFade], shift: Int, lanes: [Lane]) -> Int? {
  var starts = List<Int>()

  // The frames fix a fade's middle better than its ends. If it's in just one, that's all they fix.
  for at, slot in slots {
    fade = lanes[slot.repeat.channel].fades[slot.shifted(shift) else continue]
    starts.push_unique(fade.start + (fade.duration - models[at].fade.duration) / 2)
  }

  for each in fades_of(slots, shift, lanes) { starts.push_unique(each.fade.start) }

  // A millisecond can be several levels of a fast fade, and these starts suited other durations.
  nudges.flat_map(nudge => starts.map(start => start + nudge)).first_where(start => {
    for at, slot in slots {
      index = slot.shifted(shift) else continue
      if not lanes[slot.repeat.channel].allows(index, [plan_of(models[at], start)]) { return false }
    }

    true
  })
}

// Gives one beat's fades the same start, and their models' times and targets, if they can all take
// them.
fn conform(edit lanes: [Lane], slots: [Slot], models: [ChannelFade], shift: Int) {
  if has_odd_fade(slots, shift, lanes) { return }

  start = common_start(slots, models, shift, lanes) else return
  for at, slot in slots {
    index = slot.shifted(shift) else continue
    _ = lanes[slot.repeat.channel].try_plans(index, [plan_of(models[at], start)])
  }
}

// Returns whether a channel that isn't repeating on this pass has a fade of its own on the beat.
// That beat will be a cue, and retiming the rest of it would part them from that fade.
fn has_odd_fade(slots: [Slot], shift: Int, lanes: [Lane]) -> Bool {
  slots.any(slot => {
    slot.shifted(shift) is none and fades_of(slots, shift, lanes).any(each => {
      lanes[slot.repeat.channel].fade_starting(each.fade.start) is not none
    })
  })
}

// Returns when a step was played on one pass, if playing its models then would change no level.
fn beat_time(slots: [Slot], models: [ChannelFade], shift: Int, lanes: [Lane]) -> Millis? {
  // A fade that goes the other way from its model would get its part's other time.
  has_one_time = models
      .filter(model => model.fade.duration > 0)
      .chunks_by(model => model.fade.duration).size
    <= 1

  time = try fades_of(slots, shift, lanes).first()?.fade.start
  for at, slot in slots {
    (lane, model) = (lanes[slot.repeat.channel], models[at].fade)
    matches = match slot.shifted(shift) {
      some(index) => {
        fade = lane.fades[index]
        (fade.start, fade.duration, fade.to) == (time, model.duration, model.to)
          and (fade.is_rising() == model.is_rising() or fade.duration == 0 or has_one_time)
      }
      none => lane.rests_at(model.to, time)
    }

    if not matches { return none }
  }

  time
}

// Returns a chase for each run of matching beats that's long enough.
fn chases_in(pattern: Pattern, lanes: [Lane], gap: Int) -> List<Chase> {
  claim every chase in result { has_three_loops(chase) }

  count = pattern.steps.size
  times = List.filled_by(pattern.shifts.size * count, beat => {
    step = beat % count
    beat_time(pattern.steps[step], pattern.models[step], pattern.shifts[beat / count], lanes)
  })

  is_slow = pattern.models.any(models => models.all(model => is_slow_sweep(model, lanes, gap)))
  doubt = if is_slow { 2 * gap } else { gap }

  var chases = List<Chase>(), first = 0
  while first < times.size {
    var beats = List<Millis>()
    while times.get(first + beats.size) is some(some(time)) and time > (beats.last() else -1) {
      beats.push(time)
    }

    end = first + beats.size
    if beats.size == min_loops * count - 1
        and idle_beat(pattern, (first + count - 1) % count, beats, lanes, gap) is some(time) {
      beats.insert(0, time)
    }

    if beats.size >= min_loops * count {
      begin = end - beats.size + count
      var played = List<Int>()
      for at, beat in beats {
        time = played_at(pattern.models[(begin + at) % count], beat, lanes, gap)
        played.push(max(time, played.last() else time))
      }

      waits = average_waits(played, count, doubt)
      steps = List.filled_by(count, at => {
        Step { wait: waits[at], parts: build_parts(pattern.models[(begin + at) % count], 0) }
      })

      chases.push(Chase { steps, beats })
    }

    first = max(end, first + 1)
  }

  chases
}

// The stage may already have had all that a chase's first step does, so that its first beat only
// shows in the rest of that look. This returns that beat, which plays `step` and comes before
// `beats`.
fn idle_beat(pattern: Pattern, step: Size, beats: [Millis], lanes: [Lane], gap: Int) -> Millis? {
  count = pattern.steps.size
  due = 2 * beats[count - 1] - beats[2 * count - 1]
  for channel, lane in lanes {
    at = lane.fades.partition_point(fade => fade.start < due - 2 * gap)
    time = lane.fades.get(at)?.start else continue
    if time > due + 2 * gap or time >= beats[0] { continue }

    // A channel of that look is one of the chase's, or else stays where it's put.
    stays = lane.fades[at + 1..].first_items(1).all(next => next.start > beats[beats.size - 1])
    is_in_look = stays or pattern.models.any(models => models.any(each => each.channel == channel))
    if is_in_look
        and pattern.models[step].all(each => lanes[each.channel].rests_at(each.fade.to, time)) {
      return Millis.of(time)
    }
  }

  none
}

// A snap may have taken its start from a fade of something else, which can be a frame early. This
// returns the middle of the gap in which a beat of snaps came, and any other beat's own time.
fn played_at(models: [ChannelFade], beat: Millis, lanes: [Lane], gap: Int) -> Int {
  if models.any(model => model.fade.duration > 0) { return beat }

  changes = models.filter_map(model => lanes[model.channel].next_change(beat))
  (changes.filter(time => time - beat <= gap).min() else beat) - gap / 2
}

// Returns the average time from each step to the next. If the frames can't tell those apart, the
// chase had one rate. A wait may be out by `doubt`.
fn average_waits(beats: [Int], count: Size, doubt: Int) -> List<Millis> {
  waits = List.filled_by(beats.size - 1, at => beats[at + 1] - beats[at])

  var by_step = List.filled(count, List<Int>())
  for at, wait in waits { by_step[at % count].push(wait) }

  overall = mean(waits)
  is_even = by_step.all(each => {
    // A beat that took its time from a cue, or whose frame was lost, makes one wait an outlier.
    sorted = each.sorted()
    (mean(each) - overall).abs() <= doubt + (sorted[each.size - 1] - sorted[0]) / each.size
  })

  by_step.map(each => if is_even { overall } else { mean(each) })
}

fn mean(times: [Int]) -> Millis { (times.sum() + times.size / 2) / times.size }
