// Finds the start and the duration of one straight fade.
//
// A frame only says that the fade had reached some level by then, or hadn't yet. Each such fact is
// a gate that limits the start, by an amount that depends on the duration. The best duration is the
// one that leaves the most room between the gates. That makes full use of rounded levels, so it can
// time a fade much more finely than the gap between frames.

import ./fade { Fade }
import ./lane { Lane, Plateau }
import ./show { Millis, max_time }

// More than a float's error in a time, in milliseconds.
const float_error = 0.000_001

// How far a duration is looked for on either side of the best, in milliseconds. The range that the
// frames allow is about two frames wide.
const sliver_reach = 70

// A fade that crosses this many levels shows its line clearly. A few steps suit many lines.
pub const clear_height = 10

// If a pair moves by more values than this in a millisecond, its frames show its time to a fraction
// of one. A round time then has to suit them nearly as well as any other.
const sharp_speed = 10

// How many milliseconds a pair's frames may be off a straight line. A fader's rounding hides most
// of the error in their stamps, but a pair shows all of it.
const pair_slack = 4.0

// A time, and a share of the fade from 0 to 1.
type Gate { time: F64, progress: F64 }

// The fade has to pass each of `passed` by its time, and each of `ahead` after its time. Times are
// counted from `origin`.
type Gates { origin: Int, height: Int, passed: List<Gate>, ahead: List<Gate> }

// Returns the round times near `duration`, roundest first. Designers choose times like these, so
// the first that suits the frames is the likeliest.
pub fn round_times(duration: Int) -> List<Int> {
  [1000, 500, 100, 50].map(step => (duration + step / 2) / step * step)
}

// Returns a fade that replays `plateaus`, which are some of the lane's. It goes from `from` to the
// last one's level, and is there by that plateau's first frame. It doesn't start before `earliest`.
pub fn fit_line(lane: Lane, plateaus: [Plateau], from: u16, earliest: Int) -> Fade? {
  require plateaus.size >= 2, from != plateaus[plateaus.size - 1].level

  // Taking the levels as exact gives the truest times, so the tolerance is a second resort.
  exact = find_gates(plateaus, from, 0)
  if fit_gates(lane, plateaus, exact, from, earliest) is some(fade) { return fade }

  var loose = find_gates(plateaus, from, lane.leeway())
  loose.ahead.push(Gate { time: F64(earliest - 1 - loose.origin), progress: 0.0 })
  fit_gates(lane, plateaus, loose, from, earliest)
}

// Returns a fade from `from` to `to` that gives the levels of the inner plateaus exactly, or to
// within a millisecond. The outer two may belong to the fades before and after it.
pub fn fit_between(plateaus: [Plateau], from: u16, to: u16) -> Fade? {
  gates = try gates_between(plateaus, from, to)
  (begin, goal) = (plateaus[0], plateaus[plateaus.size - 1])
  best = gates.best_duration(goal)
  fades = (gates.round_durations(best) + gates.nearest_durations(best))
    .filter(duration => gates.miss(duration) <= 1.0)
    .map(duration => Fade { start: gates.origin + gates.best_start(duration), duration, from, to })

  // Two inner frames can suit two fades exactly, and then the outer ones decide.
  exact = fades.filter(fade => gates.miss(fade.duration) < float_error)
  exact.min_by(fade => {
    Int(fade.level(begin.last) != begin.level) + Int(fade.level(goal.first) != goal.level)
  }) else fades.first()
}

// Returns whether some fade from the first plateau to the last would give exactly their levels, or
// miss them by less than a millisecond, or `pair_slack`.
pub fn is_straight(lane: Lane, plateaus: [Plateau]) -> Bool {
  if plateaus.size < 3 { return true }

  goal = plateaus[plateaus.size - 1]
  gates = gates_between(plateaus, plateaus[0].level, goal.level) else return false
  gates.room(gates.best_duration(goal)) > if lane.is_pair() { -pair_slack } else { -1.0 }
}

// A fade has to start after one time, and no later than another.
pub data Starts { after: F64, by: F64 }

// Returns whether some whole millisecond is among both.
pub fn Starts.overlaps(self, other: Starts) -> Bool {
  min(@by, other.by).floor() > max(@after, other.after)
}

// Returns the starts from which `fade` would give exactly the levels of its frames before `until`.
pub fn exact_starts(lane: Lane, fade: Fade, until: Int) -> Starts? {
  (direction, height) = (if fade.is_rising() { 1 } else { -1 }, fade.height())
  var gates = Gates { origin: fade.start, height, passed: [], ahead: [] }
  for plateau in lane.plateaus[lane.plateaus.partition_point(each => each.last < fade.start)..] {
    if plateau.first >= until { break }

    // The first and the last plateau may be shared with the fades before and after this one.
    steps = (Int(plateau.level) - Int(fade.from)) * direction
    fewest = if plateau.first > fade.start { steps } else { 0 }
    most = if plateau.last < until { steps } else { height }
    if fewest > height { return none }
    gates.add(plateau.first, plateau.last, fewest, most)
  }

  if gates.passed.is_empty() or gates.ahead.is_empty() { return none }

  (after, by) = gates.starts(fade.duration)
  if after > by + float_error { return none }
  Starts { after: F64(fade.start) + after - float_error, by: F64(fade.start) + by + float_error }
}

// Returns the shortest and the longest time in which a fade from the first plateau to the last
// would give exactly their levels.
pub fn exact_durations(plateaus: [Plateau]) -> (Int, Int)? {
  goal = plateaus[plateaus.size - 1]
  gates = try gates_between(plateaus, plateaus[0].level, goal.level)

  // The room can fall steeply, and be gone by the first whole millisecond after its peak.
  past_peak = gates.best_duration(goal)
  best = try [past_peak, past_peak - 1].first_where(duration => gates.room(duration) > 0.0)
  (gates.last_with_room(best, 0), gates.last_with_room(best, 2 * best))
}

// Returns whether a fade from the first plateau to the last would miss their levels by more than
// `slack` ms if it took `duration`, wherever it began.
pub fn rules_out(plateaus: [Plateau], duration: Int, slack: Int) -> Bool {
  goal = plateaus[plateaus.size - 1]
  gates = gates_between(plateaus, plateaus[0].level, goal.level) else return false

  // If the frames were stamped unevenly, even the best duration misses some.
  gates.room(duration) < 2.0 * min(gates.room(gates.best_duration(goal)), 0.0) - F64(slack)
}

// The first plateau only says how far the fade had got at most, and the last how far at least.
fn gates_between(plateaus: [Plateau], from: u16, to: u16) -> Gates? {
  (direction, height) = ((Int(to) - Int(from)).sign(), (Int(to) - Int(from)).abs())
  if plateaus.size < 3 or height == 0 { return none }

  var gates = Gates { origin: plateaus[0].last, height, passed: [], ahead: [] }
  for at, plateau in plateaus {
    steps = (Int(plateau.level) - Int(from)) * direction
    fewest = if at == 0 { 0 } else { steps }
    most = if at == plateaus.size - 1 { height } else { steps }
    gates.add(plateau.first, plateau.last, fewest, most)
  }

  if gates.passed.is_empty() or gates.ahead.is_empty() { none } else { gates }
}

fn find_gates(plateaus: [Plateau], from: u16, tolerance: Int) -> Gates {
  goal = plateaus[plateaus.size - 1]
  direction = (Int(goal.level) - Int(from)).sign()
  height = (Int(goal.level) - Int(from)).abs()

  var gates = Gates { origin: plateaus[0].last, height, passed: [], ahead: [] }
  gates.add(goal.first, goal.first, height, height)
  for plateau in plateaus[..plateaus.size - 1] {
    steps = (Int(plateau.level) - Int(from)) * direction
    gates.add(plateau.first, plateau.last, steps - tolerance, steps + tolerance)
    if plateau.is_steady() {
      gates.add(plateau.steady_from, plateau.steady_to, steps, steps)
    }
  }

  gates
}

// Says that from `first` to `last`, the fade has made from `fewest` to `most` of its steps. Levels
// are rounded, so a step shows once the fade is halfway through it.
fn Gates.add(edit self, first: Int, last: Int, fewest: Int, most: Int) {
  if fewest > 0 {
    @passed.push(Gate { time: F64(first - @origin), progress: (F64(fewest) - 0.5) / F64(@height) })
  }

  if most < @height {
    @ahead.push(Gate { time: F64(last - @origin), progress: (F64(most) + 0.5) / F64(@height) })
  }
}

fn fit_gates(lane: Lane, plateaus: [Plateau], gates: Gates, from: u16, earliest: Int) -> Fade? {
  // With no gate ahead, nothing says when the fade began.
  if gates.ahead.is_empty() { return none }

  goal = plateaus[plateaus.size - 1]
  (best, height) = (gates.best_duration(goal), (Int(goal.level) - Int(from)).abs())
  first_fit(lane, plateaus, gates, from, earliest, gates.round_durations(best))
    else first_fit(lane, plateaus, gates, from, earliest, gates.nearest_durations(best))
    else first_fit(lane, plateaus, gates, from, earliest, gates.sliver_durations(best))
    else first_fit(
      lane,
      plateaus,
      gates,
      from,
      earliest,
      gates.late_durations(best, height, earliest),
    )
}

fn first_fit(
  lane: Lane,
  plateaus: [Plateau],
  gates: Gates,
  from: u16,
  earliest: Int,
  durations: [Millis],
) -> Fade? {
  goal = plateaus[plateaus.size - 1]
  height = (Int(goal.level) - Int(from)).abs()
  for duration in durations {
    // The gates may not all be met, but the fade does have to reach its target in time.
    latest = goal.first - duration + duration / (2 * height)
    start = max(min(gates.origin + gates.best_start(duration), latest), earliest)
    fade = Fade { start, duration, from, to: goal.level }
    if fade.level(goal.first) == goal.level and lane.accepts(fade, plateaus[0].first, goal.first) {
      return fade
    }
  }

  none
}

fn Gate.start(self, duration: Int) -> F64 { @time - F64(duration) * @progress }

// Returns the gates that limit the start from below and from above.
fn Gates.tightest(self, duration: Int) -> (Gate, Gate) {
  after = @ahead.max_by(gate => gate.start(duration)) else panic("there's a gate ahead")
  by = @passed.min_by(gate => gate.start(duration)) else panic("the target is a gate")
  (after, by)
}

// The start has to be after the first of these, and no later than the second.
fn Gates.starts(self, duration: Int) -> (F64, F64) {
  (after, by) = @tightest(duration)
  (after.start(duration), by.start(duration))
}

// Returns the whole millisecond that's nearest to the middle of the starts.
fn Gates.best_start(self, duration: Int) -> Int {
  (after, by) = @starts(duration)

  // A half goes up, even if a float's error leaves it just short, since the start may be at `by`
  // but not at `after`.
  ((after + by) / 2.0 + 0.5 + float_error).floor().to_int() else panic("gates are finite")
}

// Returns how far the best start is from passing every gate, which is 0 if it does.
fn Gates.miss(self, duration: Int) -> F64 {
  ((after, by), start) = (@starts(duration), F64(@best_start(duration)))
  max(0.0, max(after - start, start - by))
}

// This is negative if no start passes every gate, as when frames were stamped a little late.
fn Gates.room(self, duration: Int) -> F64 {
  (after, by) = @starts(duration)
  by - after
}

// The room rises to one peak and then falls, so this bisects on its slope.
fn Gates.best_duration(self, goal: Plateau) -> Int {
  // The steps that show are spread over at least half of a fade.
  var low = 1, high = min(2 * (goal.first - @origin), max_time)
  while low < high {
    middle = (low + high) / 2
    (after, by) = @tightest(middle)
    if after.progress > by.progress { low = middle + 1 } else { high = middle }
  }

  low
}

// Returns the last duration that leaves room, on the way from `best` to `limit`.
fn Gates.last_with_room(self, best: Int, limit: Int) -> Int {
  var inside = best, outside = limit
  while (outside - inside).abs() > 1 {
    middle = (inside + outside) / 2
    if @room(middle) > 0.0 { inside = middle } else { outside = middle }
  }

  inside
}

// Returns the round durations that suit the frames about as well as `best`.
fn Gates.round_durations(self, best: Int) -> List<Millis> {
  durations = @nearly_as_good(round_times(best), best)
  if @height <= max(255, sharp_speed * best) { return durations }

  nearest = @nearest_durations(best).first() else return durations
  durations.filter(duration => @miss(duration) <= 2.0 * @miss(nearest) + float_error)
}

// `best` may leave no room for a start that's a whole millisecond, so this returns it with the
// durations next to it, by how nearly they do.
fn Gates.nearest_durations(self, best: Int) -> List<Millis> {
  @nearly_as_good([best, best - 1, best + 1, best - 2, best + 2], best)
    .map(duration => (@miss(duration), duration))
    .sorted_by(each => each.0)
    .map(each => each.1)
}

// A fade that moves by almost exactly a level a frame can leave less than a millisecond of room,
// over a wide range of durations. This returns those that have a whole millisecond in it.
fn Gates.sliver_durations(self, best: Int) -> List<Millis> {
  if not 0.0 < @room(best) < 1.0 { return [] }

  List
    .filled_by(2 * sliver_reach + 1, at => best - sliver_reach + at)
    .filter_map(duration => Millis.of(duration))
    .filter(duration => duration > 0 and @miss(duration) < float_error)
}

// A fade that takes over may set out from between two levels, and its line then passes the nearer
// one before `earliest`. This returns the duration that starts there and still arrives in time.
fn Gates.late_durations(self, best: Int, height: Int, earliest: Int) -> List<Millis> {
  if height < clear_height or @room(best) <= -1.0 { return [] }

  // A fade shows its target half a level before its end.
  start = @origin + @best_start(best)
  arrival = start + best - best / (2 * height) - 1
  if not start < earliest < arrival { return [] }
  [(arrival - earliest) + (arrival - earliest) / (2 * height - 1)].filter_map(
    duration => Millis.of(duration)
  )
}

fn Gates.nearly_as_good(self, choices: [Int], best: Int) -> List<Millis> {
  // Frames that are stamped unevenly can favor a duration that's a millisecond or two out.
  least_room = 2.0 * min(@room(best), 0.0) - 1.5

  var durations = List<Millis>()
  for duration in choices {
    if 1 <= duration <= max_time and not durations.has(duration) and @room(duration) >= least_room {
      durations.push(duration)
    }
  }

  durations
}
