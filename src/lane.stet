// One channel's recording, and the fades that replay it.
//
// A pair has one lane, whose levels are its 16-bit values. What the frames can show, such as when a
// fade began, goes by those. What the designer would notice, such as the tolerance, is counted in
// whole levels, and multiplied by `level_size`.

import ./fade { Fade }
import ./recording { ChannelKind }
import ./settings { Settings }
import ./show { Millis }

// A fader's leg that goes only one way has no more plateaus than this.
pub const level_count = 256

// The smallest move of a pair that has to keep its time, in values. For a fader it's as many
// levels.
pub const least_trim = 20

// A run of frames with one level, by the times of the first and the last, which a quiet console may
// not have sent. From `steady_from` to `steady_to` the level is steady, so it has to be replayed
// exactly. That range is often empty.
pub data Plateau {
  level: u16,
  first: Int,
  last: Int,
  has_inner_frames: Bool,
  // The height of the smallest straight move between a pair's rests that includes it, if any does.
  move_height: u16 = 65_535,
  steady_from: Int,
  steady_to: Int,
}

pub fn Plateau.is_steady(self) -> Bool { @steady_from <= @steady_to }

pub data Lane {
  kind: ChannelKind,
  // In whole levels.
  tolerance: u8,
  level_size: Int = 1,
  // These cover the whole recording, so there's at least one.
  plateaus: List<Plateau>,
  // Each starts later than the one before, and from the level that it finds.
  fades: List<Fade>,
}

// Returns a lane that has no fades yet. At the times `unsent`, which are in order, a quiet console
// still had the levels of the frame before.
pub fn Lane.new(
  kind: ChannelKind,
  times: [Millis],
  levels: [u16],
  settings: Settings,
  unsent: [Millis] = [],
  level_size: Int = 1,
) -> Lane {
  require levels.size == times.size, not times.is_empty()

  var plateaus = List<Plateau>(), begin = 0
  while begin < levels.size {
    var end = begin + 1
    while end < levels.size and levels[end] == levels[begin] { end += 1 }

    (first, sent) = (Int(times[begin]), Int(times[end - 1]))
    last = if end < times.size {
      max(sent, last_before(unsent, times[end]) else sent)
    } else {
      sent
    }

    since = if begin > 0 { times[begin - 1] + settings.settle + 1 } else { first }
    until = if end < times.size { times[end] - settings.settle - 1 } else { last }

    // A silence has no frames to go by, but the level held at every moment of it. A pair's position
    // may be within the tolerance of the next, so that counts if another channel broke the silence.
    has_silence = last > sent or (level_size > 1 and (last_before(unsent, last) else first) > first)
    (steady_from, steady_to) = if has_silence {
      (max(since, first), min(until, last))
    } else {
      frames_within(times[begin..end], since, until)
    }

    has_inner_frames = end - begin > 2 or last > sent
    plateaus.push(Plateau {
      level: levels[begin],
      first,
      last,
      has_inner_frames,
      steady_from,
      steady_to,
    })

    begin = end
  }

  tolerance = if kind == :selector { 0 } else { settings.tolerance }
  Lane { kind, tolerance, level_size, plateaus, fades: [] }
}

fn last_before(times: [Millis], limit: Int) -> Int? {
  try times.get(times.partition_point(time => time < limit) - 1)
}

// Returns the first and the last of `times` from `since` to `until`, or else an empty range.
fn frames_within(times: [Millis], since: Int, until: Int) -> (Int, Int) {
  if since > until { return (since, until) }

  first = times.get(times.partition_point(time => time < since)) else return (since, since - 1)
  last = times.get(times.partition_point(time => time <= until) - 1) else return (until + 1, until)
  (first, last)
}

pub fn Lane.opening(self) -> u16 { @plateaus[0].level }

pub fn Lane.is_pair(self) -> Bool { @level_size > 1 }

pub fn Lane.full(self) -> u16 { u16(256 * @level_size - 1) }

// Returns full or out, whichever `fade` is heading for.
pub fn Lane.limit(self, fade: Fade) -> u16 {
  if fade.is_rising() { @full() } else { 0 }
}

// Returns the tolerance in the lane's own values.
pub fn Lane.leeway(self) -> Int { @tolerance * @level_size }

// Returns how far `fade` may be from a plateau that isn't steady. A trim is held to the same share
// of its height as the smallest move of a fader that has to keep its time.
pub fn Lane.leeway_at(self, plateau: Plateau, fade: Fade) -> Int {
  if not @is_pair() { return @tolerance }
  @tolerance * (max(fade.height(), plateau.move_height) / least_trim).clamp(1, @level_size)
}

// Returns a snap for each change of level.
pub fn Lane.snaps(self) -> List<Fade> { List.filled_by(@plateaus.size - 1, at => @snap_to(at + 1)) }

// Returns the snap to the plateau `at`, from the one before.
pub fn Lane.snap_to(self, at: Size) -> Fade {
  next = @plateaus[at]
  Fade { start: next.first, duration: 0, from: @plateaus[at - 1].level, to: next.level }
}

// Returns whether `fade` is close enough to the recording from `since` to `until`, inclusive.
pub fn Lane.accepts(self, fade: Fade, since: Int, until: Int) -> Bool {
  for plateau in @plateaus[@plateaus.partition_point(each => each.last < since)..] {
    if plateau.first > until { break }

    // A sharp peak can fall between two frames that have the same level, and no frame objects to
    // it.
    first = if plateau.has_inner_frames or since <= plateau.first {
      max(plateau.first, since)
    } else {
      plateau.last
    }

    last = if plateau.has_inner_frames or until >= plateau.last {
      min(plateau.last, until)
    } else {
      plateau.first
    }

    (steady_from, steady_to) = (max(plateau.steady_from, since), min(plateau.steady_to, until))
    if not stays_near(fade, first, last, plateau.level, @leeway_at(plateau, fade)) { return false }
    if not stays_near(fade, steady_from, steady_to, plateau.level, 0) { return false }
  }

  true
}

// A fade only goes one way, so it's enough to look at the two ends.
fn stays_near(fade: Fade, first: Int, last: Int, level: u16, tolerance: Int) -> Bool {
  first > last or [first, last].all(time => (Int(fade.level(time)) - Int(level)).abs() <= tolerance)
}

// A start, a duration and a target for a fade, which takes its first level from the fade before.
pub data Plan { start: Int, duration: Int, to: u16 }

// Replaces the fades from `at` on, one for each plan, if the lane then still replays its recording.
// Otherwise it returns false and changes nothing. Each step that tidies the fades goes through
// here, so it's free to guess.
pub fn Lane.try_plans(edit self, at: Size, plans: [Plan]) -> Bool {
  require not plans.is_empty(), at + plans.size <= @fades.size

  replacements = @replan(at, plans) else return false
  @fades[at..at + replacements.size].copy_from(replacements)
  true
}

// Returns whether `try_plans` would take these plans.
pub fn Lane.allows(self, at: Size, plans: [Plan]) -> Bool { @replan(at, plans) is not none }

fn Lane.replan(self, at: Size, plans: [Plan]) -> List<Fade>? {
  (first_time, last_time) = (@plateaus[0].first, @plateaus[@plateaus.size - 1].last)
  still = Fade { start: first_time - 1, duration: 0, from: @opening(), to: @opening() }

  var running = @fades.get(at - 1) else still, since = @fades[at].start, replacements = List<Fade>()
  for index in at..@fades.size {
    present = @fades[index]
    plan = plans.get(index - at)
      else Plan { start: present.start, duration: present.duration, to: present.to }
    if not running.start < plan.start <= last_time { return none }
    if @kind == :selector and plan.duration != 0 { return none }
    if not @accepts(running, since, plan.start - 1) { return none }

    // A later fade only has to change if it now finds the channel at another level.
    from = running.level(plan.start)
    if index >= at + plans.size and from == present.from { return replacements }

    duration = try Millis.of(plan.duration)
    running = Fade { ..present, start: plan.start, duration, from, to: plan.to }
    since = plan.start
    replacements.push(running)
  }

  if @accepts(running, since, last_time) { replacements } else { none }
}

// Replaces a fade of two levels with a snap at each of its steps, if the level between them was
// steady and the lane then still replays its recording.
pub fn Lane.try_as_two_snaps(edit self, at: Size) {
  fade = @fades[at]
  next = @plateaus.partition_point(plateau => plateau.first <= fade.start + fade.duration / 2) - 1
  steps = @plateaus.slice(next, next + 2) else return
  if not steps[0].is_steady() { return }

  plans = steps.map(step => Plan { start: step.first, duration: 0, to: step.level })
  @fades.insert(at, fade)
  if not @try_plans(at, plans) { @fades.remove(at) }
}

// Returns the plateaus of a fader's fade between full and out, if the frames show both ends.
pub fn Lane.full_sweep(self, fade: Fade) -> [Plateau]? {
  middle = @plateaus.partition_point(plateau => plateau.first <= fade.start + fade.duration / 2)
  nearby = @plateaus[max(middle - level_count, 0)..].first_items(2 * level_count)
  before = min(middle, level_count)
  begin = try nearby[..before].find_last_where(plateau => plateau.level == 255 - @limit(fade))
  end = try nearby[begin..].find_where(plateau => plateau.level == @limit(fade))
  nearby[begin..=begin + end]
}

// Returns the plateaus from a fade's start to its end, if the frames show it at both of its levels.
pub fn Lane.plateaus_of(self, fade: Fade) -> [Plateau]? {
  begin = @plateaus.partition_point(plateau => plateau.first <= fade.start) - 1
  end = @plateaus.partition_point(plateau => plateau.last < fade.end())
  crossed = try @plateaus.slice(begin, end + 1)
  if crossed.first()?.level == fade.from and crossed.last()?.level == fade.to {
    crossed
  } else {
    none
  }
}

// Returns how far a fade's target may be changed, going by the plateau that it ends on.
pub fn Lane.target_leeway(self, fade: Fade) -> Int {
  at = @plateaus.partition_point(plateau => plateau.last < fade.end())
  plateau = @plateaus.get(at) else return @leeway()
  if plateau.level == fade.to and plateau.is_steady() { 0 } else { @leeway_at(plateau, fade) }
}

// Returns the time of the first frame at or after `time` that shows a new level.
pub fn Lane.next_change(self, time: Int) -> Int? {
  @plateaus.get(@plateaus.partition_point(plateau => plateau.first < time))?.first
}

// Returns the times of that frame, and of the one before it.
pub fn Lane.frames_around_change(self, time: Int) -> (Int, Int)? {
  at = @plateaus.partition_point(plateau => plateau.first < time)
  (try @plateaus.get(at - 1)?.last, try @plateaus.get(at)?.first)
}

// Returns the number of the fade that starts at exactly `time`.
pub fn Lane.fade_starting(self, time: Int) -> Size? {
  at = @fades.partition_point(fade => fade.start < time)
  if @fades.get(at)?.start == time { at } else { none }
}

// Returns the number of the fade that starts with `other`, on its playback.
pub fn Lane.fade_played_with(self, other: Fade) -> Size? {
  at = try @fade_starting(other.start)
  if @fades[at].playback == other.playback { at } else { none }
}

// Returns whether the channel is still, and at `level`, so that sending it there would do nothing.
pub fn Lane.rests_at(self, level: u16, time: Int) -> Bool {
  begun = @fades.partition_point(fade => fade.start <= time)
  latest = @fades.get(begun - 1) else return level == @opening()
  latest.to == level and latest.start < time and latest.end() <= time
}
