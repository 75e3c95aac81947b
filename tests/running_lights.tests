// A running light that was captured with true times has to come back as it was written, even if
// the console is quiet between its steps, and whether its channels are faders or pairs.

import random
import ./console { Rig, between, cue, expect_same_show, go, part, recoveries_of }
import /src/show { Chase, Part, Show, Step, Target }

// A running light, and the time between the frames that capture it.
pub data Light { channels: Size, step: Int, fade: Int, gap: Int, beats: Int, first: Int = 1000 }

fn ten_loops(channels: Size, step: Int, fade: Int, gap: Int) -> Light {
  Light { channels, step, fade, gap, beats: 10 * channels }
}

// Returns any running light that README.md says will come back whole. It leans to few loops and
// short times, which leave the least to go on, and to steps that meet the frames at the same place
// on every pass.
pub fn any_light(edit rng: random.Rng) -> Light {
  (channels, gap) = (between(edit rng, 2, [3, 8][rng.below(2)]), between(edit rng, 23, 33))
  step = between(edit rng, 100, [140, 200, 400, 1000, 10_000][rng.below(5)])
    .round_up([1, 1, 50, gap][rng.below(4)])

  fades = [
    0,
    2 * gap,
    between(edit rng, 2 * gap, min(4 * gap, step)),
    between(edit rng, 2 * gap, step),
    between(edit rng, max(2 * gap, step - 4 * gap), step),
    between(edit rng, step - gap, step),
    step,
  ]
  Light {
    channels,
    step,
    fade: fades[rng.below(fades.size)],
    gap,
    beats: 3 * channels + rng.below([1, 7 * channels][rng.below(2)]),
    first: 1000 + rng.below(gap),
  }
}

pub fn Light.time_of(self, beat: Int) -> Int { @first + beat * @step }

// Returns the channel that a beat brings up, and the one that it takes out.
fn Light.channels_of(self, beat: Int) -> (Size, Size) {
  (beat % @channels, (beat + @channels - 1) % @channels)
}

// Returns the beats from `begin` up to `end`.
fn Light.chase(self, begin: Int, end: Int) -> Chase {
  steps = List.filled_by(@channels, at => {
    (up, down) = @channels_of(begin + at)
    targets: List<(Size, u8)> = [(up, 255), (down, 0)]
    Step { wait: @step, parts: [part(0, @fade, @fade, targets.sorted())] }
  })

  Chase { steps, beats: List.filled_by(end - begin, at => @time_of(begin + at)) }
}

pub fn Light.show(self) -> Show {
  opening = List.filled_by(@channels, channel => u8(if channel == @channels - 1 { 255 } else { 0 }))
  Show { opening, cues: [], chases: [@chase(0, @beats)] }
}

// Captures until a second after the last step is over, and any cue too.
fn Light.recover(self, played: Show, selectors: [Size] = []) -> List<Show> {
  ends = played.cues.map(cue => cue.time + cue.parts[0].rise) + [@time_of(@beats)]
  recoveries_of(played, (ends.max() else 0) + 1001, Rig { gap: @gap }, selectors)
}

fn Light.expect_alike(self, found: Show, played: Show) { expect_same_show(found, played, @gap) }

fn Light.expect_recovered(self, played: Show) {
  for found in @recover(played) { @expect_alike(found, played) }
}

fn Light.expect_one_chase(self) {
  for found in @recover(@show()) {
    @expect_alike(found, @show())
    expect found.interruptions.is_empty()
  }
}

// Returns the show in which the beat `odd` has other parts. It's written as it should come back:
// the beats on either side are a chase if they make three loops, and the rest are cues.
fn Light.split_show(self, odd: Int, parts: [Part]) -> Show {
  var played = Show { ..@show(), chases: [] }
  for (begin, end) in [(0, odd), (odd + 1, @beats)] {
    if begin > odd { played.cues.push(cue(@time_of(odd), parts)) }

    side = @chase(begin, end)
    if end - begin >= 3 * @channels {
      played.chases.push(side)
    } else {
      for at, beat in side.beats {
        played.cues.push(cue(beat, side.steps[at % @channels].parts))
      }
    }
  }

  played
}

test "a running light with short fades is one chase" {
  each(ten_loops(4, 250, 75, 23), ten_loops(4, 500, 75, 33)).expect_one_chase()
}

test "any running light is one chase, wherever the frames fall" (seed: u32) {
  var rng = random.new(seed)
  for _ in 0..10 { any_light(edit rng).expect_one_chase() }
}

test "a fade that shows in just one frame still takes its step's time" {
  Light { channels: 3, step: 219, fade: 66, gap: 33, beats: 9, first: 1002 }.expect_one_chase()
}

test "a slow fade that rests briefly at full keeps its time" {
  Light { channels: 6, step: 8600, fade: 8501, gap: 33, beats: 18, first: 1003 }.expect_one_chase()
}

test "a slow fade's time is only rounded as far as leaves it right to within a frame" {
  // Each moves by a level a frame, or nearly, so its frames suit times that are far from its own.
  (channels, step, fade, gap, beats, first) = each(
    (3, 18_361, 6131, 24, 9, 1021),
    (3, 6628, 6611, 26, 12, 1024),
    (2, 7224, 7158, 28, 6, 1012),
    (2, 6609, 6609, 26, 6, 1022),
    (3, 5873, 5873, 23, 9, 1000),
    (2, 7112, 7112, 28, 6, 1022),
  )
  Light { channels, step, fade, gap, beats, first }.expect_one_chase()
}

test "any running light that moves by about a level a frame has its times" (seed: u32) {
  var rng = random.new(seed)
  gap = between(edit rng, 23, 33)
  fade = 255 * gap + between(edit rng, -gap, gap)
  step = (fade + rng.below(2) * rng.below(4 * gap)).round_up([1, gap][rng.below(2)])
  Light { channels: 2, step, fade, gap, beats: 6, first: 1000 + rng.below(gap) }.expect_one_chase()
}

test "a running light that crossfades is one chase, from full to out" {
  each(ten_loops(2, 250, 250, 23), ten_loops(3, 125, 125, 23), ten_loops(4, 469, 469, 33))
    .expect_one_chase()
}

test "a crossfade goes to full though no frame shows it there" {
  each(ten_loops(2, 100, 100, 33), ten_loops(3, 134, 116, 33)).expect_one_chase()
}

test "a crossfade is one chase though its frames suit other times too" {
  (channels, step, fade, gap, beats, first) = each(
    // Only two frames are sure to be in each fade.
    (2, 103, 102, 33, 8, 1027),
    // Each frame is nearly a whole number of levels on from the last, which hides small errors.
    (3, 291, 291, 32, 30, 1010),
    (3, 928, 909, 32, 9, 1018),
    (2, 946, 946, 26, 6, 1001),
    (2, 1056, 1056, 33, 22, 1011),
    // The fall begins before the only frame at full.
    (3, 5466, 5466, 24, 9, 1010),
  )
  Light { channels, step, fade, gap, beats, first }.expect_one_chase()
}

test "a running light keeps its color wheel, and a cue that runs under it stays a cue" {
  (light, cue_time) = each(
    (ten_loops(4, 250, 75, 23), 3100),
    // Every fade shows in one frame, and every snap of the wheel is on the frame before that.
    (Light { channels: 3, step: 165, fade: 66, gap: 33, beats: 18, first: 1023 }, 1173),
    // Each pass of the second step suits 99 or 100 ms too, but no start that the wheel allows.
    (Light { channels: 4, step: 233, fade: 98, gap: 24, beats: 12 }, 500),
    // The cue begins in the same frame as a beat.
    (Light { channels: 3, step: 150, fade: 0, gap: 28, beats: 9, first: 1008 }, 1739),
  )

  (wheel, dimmer) = (light.channels, light.channels + 1)
  var played = light.show()
  played.opening.extend([u8(64 * (light.channels - 1)), 0])
  played.cues.push(go(cue_time, 4000, [(dimmer, 200)]))
  for at, edit step in played.chases[0].steps {
    if light.fade > 0 { step.parts.push(part(0, 0, 0, [])) }
    step.parts[step.parts.size - 1].targets.push(Target { channel: wheel, level: u8(64 * at) })
  }

  for found in light.recover(played, [wheel]) {
    light.expect_alike(found, played)
    expect found.interruptions.is_empty()
  }
}

test "a running light that stops short of three loops is cues" {
  light = Light { ..ten_loops(4, 250, 75, 23), beats: 11 }
  for found in light.recover(light.show()) {
    expect found.cues.size == 11 and found.chases.is_empty()
  }
}

test "a beat that goes to another level splits the chase, and is a cue" {
  light = ten_loops(4, 250, 75, 23)
  played = light.split_show(20, [part(0, 75, 75, [(0, 200), (3, 0)])])
  expect played.chases.map(chase => (chase.beats[0], chase.beats.size)) == [(1000, 20), (6250, 19)]
  light.expect_recovered(played)
}

test "an odd beat doesn't make a few loops pass for one long one" {
  light = Light { channels: 3, step: 146, fade: 0, gap: 23, beats: 30, first: 1006 }
  played = light.split_show(5, [part(0, 93, 93, [(1, 0), (2, 255)])])
  light.expect_recovered(played)
}

test "any one beat that differs from its step splits the chase just there" (seed: u32) {
  var rng = random.new(seed)
  for _ in 0..5 {
    // A target short of full or out is only an estimate unless the channel is seen to rest there.
    // That takes two frames more than it takes to move by a level.
    drawn = any_light(edit rng)
    rest = 3 * drawn.gap + drawn.fade / 128
    light = Light { ..drawn, step: drawn.step + rest, beats: 10 * drawn.channels }

    odd = rng.below(light.beats)
    (up, down) = light.channels_of(odd)
    var (high, low, fade) = (u8(255), u8(0), light.fade)
    match rng.below(3) {
      0 => high = u8(between(edit rng, 128, 250))
      1 => low = u8(between(edit rng, 5, 127))
      else => fade = if fade == 0 { 100 } else { 0 }
    }

    targets: List<(Size, u8)> = [(up, high), (down, low)]
    played = light.split_show(odd, [part(0, fade, fade, targets.sorted())])
    light.expect_recovered(played)
  }
}

test "an odd beat's fades stay together, though one of them suits a rounder time" {
  light = Light { channels: 8, step: 296, fade: 103, gap: 32, beats: 80, first: 1024 }
  played = light.split_show(56, [part(0, 103, 103, [(0, 247), (7, 0)])])
  light.expect_recovered(played)
}

test "an odd first beat's fades stay together, though one of them is like its step" {
  light = Light { channels: 2, step: 225, fade: 152, gap: 23, beats: 20, first: 1008 }
  played = light.split_show(0, [part(0, 152, 152, [(0, 255), (1, 97)])])
  light.expect_recovered(played)
}

test "an odd beat's fades stay together, though each suits a round time from another start" {
  light = Light { channels: 2, step: 189, fade: 99, gap: 28, beats: 20, first: 1000 }
  played = light.split_show(19, [part(0, 99, 99, [(0, 25), (1, 255)])])
  light.expect_recovered(played)
}

// Returns a show in which two running lights run at once, each on its own channels.
fn Light.beside(self, other: Light) -> Show {
  var chase = other.chase(0, other.beats)
  for edit step in chase.steps {
    for edit target in step.parts[0].targets { target.channel += @channels }
  }

  opening = @show().opening + other.show().opening
  Show { opening, cues: [], chases: [@chase(0, @beats), chase] }
}

fn Light.expect_two_chases(self, other: Light) {
  played = @beside(other)
  length = max(@time_of(@beats), other.time_of(other.beats)) + 1000
  var shows = recoveries_of(played, length, Rig { gap: @gap })
  for edit found in shows {
    found.chases.sort_by(chase => chase.steps[0].parts[0].targets[0].channel)
    @expect_alike(found, played)
  }
}

test "two running lights that run at once are two chases, though their loops nearly keep in step" {
  (light, other) = each(
    (
      Light { channels: 3, step: 500, fade: 100, gap: 25, beats: 12 },
      Light { channels: 3, step: 505, fade: 100, gap: 25, beats: 12 },
    ),
    (
      Light { channels: 4, step: 450, fade: 150, gap: 25, beats: 22 },
      Light { channels: 3, step: 200, fade: 100, gap: 25, beats: 40, first: 2734 },
    ),
  )
  light.expect_two_chases(other)
}

// Returns a running light with a step time that a designer might choose, and four loops or more.
pub fn any_plain_light(edit rng: random.Rng, gap: Int) -> Light {
  (channels, step) = (between(edit rng, 2, 5), 50 * between(edit rng, 2, 12))
  fade = [0, between(edit rng, 2 * gap, step), step][rng.below(3)]
  beats = between(edit rng, 4 * channels, 8 * channels)
  Light { channels, step, fade, gap, beats, first: 1000 + rng.below(gap) }
}

pub fn Light.loop_time(self) -> Int { @channels * @step }

// Returns whether one's loop fits into the other's, and their beats meet or are evenly spaced, as
// far as the frames can tell.
fn Light.may_be_one_with(self, other: Light) -> Bool {
  (long, short) = (max(@loop_time(), other.loop_time()), min(@loop_time(), other.loop_time()))
  if long % short > 0 { return false }

  times = [self, other]
    .flat_map(light => List.filled_by(light.beats, beat => light.time_of(beat)))
    .filter(time => other.first <= time <= other.first + long)
    .sorted()
  waits = List.filled_by(times.size - 1, at => times[at + 1] - times[at]).sorted()
  waits[0] < @gap or waits[waits.size - 1] - waits[0] < 3 * @gap
}

// Returns whether the two are within README.md's limit for lights that run at once.
fn Light.can_be_told_from(self, other: Light) -> Bool {
  if @may_be_one_with(other) { return false }
  if (@loop_time() - other.loop_time()).abs() > 5 * @gap { return true }

  for beat in 0..@beats {
    for other_beat in 0..other.beats {
      if (@time_of(beat) - other.time_of(other_beat)).abs() <= 2 * @gap { return false }
    }
  }

  true
}

test "any two running lights that run at once are two chases" (seed: u32) {
  var rng = random.new(seed)
  light = any_plain_light(edit rng, between(edit rng, 23, 33))
  for _ in 0..5 {
    // They begin and end at about the same time, as two in one scene do.
    drawn = [light, any_plain_light(edit rng, light.gap)][rng.below(2)]
    first = light.first + rng.below(2) * rng.below(light.loop_time())
    beats = max((light.time_of(light.beats) - first) / drawn.step, 4 * drawn.channels)
    other = Light { ..drawn, first, beats }
    if light.can_be_told_from(other) { light.expect_two_chases(other) }
  }
}

// Expects the light to be one chase, though a cue at `time` then sends its channels to `levels`. If
// that cuts its last fades, their beats may be cues.
fn Light.expect_chase_before(self, time: Int, duration: Int, levels: [u8]) {
  targets = List.filled_by(@channels, channel => (Size(channel), levels[channel]))
  var shows = @recover(Show { ..@show(), cues: [go(time, duration, targets)] })
  for edit found in shows {
    expect found.chases.size == 1

    // A cue that does just what the next step would have done may be taken for it.
    (up, down) = @channels_of(@beats)
    if (levels[up], levels[down]) == (255, 0) and found.chases[0].beats.size == @beats + 1 {
      found.chases[0].beats.pop()
    }

    count = min(found.chases[0].beats.size, @beats)
    expect count >= if time > @time_of(@beats) + 4 * @gap { @beats } else { @beats - 2 }
    @expect_alike(Show { ..found, cues: [] }, Light { ..self, beats: count }.show())
  }
}

test "a running light is one chase, though the next cue is nearly one more beat for a channel" {
  Light { channels: 3, step: 600, fade: 600, gap: 30, beats: 20, first: 3010 }.expect_chase_before(
    15_731,
    500,
    [255, 19, 58],
  )
}

test "a running light keeps its number of steps, though the next cue is nearly on the beat" {
  Light { channels: 3, step: 815, fade: 510, gap: 33, beats: 31, first: 3033 }.expect_chase_before(
    29_249,
    500,
    [29, 113, 255],
  )
}

test "a running light keeps its levels, though a blackout comes just as a channel reaches full" {
  Light { channels: 2, step: 700, fade: 700, gap: 25, beats: 25, first: 3023 }.expect_chase_before(
    19_932,
    500,
    [0, 0],
  )
  Light { channels: 4, step: 499, fade: 499, gap: 30, beats: 38, first: 3005 }.expect_chase_before(
    21_479,
    1000,
    [0, 0, 0, 0],
  )
}

test "any running light is one chase, whatever cue ends it and whenever that comes" (seed: u32) {
  var rng = random.new(seed)
  for _ in 0..10 {
    light = any_plain_light(edit rng, between(edit rng, 23, 33))

    // The hardest cues are those that are nearly a beat, in their time, their fade and some levels.
    beat = light.time_of(light.beats - 1 + rng.below(light.channels))
    time = beat + 1 + rng.below([5 * light.gap, light.step][rng.below(2)])
    levels = List.filled_by(light.channels, _ => u8([0, 255, rng.below(256)][rng.below(3)]))
    light.expect_chase_before(time, [0, light.fade, 1000][rng.below(3)], levels)
  }
}

test "a light that snaps keeps its step time, though some of its beats meet another's" {
  Light { channels: 3, step: 150, fade: 150, gap: 24, beats: 22, first: 1004 }.expect_two_chases(
    Light { channels: 3, step: 400, fade: 0, gap: 24, beats: 12, first: 1371 }
  )
}

// Expects a chase for each speed, if the light goes on with a step of `step`, and fades that are in
// proportion. The beats within a loop of the change may be in either chase, or be cues.
fn Light.expect_two_speeds(self, step: Int) {
  fade = if @fade == 0 { 0 } else { max(@fade * step / @step, 2 * @gap) }
  later = Light { ..self, step, fade, first: @time_of(@beats) }
  chases = [@chase(0, @beats), later.chase(0, @beats)]
  for found in later.recover(Show { ..@show(), chases }).map(show => show.chases) {
    expect found.size == 2
    for at, light in [self, later] {
      expect found[at].steps.size == @channels
      expect (found[at].beats.size - @beats).abs() <= @channels + 1
      for each in found[at].steps {
        expect (each.wait - light.step).abs() <= @gap
        expect each.parts.map(due => due.targets.map(target => target.level).sorted()) == [[0, 255]]
        expect (each.parts[0].rise - light.fade).abs() <= 2 * @gap
      }
    }
  }
}

test "a running light that's sped up a little is a chase at each speed" {
  Light { channels: 2, step: 250, fade: each(0, 250), gap: 33, beats: 24 }.expect_two_speeds(200)
}

test "any running light whose speed is changed is a chase at each speed" (seed: u32) {
  var rng = random.new(seed)
  for _ in 0..5 {
    drawn = any_plain_light(edit rng, between(edit rng, 23, 33))
    light = Light { ..drawn, beats: drawn.channels * between(edit rng, 8, 12) }

    // README.md leaves out a change of about four frames a loop, which only some channels may show.
    change = [
      between(edit rng, 2 * light.gap, 5 * light.gap / 2),
      between(edit rng, 6 * light.gap, 1000),
    ][rng.below(2)]
    step = light.step + change.ceil_div(light.channels) * [1, -1][rng.below(2)]
    if step >= 100 and 40 * (step - light.step).abs() > light.step { light.expect_two_speeds(step) }
  }
}
