// A chase of any pattern that was captured with true times has to come back as it was written, even
// if the console is quiet between its steps, and whether its channels are faders or pairs.

import random
import ./console {
  Frame, Quiet, Rig, between, capture, cue, expect_same_show, go, part, recovered, recoveries_of,
  rigs,
}
import /src/show { Chase, Millis, Show, Step }

// A chase as the designer wrote it, and the time between the frames that capture it. Its steps take
// `waits` and `fades` in turn, and start those lists again if they run out.
data Written {
  looks: List<List<u8>>,
  waits: List<Int>,
  fades: List<Int> = [0],
  beats: Int,
  first: Int = 1000,
  gap: Int = 25,
}

// Returns looks in which the listed channels are at full, and the others are out.
fn lit(channels: Size, looks: [List<Int>]) -> List<List<u8>> {
  looks.map(look => List.filled_by(channels, channel => u8(255 * Int(look.has(channel)))))
}

// Returns the looks of a band of lamps that runs along a bar. A running light is one lamp wide.
fn band(channels: Size, width: Size) -> List<List<u8>> {
  lit(
    channels,
    List.filled_by(channels, at => List.filled_by(width, lamp => (at + lamp) % channels)),
  )
}

fn Written.look(self, beat: Int) -> [u8] { @looks[beat.floor_mod(@looks.size)] }

fn Written.wait(self, beat: Int) -> Int { @waits[beat % @looks.size % @waits.size] }

fn Written.time_of(self, beat: Int) -> Int { @first + List.filled_by(beat, at => @wait(at)).sum() }

// Returns the step that leads from the levels `before` to the look of `beat`.
fn Written.step(self, beat: Int, before: [u8]) -> Step {
  var targets = List<(Size, u8)>()
  for channel, level in @look(beat) {
    if level != before[channel] { targets.push((channel, level)) }
  }

  fade = @fades[beat % @looks.size % @fades.size]
  Step { wait: @wait(beat), parts: [part(0, fade, fade, targets)] }
}

// The stage is on the last look beforehand.
fn Written.show(self) -> Show {
  steps = List.filled_by(@looks.size, at => @step(at, @look(at - 1)))
  beats = List.filled_by(@beats, at => Millis(@time_of(at)))
  Show { opening: @look(-1), cues: [], chases: [Chase { steps, beats }] }
}

// Captures until 2 s after the last beat, or until its step is over if that's later.
fn Written.length(self, played: Show) -> Int {
  last_beat = played.chases.flat_map(chase => chase.beats).max() else panic("a chase is played")
  last_beat + max(2001, @wait(@beats - 1) + 500)
}

fn Written.frames(self, played: Show) -> List<Frame> {
  capture(played, @length(played), Rig { gap: @gap })
}

fn Written.recover(self, played: Show) -> List<Show> {
  recoveries_of(played, @length(played), Rig { gap: @gap })
}

fn Written.expect_one_chase(self) {
  for found in @recover(@show()) {
    expect_same_show(found, @show(), @gap)
    expect found.interruptions.is_empty()
  }
}

// Returns a show in which both run at once, each on its own channels.
fn Written.beside(self, other: Written) -> Show {
  var both = @show(), chase = other.show().chases[0]
  for edit step in chase.steps {
    for edit target in step.parts[0].targets { target.channel += both.opening.size }
  }

  both.opening.extend(other.look(-1))
  both.chases.push(chase)
  both
}

fn Written.expect_two_chases(self, other: Written) {
  var shows = @recover(@beside(other))
  for edit found in shows {
    found.chases.sort_by(chase => chase.steps[0].parts[0].targets[0].channel)
    expect_same_show(found, @beside(other), @gap)
    expect found.interruptions.is_empty()
  }
}

test "a band of lamps that runs along a bar is one chase" {
  each(
    Written { looks: band(6, 2), waits: [400], fades: [200], beats: 60 },
    Written { looks: band(8, 4), waits: [250], beats: 80 },
  ).expect_one_chase()
}

// Four lamps, each of which takes the color that the next one had.
fn color_chase() -> Written {
  colors: [[u8; 3]; 4] = [[255, 0, 0], [0, 255, 0], [0, 0, 255], [255, 255, 0]]
  looks = List.filled_by(4, at => List.filled_by(12, channel => {
    colors[(at + channel / 3) % 4][channel % 3]
  }))

  Written { looks, waits: [500], beats: 40 }
}

test "a color chase keeps its greens" { color_chase().expect_one_chase() }

test "a running light keeps a channel that goes around twice on its beats" {
  looks = lit(5, [[0], [1, 4], [2], [3, 4]])
  each(
    Written { looks, waits: [500], beats: 40 },
    Written { looks, waits: [600, 300], fades: [100], beats: 40 },
  ).expect_one_chase()
}

test "a fast chase keeps all of its channels" {
  looks = lit(7, [[0, 3, 5, 6], [0, 1, 3, 4], [2, 3, 4, 5], [1, 2, 3, 5, 6], [0, 1, 2, 3, 4, 6]])
  Written { looks, waits: [102], beats: 21, first: 1324, gap: 26 }.expect_one_chase()
}

test "two running lights that fall unevenly between each other are two chases" {
  light = Written { looks: band(4, 1), waits: [500], beats: 40 }
  light.expect_two_chases(Written { ..light, first: 1150 })
}

test "two running lights that begin together and drift apart are two chases" {
  light = Written { looks: band(3, 1), waits: [500], fades: [100], beats: 12 }
  light.expect_two_chases(Written { ..light, waits: [505] })
}

// Returns the levels of one channel, which goes around once or more in a loop of `steps`.
fn any_track(edit rng: random.Rng, steps: Size, levels: [u8]) -> List<u8> {
  var size = between(edit rng, 2, steps)
  while steps % size > 0 { size += 1 }

  // A channel that changes just twice in its loop has the fewest beats to share.
  (a, b) = (levels[rng.below(levels.size)], levels[rng.below(levels.size)])
  (begin, width, is_plain) = (rng.below(size), between(edit rng, 1, size - 1), rng.chance(0.5))
  track = List.filled_by(size, at => {
    if not is_plain { return levels[rng.below(levels.size)] }
    if (begin + at) % size < width { a } else { b }
  })

  track.repeat(steps / size)
}

// Returns a band, colors that move from lamp to lamp, or channels that each go their own way.
fn any_looks(edit rng: random.Rng, levels: [u8]) -> List<List<u8>> {
  steps = between(edit rng, 2, [4, 8, 12][rng.below(3)])
  kind = rng.below(4)
  if kind == 0 { return band(steps, between(edit rng, 1, steps - 1)) }

  count = if kind == 1 { 3 } else { between(edit rng, 1, 8) }
  tracks = List.filled_by(count, _ => any_track(edit rng, steps, levels))
  lamps = if kind == 1 { steps } else { 1 }
  List.filled_by(steps, at => List.filled_by(lamps * count, channel => {
    tracks[channel % count][(at + channel / count) % steps]
  }))
}

// Returns the steps at which a channel changes.
fn Written.changes(self, channel: Size) -> List<Int> {
  List.filled_by(@looks.size, at => at).filter(at => @look(at)[channel] != @look(at - 1)[channel])
}

// Returns a channel that takes the whole loop to repeat.
fn Written.slowest(self) -> Int? {
  steps = List.filled_by(@looks.size, at => at)
  List.filled_by(@looks[0].size, channel => channel).first_where(channel => {
    steps[1..].all(shift => steps.any(at => @look(at)[channel] != @look(at + shift)[channel]))
  })
}

// Returns any chase with even steps that README.md says will come back whole. It leans to few loops
// and short times, which leave the least to go on.
fn any_chase(edit rng: random.Rng) -> Written {
  loop {
    gap = between(edit rng, 23, 33)
    wait =
      between(edit rng, 200, [220, 400, 1500][rng.below(3)]).round_up([1, 50, gap][rng.below(3)])
    fade = [0, 0, 2 * gap, between(edit rng, 2 * gap, wait), wait][rng.below(5)]

    var levels: List<u8> = [0, 255]
    if fade == 0 {
      levels.extend(List.filled_by(rng.below(4), _ => u8(20 * rng.below(13))))
    }

    looks = any_looks(edit rng, levels)
    beats = 3 * looks.size + rng.below([1, 4 * looks.size][rng.below(2)])
    drawn = Written {
      looks,
      waits: [wait],
      fades: [fade],
      beats,
      first: 1000 + rng.below(gap),
      gap,
    }

    each_step_shows =
      List.filled_by(looks.size, at => at).all(at => looks[at] != drawn.look(at - 1))
    if each_step_shows and drawn.slowest() is not none { return drawn }
  }
}

test "any chase with even steps is one chase, whatever its pattern" (seed: u32) {
  var rng = random.new(seed)
  for _ in 0..5 { any_chase(edit rng).expect_one_chase() }
}

// Returns whether shared beats lead from the slowest channel to every step.
fn Written.is_linked(self) -> Bool {
  var steps = Set.of(@changes(@slowest() else panic("a drawn chase has one")))
  for _ in @looks {
    for channel in 0..@looks[0].size {
      if @changes(channel).any(at => steps.has(at)) { steps.extend(@changes(channel)) }
    }
  }

  steps.size == @looks.size
}

test "any chase with uneven steps is one chase, if its channels share beats" (seed: u32) {
  var rng = random.new(seed)
  for _ in 0..5 {
    drawn = any_chase(edit rng)
    waits = List.filled_by(between(edit rng, 2, 4), _ => drawn.waits[0] + 200 * rng.below(3))
    if drawn.is_linked() { Written { ..drawn, waits }.expect_one_chase() }
  }
}

test "bumps on each channel in turn are one chase, though they're uneven and share no beat" {
  looks = lit(3, [[0], [], [1], [], [2], []])
  Written { looks, waits: [each(100, 200), 500], beats: 24 }.expect_one_chase()
}

// Returns both as one chase, with a step for each beat of either. They have to run for the same
// `loops` of `length` ms, and `other` can't begin first.
fn Written.merged(self, other: Written, length: Int, loops: Int) -> Written {
  (own, others) = (@show().chases[0].beats, other.show().chases[0].beats)
  times = Set.of(own + others).keys().sorted().filter(time => time <= @first + length)
  looks = times[..times.size - 1].map(time => {
    @look(own.count(beat => beat <= time) - 1) + other.look(others.count(beat => beat <= time) - 1)
  })

  waits = List.filled_by(looks.size, at => times[at + 1] - times[at])
  Written { ..self, looks, waits, beats: loops * looks.size }
}

test "any two lights in step are one chase just if their beats meet or are even" (seed: u32) {
  var rng = random.new(seed)
  (gap, unit, loops) = (between(edit rng, 23, 33), between(edit rng, 200, 300), 3 + rng.below(3))

  // The loop is 12 units long, and the second light may go around in it more than once.
  (size, wait) = [(2, 6), (3, 4), (4, 3), (6, 2)][rng.below(4)]
  (other_size, other_wait) = [(size, wait), (2, 2), (2, 3), (3, 2), (3, 4), (4, 3)][rng.below(6)]
  offset = rng.below(other_wait)
  light = Written {
    looks: band(size, 1),
    waits: [wait * unit],
    fades: [[0, between(edit rng, 2 * gap, unit)][rng.below(2)]],
    beats: loops * size,
    gap,
  }

  other = Written {
    ..light,
    looks: band(other_size, 1),
    waits: [other_wait * unit],
    beats: loops * 12 / other_wait,
    first: light.first + offset * unit,
  }

  both = light.merged(other, 12 * unit, loops)
  if both.beats < light.beats + other.beats or both.waits.min() == both.waits.max() {
    both.expect_one_chase()
  } else {
    light.expect_two_chases(other)
  }
}

test "a band is one chase beside another light, if that's uneven or goes at its own rate" {
  wide = Written { looks: band(6, 3), waits: [421], beats: 30, first: 1014, gap: 29 }
  wide.expect_two_chases(
    each(
      Written { looks: band(6, 1), waits: [421], beats: 30, first: 1150 },
      // The band's snaps take their starts from these fades, whenever they're in the same frame.
      Written { looks: band(2, 1), waits: [300], fades: [300], beats: 42, first: 1014 },
    )
  )
}

test "a light that would make very short steps in a chase is another chase" {
  chase = Written { looks: lit(2, [[0], [0, 1], [1], []]), waits: [500], beats: 20 }
  chase.expect_two_chases(
    each(
      Written { looks: band(4, 1), waits: [500], beats: 20, first: 1150 },
      Written { looks: lit(1, [[0], []]), waits: [500], beats: 20, first: 1150 },
    )
  )
}

test "two running lights that snap in the same frame on only some loops are two chases" {
  Written { looks: band(2, 1), waits: [402], beats: 20 }.expect_two_chases(Written {
    looks: band(2, 1),
    waits: [201],
    beats: 40,
    first: 1003,
  })
}

test "two running lights that are evenly spaced at first, but drift apart, are two chases" {
  light = Written { looks: band(3, 1), waits: [500], fades: [each(0, 100)], beats: 15 }
  light.expect_two_chases(Written { ..light, waits: [505], first: 1250 })
}

test "two running lights that don't have three loops together are two chases" {
  light = Written { looks: band(4, 1), waits: [500], beats: 12 }
  light.expect_two_chases(Written { ..light, first: 1750 })
}

test "a band is one chase, though some of its steps snap and others fade" {
  Written {
    looks: band(8, 2),
    waits: [237],
    fades: [200, 83, 0],
    beats: 24,
    first: 1010,
  }.expect_one_chase()
}

test "any chase is one chase, whatever cue comes after it" (seed: u32) {
  var rng = random.new(seed)
  for _ in 0..5 {
    // The hardest cues are those that are nearly a beat, in their time, their fade and some levels.
    drawn = any_chase(edit rng)
    time = drawn.time_of(drawn.beats + rng.below(drawn.looks.size)) + rng.below(5 * drawn.gap)
    targets =
      List.filled_by(drawn.looks[0].size, channel => (Size(channel), u8(255 * rng.below(2))))
    played = Show {
      ..drawn.show(),
      cues: [go(time + 4 * drawn.gap * rng.below(2), drawn.fades[0], targets)],
    }

    var shows = recoveries_of(played, time + 2000, Rig { gap: drawn.gap })
    for edit found in shows {
      expect found.chases.size == 1

      // A cue that does what the next step would have done may be taken for it, and if it's late
      // then so is the average.
      if found.chases[0].beats.size == drawn.beats + 1 {
        found.chases[0].beats.pop()
        for edit step in found.chases[0].steps { step.wait = drawn.waits[0] }
      }

      expect_same_show(Show { ..found, cues: [] }, drawn.show(), drawn.gap)
    }
  }
}

// Expects one chase, though the stage was on `opening` beforehand. Some of the first beat may be a
// cue. If that's all there is to see of it, the chase may begin with its second step.
fn Written.expect_one_chase_from(self, opening: [u8]) {
  (written, first_step) = (@show().chases[0], @step(0, opening))
  later = Chase { steps: written.steps[1..] + written.steps[..1], beats: written.beats[1..].list() }

  shows = written.steps[0].parts[0].targets.any(target => opening[target.channel] != target.level)
  chase = if shows or @beats == 3 * @looks.size { written } else { later }
  for found in @recover(Show { opening, cues: [cue(@first, first_step.parts)], chases: [later] }) {
    expect found.cues.all(
      each => (each.time - @first).abs() <= @gap and each.parts.all(due => due.delay == 0)
    )
    expect_same_show(Show { ..found, cues: [] }, Show { opening, cues: [], chases: [chase] }, @gap)
  }
}

test "a channel stays in its chase, though it seems to blink when it comes up from dark" {
  looks = lit(2, [[0], [1], [0], [1], [0], [1], [0], [0, 1]])
  Written { looks, waits: [250], beats: each(24, 50) }.expect_one_chase_from([0, 0])
}

test "three loops are a chase, though the stage already had what its first step does" {
  looks = lit(3, [[0], [0, 1], [0, 1, 2], [0, 2]])
  Written { looks, waits: [400], fades: [100], beats: 12 }.expect_one_chase_from([0, 0, 0])
}

test "any chase is one chase, whatever the stage was on beforehand" (seed: u32) {
  var rng = random.new(seed)
  for _ in 0..5 {
    (drawn, choices) = (any_chase(edit rng), 1 + rng.below(3))
    opening = drawn.looks[0].map(_ => u8([0, 255, 130][rng.below(choices)]))

    // Otherwise the frames are those of a chase that has one beat fewer.
    if opening != drawn.looks[0] { drawn.expect_one_chase_from(opening) }
  }
}

test "a chase keeps its last beats, though the cue before it is nearly on the beat" {
  chase = Written { looks: band(2, 1), waits: [270], beats: 12, first: 1550, gap: 32 }
  before = go(1145, 0, [(0, 0), (1, 255)])
  played = Show { ..chase.show(), opening: [255, 0], cues: [before] }
  for found in chase.recover(played) {
    expect found.chases.size == 1 and found.chases[0].beats.size >= 12
    expect found.cues.all(each => each.time < chase.first)
  }
}

test "another chase's beat doesn't make up the last of three loops" {
  short = Written { looks: band(4, 1), waits: [500], beats: 11, first: 2000 }
  played = short.beside(Written { looks: band(3, 1), waits: [250], beats: 40 })
  for found in short.recover(played) { expect found.chases.map(chase => chase.steps.size) == [3] }
}

test "a step that fades to the last moment reaches full or out, though the next one snaps" {
  each(
    Written {
      looks: lit(1, [[0], []]),
      waits: [200],
      fades: [0, 200],
      beats: 6,
      first: 1006,
      gap: 24,
    },
    Written { looks: band(2, 1), waits: [210], fades: [210, 0], beats: 9, first: 1030, gap: 30 },
  ).expect_one_chase()
}

test "any chase is one chase, though each step has a fade time of its own" (seed: u32) {
  var rng = random.new(seed)
  for _ in 0..5 {
    drawn = any_chase(edit rng)
    (shortest, wait) = (2 * drawn.gap, drawn.waits[0])
    fades = drawn.looks.map(_ => {
      [0, shortest, between(edit rng, shortest, wait), wait - rng.below(drawn.gap)][rng.below(4)]
    })

    if drawn.looks.flatten().all(level => level is 0 | 255) {
      Written { ..drawn, fades }.expect_one_chase()
    }
  }
}

test "a step that fades to the last moment reaches full or out, though the next takes two frames" {
  Written {
    looks: band(2, 1),
    waits: [495],
    fades: [495, 62],
    beats: 6,
    first: 1026,
    gap: 31,
  }.expect_one_chase()
}

test "a chase that snaps keeps its looks, though some of its levels are very close" {
  looks: List<List<u8>> = each(
    [[35, 0], [101, 255], [34, 255]],
    [[145, 0], [148, 255], [151, 0], [177, 0]],
    [[100], [0], [102], [0]],
    [[29, 27], [27, 29]],
  )
  Written { looks, waits: [250], beats: 16 }.expect_one_chase()
}

// Returns whether a channel moves by one level and then by one more, as it does in a slow fade.
fn Written.creeps(self) -> Bool {
  for channel in 0..@looks[0].size {
    levels = @changes(channel).map(at => Int(@look(at)[channel])).repeat(2)
    for at in 2..levels.size {
      (first, second) = (levels[at - 1] - levels[at - 2], levels[at] - levels[at - 1])
      if first == second and first.abs() == 1 { return true }
    }
  }

  false
}

test "any chase that snaps is one chase, whatever its levels" (seed: u32) {
  var rng = random.new(seed)
  for _ in 0..5 {
    // Each of the drawn levels is replaced by another, and most of those are close together.
    (drawn, lowest) = (any_chase(edit rng), rng.below(246))
    var levels = List.filled_by(10, at => u8(lowest + at))
    levels.push_unique(0)
    rng.shuffle(edit levels)

    used = Set.of(drawn.looks.flatten()).keys()
    looks =
      drawn.looks.map(look => look.map(level => levels[used.find(level) else panic("it's used")]))
    close = Written { ..drawn, looks, fades: [0] }
    if not close.creeps() { close.expect_one_chase() }
  }
}

test "a chase's fades stay fades, though its frames are far apart or its levels are close" {
  each(
    Written { looks: band(2, 1), waits: [2000], fades: [1000], beats: 8, gap: 200 },
    Written { looks: [[100], [110]], waits: [4000], fades: [3000], beats: 8 },
  ).expect_one_chase()
}

test "a band is one chase, whatever the console and though frames are lost" {
  wide = Written { looks: band(6, 2), waits: [500], fades: [each(0, 200)], beats: 30 }
  rig = each(rigs)
  expect_same_show(recovered(capture(wide.show(), 17_000, rig)), wide.show(), 2 * rig.gap)
}

test "a step reaches full or out before a snap, though its last frame is just a level short" {
  Written {
    looks: band(2, 1),
    waits: [798],
    fades: [796, 0],
    beats: 9,
    first: 1027,
    gap: 28,
  }.expect_one_chase()
}

fn Written.expect_when_quiet(self, played: Show, quiet: Quiet = Quiet {}, selectors: [Size] = []) {
  found = recovered(quiet.sends(@frames(played)), selectors)
  expect_same_show(found, played, @gap)
  expect found.interruptions.is_empty()
}

test "a quiet console sends a change three times, and otherwise a frame a second" {
  chase = color_chase()
  times = Quiet {}.sends(chase.frames(chase.show())).map(frame => frame.time)
  expect times.first_items(8) == [0, 1000, 1025, 1050, 1500, 1525, 1550, 2000]
  expect times.last_items(5) == [20_500, 20_525, 20_550, 21_550, 22_500]
}

test "a chase that snaps is one chase, though the console is quiet between its steps" {
  chase = each(color_chase(), Written {
    looks: lit(4, [[0], [1], [2], [3], [2], [1]]),
    waits: [300],
    beats: 60,
  })

  chase.expect_when_quiet(chase.show())
}

test "a running light keeps its color wheel, though the console is quiet between its steps" {
  looks: List<List<u8>> = [
    [255, 0, 0, 0, 32],
    [0, 255, 0, 0, 64],
    [0, 0, 255, 0, 32],
    [0, 0, 0, 255, 64],
  ]
  chase = Written { looks, waits: [469], beats: 40, gap: 23 }
  chase.expect_when_quiet(chase.show(), Quiet { repeats: 3, pause: 800 }, [4])
}

test "a band is one chase, though the console is quiet between its steps" {
  chase = Written { looks: band(6, 2), waits: [400], fades: [each(0, 200)], beats: 60 }
  chase.expect_when_quiet(chase.show())
}

test "uneven steps keep their times, though the console is quiet between them" {
  chase = Written { looks: band(3, 1), waits: [600, 300, 300], beats: 30 }
  chase.expect_when_quiet(chase.show())
}

test "two running lights stay two chases, though the console is quiet between their steps" {
  light = Written { looks: band(4, 1), waits: [500], beats: 40 }
  light.expect_when_quiet(light.beside(Written { ..light, first: 1150 }))
}

test "a slow fade keeps its start, though the console is quiet between its levels" {
  chase = Written { looks: band(2, 1), waits: [61_000], fades: [60_000], beats: 6 }
  chase.expect_when_quiet(chase.show())
}

test "two running lights that are nearly even stay two chases, though the console is quiet" {
  light = Written { looks: band(3, 1), waits: [912], beats: 9, first: 1016, gap: 26 }
  light.expect_when_quiet(light.beside(Written { ..light, first: 1519 }))
}

test "any running light has its times, though each level of a fade lasts for frames" (seed: u32) {
  var rng = random.new(seed)
  (gap, fade) = (between(edit rng, 23, 33), between(edit rng, 10_000, 60_000))
  Written {
    looks: band(2, 1),
    waits: [fade + rng.below(2) * rng.below(3000)],
    fades: [fade],
    beats: 6,
    first: 1000 + rng.below(gap),
    gap,
  }.expect_one_chase()
}

test "any two running lights are two chases, though they're close to even spacing" (seed: u32) {
  var rng = random.new(seed)
  for _ in 0..5 {
    (gap, size) = (between(edit rng, 23, 33), between(edit rng, 2, 4))
    light = Written {
      looks: band(size, 1),
      waits: [between(edit rng, 400, 1200)],
      fades: [[0, 0, between(edit rng, 2 * gap, 200)][rng.below(3)]],
      beats: size * between(edit rng, 3, 8),
      first: 1000 + rng.below(gap),
      gap,
    }

    // The rule joins them if they're within about a frame of it.
    off = between(edit rng, 3 * gap / 2, 5 * gap / 2) * [1, -1][rng.below(2)]
    light.expect_two_chases(Written { ..light, first: light.first + light.waits[0] / 2 + off })
  }
}

test "frames that are lost as each fade begins aren't taken for a quiet console's silences" {
  chase = Written { looks: band(3, 1), waits: [500], fades: [200], beats: 60 }
  (lost, is_quiet) = each((1, false), (3, false), (1, true))
  var frames = chase.frames(chase.show())
  if is_quiet {
    // This console is quiet too, but a gap in one fade shows that it loses frames.
    frames = Quiet {}.sends(frames).filter(frame => frame.time != 1100)
  }

  frames.retain(frame => not 0 < frame.time % 500 <= lost * chase.gap)
  expect_same_show(recovered(frames), chase.show(), chase.gap)
}
