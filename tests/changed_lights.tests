// A running light whose order or fade time is changed has to come back as a chase for each side.

import random
import ./console { Rig, between, capture, expect_same_show, part, recoveries, recoveries_of }
import ./live_shows { together }
import ./running_lights { Light }
import /src/show { Chase, Millis, Show, Step }

// A stretch in which a running light takes its channels to full in this order.
data Side { order: List<Size>, fade: Int, beats: Int }

// A running light that keeps its beat through each of `sides`, and the time between its frames.
data Changing { sides: List<Side>, step: Int, first: Int = 1000, gap: Int = 25 }

fn Changing.channels(self) -> Size { @sides[0].order.size }

fn Changing.handover(self, side: Side, up: Size, down: Size) -> Step {
  targets: List<(Size, u8)> = [(up, 255), (down, 0)]
  Step { wait: @step, parts: [part(0, side.fade, side.fade, targets.sorted())] }
}

// Returns a chase for each side, as it was written.
fn Changing.chases(self) -> List<Chase> {
  var chases = List<Chase>(), time = @first
  for side in @sides {
    steps = List.filled_by(@channels(), at => {
      @handover(side, side.order[at], side.order[(at + @channels() - 1) % @channels()])
    })

    chases.push(Chase { steps, beats: List.filled_by(side.beats, at => Millis(time + at * @step)) })
    time += side.beats * @step
  }

  chases
}

// A side's first beat takes out whichever channel was up, so this has a step for every beat.
fn Changing.show(self) -> Show {
  var steps = List<Step>(), lit = Size(@channels() - 1)
  opening = List.filled_by(@channels(), channel => u8(if channel == lit { 255 } else { 0 }))
  for side in @sides {
    for beat in 0..side.beats {
      up = side.order[beat % @channels()]
      steps.push(@handover(side, up, lit))
      lit = up
    }
  }

  Show {
    opening,
    cues: [],
    chases: [Chase { steps, beats: @chases().flat_map(each => each.beats) }],
  }
}

// Expects the chases that were written, but for a loop at each change, which may be in the other
// chase or be cues.
fn Changing.expect_sides(self, found: Show) {
  written = @chases()
  expect found.chases.size == written.size and found.interruptions.is_empty()

  for at, chase in found.chases {
    wanted = written[at]
    expect chase.steps.size == @channels()

    late = (chase.beats[0] - wanted.beats[0] + @step / 2).floor_div(@step)
    early = wanted.beats.size - late - chase.beats.size
    expect late.abs() <= if at > 0 { @channels() } else { 0 }
    expect early.abs() <= if at < written.size - 1 { @channels() } else { 0 }

    for number, beat in chase.beats {
      expect (beat - wanted.beats[0] - (late + number) * @step).abs() <= @gap
    }

    for number, step in chase.steps {
      [due] = wanted.steps[(late + number).floor_mod(@channels())].parts else panic("it has one")
      expect step.parts.map(each => each.targets) == [due.targets]
      expect (step.wait - @step).abs() <= @gap
      for time in [step.parts[0].rise, step.parts[0].fall] {
        expect (time - due.rise).abs() <= @gap
      }
    }
  }

  reach = @channels() * @step + @gap
  near =
    written[1..].map(side => found.cues.count(cue => (cue.time - side.beats[0]).abs() <= reach))
  expect near.sum() == found.cues.size and near.all(count => count <= @channels())
}

fn Changing.expect_recovered(self, last: Int) {
  for found in recoveries(capture(@show(), last + 1, Rig { gap: @gap })) { @expect_sides(found) }
}

test "a running light that's reversed or reordered is a chase for each order" {
  before = Side { order: [0, 1, 2, 3], fade: 0, beats: 32 }
  after = Side { ..before, order: each([2, 1, 0, 3], [0, 2, 1, 3]) }
  Changing { sides: [before, after], step: 500 }.expect_recovered(34_000)
}

test "a running light whose fade time is changed by 100 ms is a chase for each time" {
  before = Side { order: [0, 1, 2, 3], fade: 200, beats: 40 }
  Changing { sides: [before, Side { ..before, fade: 300 }], step: 500 }.expect_recovered(43_000)
}

test "a running light that snaps and then fades is a chase for each" {
  before = Side { order: [0, 1, 2, 3], fade: 0, beats: 41 }
  after = Side { ..before, fade: 100, beats: 46 }
  Changing { sides: [before, after], step: 300, first: 1255 }.expect_recovered(30_000)
}

// Returns another order for a light that would have gone on with `order`. It doesn't begin with the
// channel that's already up, and isn't the same one from another place.
fn any_other_order(edit rng: random.Rng, order: [Size]) -> List<Size> {
  lit = order[order.size - 1]
  loop {
    var other = order.list()
    match rng.below(3) {
      0 => other[..order.size - 1].reverse()
      1 => other.swap(rng.below(order.size), rng.below(order.size))
      else => rng.shuffle(edit other)
    }

    place = order.find(other[0]) else panic("they have the same channels")
    if other[0] != lit and other != order[place..] + order[..place] { return other }
  }
}

// Returns any running light that's changed up to three times, within README.md's limits. It leans
// to short steps and small changes, which one channel by itself can hardly show.
fn any_changing(edit rng: random.Rng) -> Changing {
  (channels, gap) = (between(edit rng, 2, [4, 8][rng.below(2)]), between(edit rng, 23, 33))
  step = between(edit rng, 100, [160, 400, 1500][rng.below(3)]).round_up([1, 50, gap][rng.below(3)])
  fades = [0, 2 * gap, between(edit rng, 2 * gap, step), step]

  var order = List.filled_by(channels, at => Size(at)), fade = fades[rng.below(fades.size)]
  var sides = List<Side>()
  for _ in 0..between(edit rng, 2, 4) {
    beats = 8 * channels + rng.below(2) * rng.below(3 * channels)
    sides.push(Side { order, fade, beats })
    order = order[beats % channels..] + order[..beats % channels]

    change = between(edit rng, 100, [100, 160, 600][rng.below(3)])
    times = [0, fade - change, fade + change].filter(time => {
      (time - fade).abs() >= 100 and (time == 0 or 2 * gap <= time <= step)
    })

    is_retimed = not times.is_empty() and (channels == 2 or rng.chance(0.5))
    if is_retimed { fade = times[rng.below(times.size)] }
    if channels > 2 and (not is_retimed or rng.chance(0.3)) {
      order = any_other_order(edit rng, order)
    } else if not is_retimed {
      break
    }
  }

  Changing { sides, step, first: 1000 + rng.below(gap), gap }
}

test "any running light has the looks and times that were written, however it's changed" (
  seed: u32,
) {
  var rng = random.new(seed)
  light = any_changing(edit rng)
  length = 3000 + light.step * light.sides.sum(side => side.beats)
  for found in recoveries_of(light.show(), length, Rig { gap: light.gap }) {
    light.expect_sides(found)
  }
}

test "a running light stays whole, though another on its beats is reversed" {
  before = Side { order: [0, 1, 2, 3], fade: 0, beats: 32 }
  light = Changing { sides: [before, Side { ..before, order: [2, 1, 0, 3] }], step: 500 }
  other = Light { channels: each(2, 3, 8), step: 500, fade: 0, gap: 25, beats: 64 }
  played = together([light.show(), other.show()])

  var shows = recoveries(capture(played, 34_001, Rig { gap: 25 }))
  for edit found in shows {
    at = found.chases.find_where(chase => chase.beats.size == 64) else panic("the other is split")
    expect found.chases.remove(at) == played.chases[1]
    light.expect_sides(found)
  }
}

test "a chase that's written to go forward and back for many loops is one chase" {
  forward = Side { order: [0, 1, 2, 3], fade: each(0, 100), beats: each(16, 24, 32) }
  sides = [forward, Side { ..forward, order: [2, 1, 0, 3] }].repeat(3)
  var played = Changing { sides, step: 200 }.show()
  played.chases[0].steps.truncate(2 * forward.beats)
  for found in recoveries(capture(played, 41_000, Rig { gap: 25 })) {
    expect_same_show(found, played, 25)
  }
}

test "a running light that's held up once for a few frames is still one chase" {
  var played = Light { channels: 4, step: 200, fade: 0, gap: 25, beats: 80 }.show()
  for edit beat in played.chases[0].beats[40..] { beat += 75 }
  for found in recoveries(capture(played, 19_000, Rig { gap: 25 })) {
    expect_same_show(found, played, 25)
  }
}

test "a running light is a chase for each order, though some channels move alike at each change" {
  orders: List<List<Size>> = [[0, 1, 2, 3], [2, 0, 3, 1], [2, 3, 0, 1]]
  sides = orders.map(order => Side { order, fade: 130, beats: 32 })
  Changing { sides, step: 150, first: 1040 }.expect_recovered(17_000)
}
