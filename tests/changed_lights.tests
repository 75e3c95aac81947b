// A running light whose order or fade time is changed has to come back as a chase for each side.

import ./console { Rig, capture, part, recoveries }
import /src/show { Chase, Millis, Show, Step }

// A stretch in which a running light takes its channels to full in this order.
data Side { order: List<Size>, fade: Int, beats: Int }

// A running light that keeps its beat through each of `sides`, and the time between its frames.
data Changing { sides: List<Side>, step: Int, first: Int = 1000, gap: Int = 25 }

fn Changing.channels(self) -> Size { @sides[0].order.size }

fn Changing.handover(self, side: Side, up: Size, down: Size) -> Step {
  targets: List<(Size, u8)> = [(up, 255), (down, 0)]
  Step { wait: @step, parts: [part(0, side.fade, side.fade, targets.sorted())] }
}

// Returns a chase for each side, as it was written.
fn Changing.chases(self) -> List<Chase> {
  var chases = List<Chase>(), time = @first
  for side in @sides {
    steps = List.filled_by(@channels(), at => {
      @handover(side, side.order[at], side.order[(at + @channels() - 1) % @channels()])
    })

    chases.push(Chase { steps, beats: List.filled_by(side.beats, at => Millis(time + at * @step)) })
    time += side.beats * @step
  }

  chases
}

// A side's first beat takes out whichever channel was up, so this has a step for every beat.
fn Changing.show(self) -> Show {
  var steps = List<Step>(), lit = Size(@channels() - 1)
  opening = List.filled_by(@channels(), channel => u8(if channel == lit { 255 } else { 0 }))
  for side in @sides {
    for beat in 0..side.beats {
      up = side.order[beat % @channels()]
      steps.push(@handover(side, up, lit))
      lit = up
    }
  }

  Show {
    opening,
    cues: [],
    chases: [Chase { steps, beats: @chases().flat_map(each => each.beats) }],
  }
}

// Expects the chases that were written, but for a loop at each change, which may be in the other
// chase or be cues.
fn Changing.expect_sides(self, found: Show) {
  written = @chases()
  expect found.chases.size == written.size and found.interruptions.is_empty()

  var cues = 0
  for at, chase in found.chases {
    wanted = written[at]
    expect chase.steps.size == @channels()

    late = (chase.beats[0] - wanted.beats[0] + @step / 2).floor_div(@step)
    early = wanted.beats.size - late - chase.beats.size
    expect late.abs() <= if at > 0 { @channels() } else { 0 }
    expect early.abs() <= if at < written.size - 1 { @channels() } else { 0 }
    cues += late + early

    for number, beat in chase.beats {
      expect (beat - wanted.beats[0] - (late + number) * @step).abs() <= @gap
    }

    for number, step in chase.steps {
      [due] = wanted.steps[(late + number).floor_mod(@channels())].parts else panic("it has one")
      expect step.parts.map(each => each.targets) == [due.targets]
      expect (step.wait - @step).abs() <= @gap
      for time in [step.parts[0].rise, step.parts[0].fall] {
        expect (time - due.rise).abs() <= @gap
      }
    }
  }

  expect found.cues.size <= cues <= @channels() * (written.size - 1)
}

fn Changing.expect_recovered(self, last: Int) {
  for found in recoveries(capture(@show(), last + 1, Rig { gap: @gap })) { @expect_sides(found) }
}

test "a running light that's reversed or reordered is a chase for each order" {
  before = Side { order: [0, 1, 2, 3], fade: 0, beats: 32 }
  after = Side { ..before, order: each([2, 1, 0, 3], [0, 2, 1, 3]) }
  Changing { sides: [before, after], step: 500 }.expect_recovered(34_000)
}

test "a running light whose fade time is changed by 100 ms is a chase for each time" {
  before = Side { order: [0, 1, 2, 3], fade: 200, beats: 40 }
  Changing { sides: [before, Side { ..before, fade: 300 }], step: 500 }.expect_recovered(43_000)
}

test "a running light that snaps and then fades is a chase for each" {
  before = Side { order: [0, 1, 2, 3], fade: 0, beats: 41 }
  after = Side { ..before, fade: 100, beats: 46 }
  Changing { sides: [before, after], step: 300, first: 1255 }.expect_recovered(30_000)
}
