// A chase of any pattern that was captured with true times has to come back as it was written.

import ./console { Rig, capture, expect_same_show, part, recovered }
import /src/show { Chase, Millis, Show, Step }

// A chase as the designer wrote it, and the time between the frames that capture it. Its steps take
// `waits` and `fades` in turn, and start those lists again if they run out.
data Written {
  looks: List<List<u8>>,
  waits: List<Int>,
  fades: List<Int> = [0],
  beats: Int,
  first: Int = 1000,
  gap: Int = 25,
}

// Returns looks in which the listed channels are at full, and the others are out.
fn lit(channels: Size, looks: [List<Int>]) -> List<List<u8>> {
  looks.map(look => List.filled_by(channels, channel => u8(255 * Int(look.has(channel)))))
}

// Returns the looks of a band of lamps that runs along a bar. A running light is one lamp wide.
fn band(channels: Size, width: Size) -> List<List<u8>> {
  lit(
    channels,
    List.filled_by(channels, at => List.filled_by(width, lamp => (at + lamp) % channels)),
  )
}

fn Written.look(self, beat: Int) -> [u8] { @looks[beat.floor_mod(@looks.size)] }

fn Written.wait(self, beat: Int) -> Int { @waits[beat % @looks.size % @waits.size] }

fn Written.time_of(self, beat: Int) -> Int { @first + List.filled_by(beat, at => @wait(at)).sum() }

// Returns the step that leads from the levels `before` to the look of `beat`.
fn Written.step(self, beat: Int, before: [u8]) -> Step {
  var targets = List<(Size, u8)>()
  for channel, level in @look(beat) {
    if level != before[channel] { targets.push((channel, level)) }
  }

  fade = @fades[beat % @looks.size % @fades.size]
  Step { wait: @wait(beat), parts: [part(0, fade, fade, targets)] }
}

// The stage is on the last look beforehand.
fn Written.show(self) -> Show {
  steps = List.filled_by(@looks.size, at => @step(at, @look(at - 1)))
  beats = List.filled_by(@beats, at => Millis(@time_of(at)))
  Show { opening: @look(-1), cues: [], chases: [Chase { steps, beats }] }
}

// Captures until 2 s after the last beat, or until its step is over if that's later.
fn Written.recover(self, played: Show) -> Show {
  last_beat = played.chases.flat_map(chase => chase.beats).max() else panic("a chase is played")
  recovered(capture(played, last_beat + max(2001, @wait(@beats - 1) + 500), Rig { gap: @gap }))
}

fn Written.expect_one_chase(self) {
  found = @recover(@show())
  expect_same_show(found, @show(), @gap)
  expect found.interruptions.is_empty()
}

// Returns a show in which both run at once, each on its own channels.
fn Written.beside(self, other: Written) -> Show {
  var both = @show(), chase = other.show().chases[0]
  for edit step in chase.steps {
    for edit target in step.parts[0].targets { target.channel += both.opening.size }
  }

  both.opening.extend(other.look(-1))
  both.chases.push(chase)
  both
}

fn Written.expect_two_chases(self, other: Written) {
  var found = @recover(@beside(other))
  found.chases.sort_by(chase => chase.steps[0].parts[0].targets[0].channel)
  expect_same_show(found, @beside(other), @gap)
  expect found.interruptions.is_empty()
}

test "a band of lamps that runs along a bar is one chase" {
  each(
    Written { looks: band(6, 2), waits: [400], fades: [200], beats: 60 },
    Written { looks: band(8, 4), waits: [250], beats: 80 },
  ).expect_one_chase()
}

test "a color chase keeps its greens" {
  colors: [[u8; 3]; 4] = [[255, 0, 0], [0, 255, 0], [0, 0, 255], [255, 255, 0]]
  looks = List.filled_by(4, at => List.filled_by(12, channel => {
    colors[(at + channel / 3) % 4][channel % 3]
  }))

  Written { looks, waits: [500], beats: 40 }.expect_one_chase()
}

test "a running light keeps a channel that goes around twice on its beats" {
  looks = lit(5, [[0], [1, 4], [2], [3, 4]])
  each(
    Written { looks, waits: [500], beats: 40 },
    Written { looks, waits: [600, 300], fades: [100], beats: 40 },
  ).expect_one_chase()
}

test "a fast chase keeps all of its channels" {
  looks = lit(7, [[0, 3, 5, 6], [0, 1, 3, 4], [2, 3, 4, 5], [1, 2, 3, 5, 6], [0, 1, 2, 3, 4, 6]])
  Written { looks, waits: [102], beats: 21, first: 1324, gap: 26 }.expect_one_chase()
}

test "two running lights that fall unevenly between each other are two chases" {
  light = Written { looks: band(4, 1), waits: [500], beats: 40 }
  light.expect_two_chases(Written { ..light, first: 1150 })
}

test "two running lights that begin together and drift apart are two chases" {
  light = Written { looks: band(3, 1), waits: [500], fades: [100], beats: 12 }
  light.expect_two_chases(Written { ..light, waits: [505] })
}
