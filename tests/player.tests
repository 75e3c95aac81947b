// The player is proved to follow src/meaning.stet. This compares both with the model console, which
// was written apart from them.

import random
import ./console { aim, cue, pairs_of, part, play }
import /src/player { Player }
import /src/show { Chase, Interruption, Part, Show, Step, Target, max_time }

// Times are on a coarse grid, so that moves often begin together, on the same channel.
fn any_parts(edit rng: random.Rng) -> List<Part> {
  List.filled_by(rng.below(3), _ => {
    targets = List.filled_by(rng.below(4), _ => (Size(rng.below(3)), u8(rng.below(256))))
    part(20 * rng.below(3), 30 * rng.below(4), 44 * rng.below(4), targets)
  })
}

fn any_chase(edit rng: random.Rng) -> Chase {
  Chase {
    steps: List.filled_by(1 + rng.below(3), _ => Step { wait: 20, parts: any_parts(edit rng) }),
    beats: List.filled_by(rng.below(6), _ => 20 * rng.below(10)),
  }
}

test "an edited show plays as it does on the model console, at every millisecond" (seed: u32) {
  var rng = random.new(seed)
  show = Show {
    opening: [0, 128, 255],
    cues: List.filled_by(rng.below(5), _ => cue(20 * rng.below(10), any_parts(edit rng))),
    chases: List.filled_by(rng.below(3), _ => any_chase(edit rng)),
  }

  (player, times) = (Player(show), List.filled_by(400, at => at - 1))
  expect times.map(time => player.frame(time)) == play(show, times, false)
}

test "a pair plays as it does on the model console, wherever its two channels are" (seed: u32) {
  var rng = random.new(seed), channels: List<Size> = [0, 1, 2, 3, 4]
  rng.shuffle(edit channels)
  cues = List.filled_by(rng.below(8), _ => {
    at = 2 * rng.below(3)
    level = u16(rng.below(if at == 4 { 256 } else { 65_536 }))
    targets: List<Target> = [Target { channel: channels[at], level }]
    cue(20 * rng.below(10), [Part { ..part(0, 30 * rng.below(4), 44 * rng.below(4), []), targets }])
  })

  show = Show {
    opening: List.filled_by(5, _ => u8(rng.below(256))),
    cues,
    pairs: pairs_of([(channels[0], channels[1]), (channels[2], channels[3])]),
  }

  (player, times) = (Player(show), List.filled_by(400, at => at - 1))
  expect times.map(time => player.frame(time)) == play(show, times, false)
}

// A pair that rises from 250 to 262, though its fine byte falls, and a fader.
fn rollover() -> Show {
  var rising = aim(0, 1200, [(0, 262)])
  rising.parts[0].fall = 5000
  Show { opening: [0, 250, 0], cues: [rising], pairs: pairs_of([(0, 1)]) }
}

test "a pair fades as one value, through its fine byte's rollover" {
  player = Player(rollover())
  expect [500, 600, 1200].map(time => player.frame(time)) == [[0, 255, 0], [1, 0, 0], [1, 6, 0]]
}

test "a pair may fade from out to full for as long as the clock allows" {
  player =
    Player(Show { ..rollover(), opening: [0, 0, 0], cues: [aim(0, max_time, [(0, 65_535)])] })
  expect player.frame(max_time / 2) == [128, 0, 0] and player.frame(max_time - 1) == [255, 255, 0]
}

test "a show that names a fine channel is refused, wherever it does so" {
  var show = rollover()
  parts = aim(0, 0, [(1, 5)]).parts
  match each(0..3) {
    0 => show.cues[0].parts[0].targets.append(parts[0].targets)
    1 => show.chases.push(Chase { steps: [Step { wait: 9, parts }], beats: each([], [5]) })
    else => show.interruptions.push(Interruption {
      time: 0,
      interrupted: :cue(0),
      by: :cue(0),
      channels: [0, 1],
    })
  }

  expect Player(show) fails :fine_channel(1)
}

test "a show that sends a one-byte channel above 255 is refused" {
  var show = rollover()
  show.cues[0].parts[0].targets.push(Target { channel: 2, level: 255 })
  expect Player(show).frame(1200) == [1, 6, 255]

  show.cues[0].parts[0].targets[1].level = 256
  expect Player(show) fails :level_too_high(2)
}

test "a show is refused if a pair's channel is missing or used twice" {
  expect Player(Show { ..rollover(), pairs: pairs_of([(0, 3)]) }) fails :bad_pair(
    :unknown_channel(3)
  )
  expect Player(Show { ..rollover(), pairs: pairs_of([(-1, 1)]) }) fails :bad_pair(
    :unknown_channel(-1)
  )
  expect Player(Show { ..rollover(), pairs: pairs_of([(0, 0)]) }) fails :bad_pair(:used_twice(0))
  expect Player(Show { ..rollover(), pairs: pairs_of([(0, 1), (1, 2)]) }) fails :bad_pair(
    :used_twice(1)
  )
}
