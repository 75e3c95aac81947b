// The player is proved to follow src/meaning.stet. This compares both with the model console, which
// was written apart from them.

import random
import ./console { cue, part, play }
import /src/player { Player }
import /src/show { Chase, Part, Show, Step }

// Times are on a coarse grid, so that moves often begin together, on the same channel.
fn any_parts(edit rng: random.Rng) -> List<Part> {
  List.filled_by(rng.below(3), _ => {
    targets = List.filled_by(rng.below(4), _ => (Size(rng.below(3)), u8(rng.below(256))))
    part(20 * rng.below(3), 30 * rng.below(4), 44 * rng.below(4), targets)
  })
}

fn any_chase(edit rng: random.Rng) -> Chase {
  Chase {
    steps: List.filled_by(1 + rng.below(3), _ => Step { wait: 20, parts: any_parts(edit rng) }),
    beats: List.filled_by(rng.below(6), _ => 20 * rng.below(10)),
  }
}

test "an edited show plays as it does on the model console, at every millisecond" (seed: u32) {
  var rng = random.new(seed)
  show = Show {
    opening: [0, 128, 255],
    cues: List.filled_by(rng.below(5), _ => cue(20 * rng.below(10), any_parts(edit rng))),
    chases: List.filled_by(rng.below(3), _ => any_chase(edit rng)),
  }

  (player, times) = (Player(show), List.filled_by(400, at => at - 1))
  expect times.map(time => player.frame(time)) == play(show, times, false)
}
