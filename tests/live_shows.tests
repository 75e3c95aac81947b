// A chase mustn't move or break up a cue or another chase that's on other channels.

import random
import ./console {
  Rig, aim, between, capture, cue, expect_same_show, go, pairs_of, part, recovered, recoveries,
  show_of, widened,
}
import ./running_lights { Light, any_plain_light }
import /src/show { Part, Show }

// Returns a show in which all of these run at once, each on channels of its own.
pub fn together(shows: [Show]) -> Show {
  var all = Show { opening: [], cues: [] }
  for shown in shows {
    var show = copy shown
    first = all.opening.size
    for edit each in show.cues { renumber(edit each.parts, first) }
    for edit chase in show.chases {
      for edit step in chase.steps { renumber(edit step.parts, first) }
    }

    all.opening.extend(show.opening)
    all.cues.extend(show.cues)
    all.chases.extend(show.chases)
    all.pairs.extend(pairs_of(show.pairs.map(pair => (first + pair.coarse, first + pair.fine))))
  }

  all
}

fn renumber(edit parts: [Part], first: Size) {
  for edit each in parts {
    for edit target in each.targets { target.channel += first }
  }
}

// Captures frames that are 25 ms apart, up to `last`, and expects just what was played.
fn expect_as_played(played: Show, last: Int) {
  var shows = recoveries(capture(played, last + 1, Rig { gap: 25 }), pairs: played.pairs)
  for edit found in shows {
    found.chases.sort_by(chase => chase.steps[0].parts[0].targets[0].channel)
    expect_same_show(found, played, 25)
    expect found.interruptions.is_empty()
  }
}

test "a slow cue isn't moved toward a chase's beats, or given a delay" {
  light = Light { channels: 4, step: 250, fade: 200, gap: 25, beats: 160 }
  slow = cue(5877, [part(0, 30_000, 20_000, [(0, 100), (1, 0)])])
  expect_as_played(together([light.show(), Show { opening: [0, 128], cues: [slow] }]), 43_000)
}

test "a pair's slow trim isn't moved toward a chase's beats" {
  light = Light { channels: 4, step: 400, fade: 0, gap: 25, beats: 40 }
  trim = Show {
    opening: [78, 32],
    cues: [aim(4500, 8000, [(0, 20_050)])],
    pairs: pairs_of([(0, 1)]),
  }

  expect_as_played(together([light.show(), trim]), 20_000)
}

test "a slow running light isn't lost beside a fast one" {
  (step, first, fast_step, beats, last) =
    each((10_000, 2100, 370, 335, 128_000), (3000, 2819, 430, 93, 44_000))
  slow = Light { channels: 3, step, fade: step, gap: 25, beats: 12, first }
  fast = Light { channels: 4, step: fast_step, fade: 0, gap: 25, beats }
  expect_as_played(together([slow.show(), fast.show()]), last)
}

test "three running lights that crossfade at once are three chases" {
  lights = [(50, 1130, 1020), (180, 310, 1993), (92, 610, 1421)].map(((beats, step, first)) => {
    Light { channels: 4, step, fade: step, gap: 25, beats, first }.show()
  })

  expect_as_played(together(lights), 60_000)
}

// Expects each of the shows to come back exactly as it does with none of the others beside it. The
// first channel of the first show is a selector, if it `has_wheel`.
fn expect_no_influence(shows: [Show], length: Int, gap: Int, has_wheel: Bool = false) {
  selectors: List<Size> = if has_wheel { [0] } else { [] }
  alone = List.filled_by(shows.size, at => {
    wheels = if at == 0 { selectors[..] } else { selectors[..0] }
    recovered(capture(shows[at], length, Rig { gap }), wheels, pairs: shows[at].pairs)
  })

  played = together(shows)
  var found = recovered(capture(played, length, Rig { gap }), selectors, pairs: played.pairs)
  found.chases.sort_by(chase => chase.steps[0].parts[0].targets[0].channel)
  expect found.cues == together(alone).cues
  expect found.chases == together(alone).chases
  expect found.interruptions == alone[0].interruptions
}

// Returns a running light of faders or pairs, which runs for `length` ms or three loops.
fn running_for(edit rng: random.Rng, light: Light, length: Int) -> Show {
  show = Light { ..light, beats: max(length / light.step, 3 * light.channels) }.show()
  widened(show, List.filled_by(if rng.chance(0.2) { light.channels } else { 0 }, at => Size(at)))
}

// Returns a cue with a color wheel, two faders and a pair, and perhaps another that takes over.
fn any_cues(edit rng: random.Rng) -> Show {
  (time, rise, fall) = (
    between(edit rng, 1000, 5000),
    100 * between(edit rng, 1, 300),
    100 * between(edit rng, 1, 300),
  )
  var first =
    cue(time, [part(0, rise, fall, [(1, u8(between(edit rng, 20, 255))), (2, u8(rng.below(236)))])])
  if rng.chance(0.5) { first.parts.push(part(0, 0, 0, [(0, 64)])) }
  if rng.chance(0.5) {
    first.parts.extend(aim(0, rise, [(4, u16(between(edit rng, 20, 600)))]).parts)
  }

  var show = Show { ..show_of([0, 0, 255, 0, 0, 0], [first]), pairs: pairs_of([(4, 5)]) }
  if rng.chance(0.5) {
    duration = [0, 100 * between(edit rng, 1, 50)][rng.below(2)]
    show.cues.push(go(time + rng.below(rise), duration, [
      (1, 0),
      (3, u8(between(edit rng, 20, 255))),
    ]))
  }

  show
}

test "any cues are the very same beside any running light as by themselves" (seed: u32) {
  var rng = random.new(seed)
  light = any_plain_light(edit rng, between(edit rng, 23, 33))
  shows = [any_cues(edit rng), running_for(edit rng, light, between(edit rng, 5000, 40_000))]
  expect_no_influence(shows, 43_000, light.gap, has_wheel: true)
}

// Returns whether one's loop fits into the other's so nearly that they may be one chase.
fn keep_in_step(a: Light, b: Light) -> Bool {
  (long, short) = (max(a.loop_time(), b.loop_time()), min(a.loop_time(), b.loop_time()))
  min(long % short, short - long % short) <= 5 * a.gap
}

test "any running lights that don't keep in step are the very same together as apart" (seed: u32) {
  var rng = random.new(seed), lights = List<Light>()
  (gap, count) = (between(edit rng, 23, 33), between(edit rng, 2, 4))
  while lights.size < count {
    // The first is slow, the second is fast, and any others are in between.
    (least, most) = [(3000, 30_000), (200, 600), (300, 5000)][min(lights.size, 2)]
    (channels, step) = (between(edit rng, 2, 4), between(edit rng, least, most))
    fade = [0, between(edit rng, 2 * gap, step), step, step][rng.below(4)]
    light = Light { channels, step, fade, gap, beats: 0, first: between(edit rng, 1000, 3000) }
    if lights.any(other => keep_in_step(light, other)) {
      lights.clear()
    } else {
      lights.push(light)
    }
  }

  length = 3 * (lights.map(light => light.loop_time()).max() else 0)
  expect_no_influence(lights.map(light => running_for(edit rng, light, length)), length + 4000, gap)
}
