// A chase mustn't move or break up a cue or another chase that's on other channels.

import ./console { Rig, aim, capture, cue, expect_same_show, pairs_of, part, recoveries }
import ./running_lights { Light }
import /src/show { Part, Show }

// Returns a show in which all of these run at once, each on channels of its own.
fn together(shows: [Show]) -> Show {
  var all = Show { opening: [], cues: [] }
  for shown in shows {
    var show = copy shown
    first = all.opening.size
    for edit each in show.cues { renumber(edit each.parts, first) }
    for edit chase in show.chases {
      for edit step in chase.steps { renumber(edit step.parts, first) }
    }

    all.opening.extend(show.opening)
    all.cues.extend(show.cues)
    all.chases.extend(show.chases)
    all.pairs.extend(pairs_of(show.pairs.map(pair => (first + pair.coarse, first + pair.fine))))
  }

  all
}

fn renumber(edit parts: [Part], first: Size) {
  for edit each in parts {
    for edit target in each.targets { target.channel += first }
  }
}

// Captures frames that are 25 ms apart, up to `last`, and expects just what was played.
fn expect_as_played(played: Show, last: Int) {
  var shows = recoveries(capture(played, last + 1, Rig { gap: 25 }), pairs: played.pairs)
  for edit found in shows {
    found.chases.sort_by(chase => chase.steps[0].parts[0].targets[0].channel)
    expect_same_show(found, played, 25)
    expect found.interruptions.is_empty()
  }
}

test "a slow cue isn't moved toward a chase's beats, or given a delay" {
  light = Light { channels: 4, step: 250, fade: 200, gap: 25, beats: 160 }
  slow = cue(5877, [part(0, 30_000, 20_000, [(0, 100), (1, 0)])])
  expect_as_played(together([light.show(), Show { opening: [0, 128], cues: [slow] }]), 43_000)
}

test "a pair's slow trim isn't moved toward a chase's beats" {
  light = Light { channels: 4, step: 400, fade: 0, gap: 25, beats: 40 }
  trim = Show {
    opening: [78, 32],
    cues: [aim(4500, 8000, [(0, 20_050)])],
    pairs: pairs_of([(0, 1)]),
  }

  expect_as_played(together([light.show(), trim]), 20_000)
}

test "a slow running light isn't lost beside a fast one" {
  (step, first, fast_step, beats, last) =
    each((10_000, 2100, 370, 335, 128_000), (3000, 2819, 430, 93, 44_000))
  slow = Light { channels: 3, step, fade: step, gap: 25, beats: 12, first }
  fast = Light { channels: 4, step: fast_step, fade: 0, gap: 25, beats }
  expect_as_played(together([slow.show(), fast.show()]), last)
}

test "three running lights that crossfade at once are three chases" {
  lights = [(50, 1130, 1020), (180, 310, 1993), (92, 610, 1421)].map(((beats, step, first)) => {
    Light { channels: 4, step, fade: step, gap: 25, beats, first }.show()
  })

  expect_as_played(together(lights), 60_000)
}
