// Checks that a recovered show is in a form that a console can take. None of this changes a level
// in a recorded frame, so a replay wouldn't notice it.

import ./recording { Recording }
import ./show { Interruption, Part, Show, Source }

pub spec fn is_well_formed(show: Show, recording: Recording) -> Bool {
  opens_with_first_frame(show, recording)
    and names_channels_once(show)
    and every interruption in show.interruptions { is_within(show, interruption) }
}

pub fn check_form(show: Show, recording: Recording) -> Bool {
  claim result == is_well_formed(show, recording)

  check_opening(show, recording)
    and show.cues.all(cue => check_once(cue.parts))
    and show.chases.all(chase => chase.steps.all(step => check_once(step.parts)))
    and show.interruptions.all(interruption => check_interruption(show, interruption))
}

// Says that the opening look is the first frame, and that no cue and no beat comes before it.
pub spec fn opens_with_first_frame(show: Show, recording: Recording) -> Bool {
  first = recording.times.first() else return false
  show.opening.size == recording.tracks.size
    and (every channel, track in recording.tracks {
      track.pushed().first() == show.opening[channel]
    })
    and (every cue in show.cues { cue.time >= first })
    and every chase in show.chases {
      every beat in chase.beats { beat >= first }
    }
}

fn check_opening(show: Show, recording: Recording) -> Bool {
  claim result == opens_with_first_frame(show, recording)

  first = recording.times.first() else return false
  if show.opening.size != recording.tracks.size { return false }
  for channel, track in recording.tracks {
    if track.first_level() != show.opening[channel] { return false }
  }

  show.cues.all(cue => cue.time >= first)
    and show.chases.all(chase => chase.beats.all(beat => beat >= first))
}

// Says that no cue and no step names a channel twice, in one part or in two.
pub spec fn names_channels_once(show: Show) -> Bool {
  (every cue in show.cues { are_distinct(cue.parts) }) and every chase in show.chases {
    every step in chase.steps { are_distinct(step.parts) }
  }
}

pub spec fn are_distinct(parts: [Part]) -> Bool {
  parts.flat_map(part => part.targets).all_distinct(target => target.channel)
}

fn check_once(parts: [Part]) -> Bool {
  claim result == are_distinct(parts)

  var named = Set<Size>()
  for target in parts.flat_map(part => part.targets) {
    if not named.add(target.channel) { return false }
  }

  true
}

// Says that an interruption is between two of the show's cues or chases, which both hold each of
// its channels.
pub spec fn is_within(show: Show, interruption: Interruption) -> Bool {
  interruption.interrupted != interruption.by
    and not interruption.channels.is_empty()
    and every channel in interruption.channels {
      holds(show, interruption.interrupted, channel) and holds(show, interruption.by, channel)
    }
}

pub spec fn holds(show: Show, source: Source, channel: Size) -> Bool {
  match source {
    :cue(at) => at < show.cues.size and names(show.cues[at].parts, channel)
    :chase(at) => at < show.chases.size
      and any step in show.chases[at].steps { names(step.parts, channel) }
  }
}

pub spec fn names(parts: [Part], channel: Size) -> Bool {
  any part in parts {
    any target in part.targets { target.channel == channel }
  }
}

fn check_interruption(show: Show, interruption: Interruption) -> Bool {
  claim result == is_within(show, interruption)

  interruption.interrupted != interruption.by
    and not interruption.channels.is_empty()
    and interruption.channels.all(channel => {
      check_holds(show, interruption.interrupted, channel)
        and check_holds(show, interruption.by, channel)
    })
}

fn check_holds(show: Show, source: Source, channel: Size) -> Bool {
  claim result == holds(show, source, channel)

  match source {
    :cue(at) => show.cues.get(at) is some(cue) and check_names(cue.parts, channel)
    :chase(at) => show.chases.get(at) is some(chase)
      and chase.steps.any(step => check_names(step.parts, channel))
  }
}

fn check_names(parts: [Part], channel: Size) -> Bool {
  claim result == names(parts, channel)

  parts.any(part => part.targets.any(target => target.channel == channel))
}
