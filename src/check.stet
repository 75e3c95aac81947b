// Checks a recovered show against the recording, frame by frame. The search for cues is full of
// estimates, so the library's promises rest on this module. Each check is proved to pass exactly
// the shows that keep its promise.

import ./form
import ./meaning
import ./pairs { Role }
import ./player { Player }
import ./recording { ChannelKind, Recording, are_in_order }
import ./settings { Settings }
import ./show { Millis, Part, Show }
import ./slots

// Says that a show keeps every promise that's checked.
pub spec fn keeps_promises(show: Show, recording: Recording, settings: Settings) -> Bool {
  replays(show, recording, settings)
    and never_fades_a_selector(show, recording.kinds)
    and slots.snaps_to_true_slots(show, recording)
    and form.is_well_formed(show, recording)
}

pub fn passes(show: Show, recording: Recording, settings: Settings) -> Bool {
  claim result == keeps_promises(show, recording, settings)

  check_replay(show, recording, settings)
    and check_selectors(show, recording.kinds)
    and slots.check_slots(show, recording)
    and form.check_form(show, recording)
}

// The promises about a selector's moves and frames cover the moments between them too.
pub proof fn selectors_stay_true(show: Show, recording: Recording, settings: Settings) {
  require keeps_promises(show, recording, settings)
  claim slots.shows_true_slots(show, recording)

  prove every channel, kind in recording.kinds {
    if kind == :selector {
      slots.stays_true(show, channel, recording.times, recording.tracks[channel].pushed())
    }
  } by {
    slots.true_between_frames(show, channel, recording.times, recording.tracks[channel].pushed())
  }
}

pub spec fn is_steady(times: [Millis], levels: [u16], frame: Int, settle: Millis) -> Bool {
  every other in 0..levels.size {
    if (times[other] - times[frame]).abs() <= settle { levels[other] == levels[frame] }
  }
}

// Says that the show gives one channel's recorded levels, as closely as was promised. A pair's
// are its values, of which there are 256 to a level of the tolerance.
pub spec fn replays_channel(
  show: Show,
  channel: Size,
  kind: ChannelKind,
  times: [Millis],
  levels: [u16],
  settings: Settings,
) -> Bool {
  scale = if meaning.role(show.pairs, channel) is :coarse(_) { 256 } else { 1 }
  channel < show.opening.size and levels.size == times.size and every frame in 0..times.size {
    error = (meaning.level(show, channel, times[frame]) - levels[frame]).abs()
    is_exact = kind == :selector or is_steady(times, levels, frame, settings.settle)
    error <= if is_exact { 0 } else { scale * Int(settings.tolerance) }
  }
}

pub spec fn replays(show: Show, recording: Recording, settings: Settings) -> Bool {
  meaning.is_playable(show)
    and show.opening.size == recording.kinds.size
    and show.pairs == recording.pairs
    and every channel, kind in recording.kinds {
      meaning.role(show.pairs, channel) is :fine(_)
        or replays_channel(
          show,
          channel,
          kind,
          recording.times,
          recording.recorded(channel),
          settings,
        )
    }
}

pub fn check_replay(show: Show, recording: Recording, settings: Settings) -> Bool {
  claim result == replays(show, recording, settings)

  player = Player(show) catch _ { return false }
  if player.channel_count() != recording.kinds.size or show.pairs != recording.pairs {
    return false
  }

  for channel, kind in recording.kinds {
    role = recording.roles[channel]
    if role is :fine(_) { continue }

    levels = recording.levels(channel)
    if not check_channel(
      player,
      proof_only(show),
      channel,
      kind,
      role,
      recording.times,
      levels,
      settings,
    ) {
      return false
    }
  }

  true
}

fn check_channel(
  player: Player,
  show: ProofOnly<Show>,
  channel: Size,
  kind: ChannelKind,
  role: Role,
  times: [Millis],
  levels: [u16],
  settings: Settings,
) -> Bool {
  require channel < player.channel_count(), levels.size == times.size
  proved require player.plays(show), are_in_order(times), role == meaning.role(show.pairs, channel)
  claim result == replays_channel(show, channel, kind, times, levels, settings)

  tolerance = role.level_size() * settings.tolerance

  // The nearest frames on either side that have another level. They may be just out of range.
  var before = -1, after = 0
  for frame, level in levels {
    invariant -1 <= before < frame <= after <= levels.size
    invariant if frame < after { is_run(levels, before, after) }
    invariant if frame == after and 0 < frame < levels.size { levels[frame - 1] != levels[frame] }

    if frame == after {
      before = frame - 1
      while after < levels.size and levels[after] == level { after += 1 }
    }

    error = (Int(player.level(channel, times[frame])) - Int(level)).abs()
    if error == 0 { continue }
    if error > tolerance or kind == :selector { return false }
    if not unsettles(times, levels, before, frame, settings.settle)
        and not unsettles(times, levels, after, frame, settings.settle) {
      prove is_steady(times, levels, frame, settings.settle)
      return false
    }
  }

  true
}

// Says that the frames between these two have one level, and that neither of them has it.
spec fn is_run(levels: [u16], before: Int, after: Int) -> Bool {
  -1 <= before
    and before + 1 < after <= levels.size
    and (every at in before + 1..after { levels[at] == levels[before + 1] })
    and (before == -1 or levels[before] != levels[before + 1])
    and (after == levels.size or levels[after] != levels[before + 1])
}

// Returns whether the frame `other` shows that `frame` isn't steady.
fn unsettles(times: [Millis], levels: [u16], other: Int, frame: Size, settle: Millis) -> Bool {
  require frame < levels.size, levels.size == times.size
  claim if result { not is_steady(times, levels, frame, settle) }

  0 <= other < levels.size
    and levels[other] != levels[frame]
    and (times[other] - times[frame]).abs() <= settle
}

pub spec fn snaps_selectors(parts: [Part], kinds: [ChannelKind]) -> Bool {
  every part in parts {
    every target in part.targets {
      if kinds.get(target.channel) is some(:selector) { part.rise == 0 and part.fall == 0 }
    }
  }
}

pub spec fn never_fades_a_selector(show: Show, kinds: [ChannelKind]) -> Bool {
  (every cue in show.cues { snaps_selectors(cue.parts, kinds) }) and every chase in show.chases {
    every step in chase.steps { snaps_selectors(step.parts, kinds) }
  }
}

pub fn check_selectors(show: Show, kinds: [ChannelKind]) -> Bool {
  claim result == never_fades_a_selector(show, kinds)

  show.cues.all(cue => check_parts(cue.parts, kinds))
    and show.chases.all(chase => chase.steps.all(step => check_parts(step.parts, kinds)))
}

fn check_parts(parts: [Part], kinds: [ChannelKind]) -> Bool {
  claim result == snaps_selectors(parts, kinds)

  parts.all(part => {
    is_snap = part.rise == 0 and part.fall == 0
    is_snap or part.targets.all(target => kinds.get(target.channel) is not some(:selector))
  })
}
