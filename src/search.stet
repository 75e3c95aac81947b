// Looks for the cues behind a recording.

import sorted { SortedSet }
import ./chases { find_chases, has_three_loops }
import ./cues { ChannelFade, are_apart, build_cues }
import ./fade { cue_list }
import ./grouping { group_fades }
import ./holds { looped_holds }
import ./interruptions
import ./lane { Lane }
import ./pace { Pace, find_pace }
import ./playbacks { guess_playbacks, playback_count, start_again }
import ./ramps { fit_ramps }
import ./recording { Recording }
import ./repeats { find_all_repeats }
import ./rests { mark_moves }
import ./settings { Settings }
import ./show { Chase, Cue, Interruption, Millis, Part, Show, Source }
import ./takeovers { align_takeovers }

pub fn find_show(recording: Recording, settings: Settings) -> Show {
  require not recording.times.is_empty()
  claim are_apart(result.cues, settings.max_delay)
  claim every chase in result.chases { has_three_loops(chase) }

  search(recording, recording.times, settings)
}

// The search's estimates can depend on where the clock began. This counts from the first frame, so
// that a later one gives the very same show, just that much later.
pub fn find_show_from_start(recording: Recording, settings: Settings) -> Show {
  require not recording.times.is_empty()
  claim are_apart(result.cues, settings.max_delay)
  claim every chase in result.chases { has_three_loops(chase) }

  start = recording.times[0]
  found = search(recording, recording.times.map(time => Millis(time - start)), settings)
  Show {
    ..found,
    cues: found.cues.map(cue => Cue { ..cue, time: start + cue.time }),
    chases: found.chases.map(chase => Chase {
      ..chase,
      beats: chase.beats.map(beat => Millis(start + beat)),
    }),
    interruptions: found.interruptions.map(each => Interruption {
      ..each,
      time: start + each.time,
    }),
  }
}

// Takes the recording's frames to have come at `frame_times`.
fn search(recording: Recording, frame_times: [Millis], settings: Settings) -> Show {
  require not frame_times.is_empty(), frame_times.size == recording.times.size
  claim are_apart(result.cues, settings.max_delay)
  claim every chase in result.chases { has_three_loops(chase) }

  Pace { gap, unsent } = find_pace(recording.changes(), frame_times)
  var lanes = List.filled_by(recording.kinds.size, channel => {
    (kind, role) = (recording.kinds[channel], recording.roles[channel])

    // A pair is all in its coarse channel's lane, so the other has nothing to show.
    if role is :fine(_) { return Lane(kind, frame_times[..1], [0], settings) }

    levels = recording.levels(channel)
    var lane = Lane(kind, frame_times, levels, settings, unsent, role.level_size())
    rests = if lane.is_pair() { mark_moves(edit lane, gap) } else { [] }
    lane.fades = if lane.kind == :selector {
      lane.snaps()
    } else {
      fit_ramps(lane, looped_holds(lane, gap), rests)
    }

    lane
  })

  for edit lane in lanes { interruptions.sharpen_corners(edit lane, gap) }
  times = (frame_times + unsent).sorted()
  find_playbacks(edit lanes, times, gap)
  known_starts = align_takeovers(edit lanes, times, gap)
  group_fades(edit lanes, times, known_starts, gap)
  interruptions.extend_cut_fades(edit lanes, gap)
  found_chases = find_chases(edit lanes, find_all_repeats(lanes, gap), gap)

  // Each fade comes from a chase, or else from a cue.
  var sources = chase_sources(lanes, found_chases)
  found_cues = build_cues(unmarked_fades(lanes, sources), settings.max_delay)
  for number, cue in found_cues {
    mark_source(edit sources, lanes, cue.time, cue.parts, :cue(number))
  }

  Show {
    opening: recording.tracks.map(track => track.first_level() else panic("there's a frame")),
    cues: found_cues,
    chases: found_chases,
    interruptions: interruptions.list(lanes, sources, gap),
    pairs: recording.pairs,
  }
}

// Puts each chase's fades on a playback of their own. The chases come from a quick trial, which is
// then undone. It leaves out the cue list, and doesn't look for takeovers.
fn find_playbacks(edit lanes: [Lane], times: [Millis], gap: Int) {
  guess_playbacks(edit lanes, gap)
  fitted = lanes.map(lane => lane.fades)

  no_starts = List.filled(playback_count(lanes), SortedSet<Int>())
  group_fades(edit lanes, times, no_starts, gap, cue_list + 1)
  trial = find_chases(edit lanes, find_all_repeats(lanes, gap, cue_list + 1), gap)

  sources = chase_sources(lanes, trial)
  for channel, fades in take fitted { start_again(edit lanes[channel], fades, sources[channel]) }
}

// Returns the chase, if any, that plays each of each lane's fades.
fn chase_sources(lanes: [Lane], chases: [Chase]) -> List<List<Source?>> {
  var sources = lanes.map(lane => List<Source?>.filled(lane.fades.size, none))
  for number, chase in chases {
    for at, beat in chase.beats {
      parts = chase.steps[at % chase.steps.size].parts
      mark_source(edit sources, lanes, beat, parts, :chase(number))
    }
  }

  sources
}

fn mark_source(
  edit sources: [List<Source?>],
  lanes: [Lane],
  time: Millis,
  parts: [Part],
  source: Source,
) {
  for part in parts {
    for target in part.targets {
      // A step has no fade for a channel that's already at its target.
      at = lanes[target.channel].fade_starting(time + part.delay) else continue
      sources[target.channel][at] = source
    }
  }
}

fn unmarked_fades(lanes: [Lane], sources: [List<Source?>]) -> List<ChannelFade> {
  var fades = List<ChannelFade>()
  for channel, lane in lanes {
    for at, fade in lane.fades {
      if sources[channel][at] is none { fades.push(ChannelFade { channel, fade }) }
    }
  }

  fades
}
