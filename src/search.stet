// Looks for the cues behind a recording.

import ./cues { ChannelFade, build_cues }
import ./grouping { group_fades }
import ./interruptions
import ./lane { Lane }
import ./ramps { fit_ramps }
import ./recording { Recording }
import ./settings { Settings }
import ./show { Millis, Show }

pub fn find_show(recording: Recording, settings: Settings) -> Show {
  require not recording.times.is_empty()

  var lanes = List.filled_by(recording.kinds.size, channel => {
    levels = recording.tracks[channel].levels()
    var lane = Lane(recording.kinds[channel], recording.times, levels, settings)
    lane.fades = if lane.kind == :selector { lane.snaps() } else { fit_ramps(lane) }
    lane
  })

  gap = usual_gap(recording.times)
  for edit lane in lanes { interruptions.sharpen_corners(edit lane, gap) }
  group_fades(edit lanes, recording.times, gap)
  interruptions.extend_cut_fades(edit lanes, gap)

  var fades = List<ChannelFade>()
  for channel, lane in lanes {
    for fade in lane.fades { fades.push(ChannelFade { channel, fade }) }
  }

  var found = Show {
    opening: lanes.map(lane => lane.opening()),
    cues: build_cues(fades, settings.max_delay),
  }

  found.interruptions = interruptions.list(lanes, found, gap)
  found
}

// Returns the median time between frames.
fn usual_gap(times: [Millis]) -> Int {
  if times.size == 1 { return 0 }

  gaps = List.filled_by(times.size - 1, at => times[at + 1] - times[at]).sorted()
  gaps[gaps.size / 2]
}
