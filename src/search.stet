// Looks for the cues behind a recording.

import ./cues { ChannelFade, build_cues }
import ./lane { Lane }
import ./ramps { fit_ramps }
import ./recording { Recording }
import ./settings { Settings }
import ./show { Show }

pub fn find_show(recording: Recording, settings: Settings) -> Show {
  require not recording.times.is_empty()

  lanes = List.filled_by(recording.kinds.size, channel => {
    levels = recording.tracks[channel].levels()
    var lane = Lane(recording.kinds[channel], recording.times, levels, settings)
    lane.fades = if lane.kind == :selector { lane.snaps() } else { fit_ramps(lane) }
    lane
  })

  var fades = List<ChannelFade>()
  for channel, lane in lanes {
    for fade in lane.fades { fades.push(ChannelFade { channel, fade }) }
  }

  Show { opening: lanes.map(lane => lane.opening()), cues: build_cues(fades, settings.max_delay) }
}
