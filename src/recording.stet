// Collects the frames that the caller captures.

import ./show { Millis }
import ./track { Track }

// What a channel controls. A `fader` is anything that can fade, such as a dimmer. A `selector`
// picks one of several things, as a color wheel does, so the levels in between mean something else.
pub type ChannelKind = fader | selector

// Why a frame was refused.
pub type BadFrame = wrong_channel_count | time_out_of_range | time_not_later

// The frames so far. Its memory grows with the changes in level, and by 8 bytes for each frame.
pub type Recording {
  pub readonly kinds: List<ChannelKind>,
  pub readonly times: List<Millis>,
  pub readonly tracks: List<Track>,
}
  claim @tracks.size == @kinds.size
  claim every track in @tracks { track.pushed().size == @times.size }
  claim are_in_order(@times)

pub spec fn are_in_order(times: [Millis]) -> Bool {
  every later in 0..times.size {
    every earlier in 0..later { times[earlier] < times[later] }
  }
}

// Begins a recording with one channel for each item of `kinds`.
export fn Recording.new(kinds: [ChannelKind]) -> Recording {
  claim result.kinds == kinds and result.times == []

  Recording { kinds, times: [], tracks: List.filled(kinds.size, Track()) }
}

// Adds a frame, which has a level for each channel. `time` is in milliseconds, from 0 to
// `max_time`, and has to be later than the frame before.
export fn Recording.push(edit self, time: Int, levels: [u8]) fails BadFrame {
  claim succeeds
    == (levels.size == @kinds.size
      and 0 <= time <= 1 << 48
      and (old @times.is_empty() or old @times[@times.size - 1] < time))
  claim if fails { identical(self, old self) }
  claim if succeeds {
    @kinds == old @kinds and @times == old @times + [time] and every channel in 0..@tracks.size {
      @tracks[channel].pushed() == (old @tracks)[channel].pushed() + [levels[channel]]
    }
  }

  if levels.size != @kinds.size { fail :wrong_channel_count }
  millis = Millis.of(time) else fail :time_out_of_range
  if @times.last() is some(latest) and time <= latest { fail :time_not_later }

  push_each(edit @tracks, levels)
  @times.push(millis)
}

fn push_each(edit tracks: [Track], levels: [u8]) {
  require tracks.size == levels.size
  claim every channel in 0..tracks.size {
    tracks[channel].pushed() == (old tracks)[channel].pushed() + [levels[channel]]
  }

  for channel, level in levels { tracks[channel].push(level) }
}
