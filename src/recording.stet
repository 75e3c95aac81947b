// Collects the frames that the caller captures.

import ./meaning
import ./pairs { BadPair, Role, find_roles }
import ./show { ChannelPair, Millis }
import ./track { Track }

// What a channel controls. A `fader` is anything that can fade, such as a dimmer. A `selector`
// picks one of several things, as a color wheel does, so the levels in between mean something else.
pub type ChannelKind = fader | selector

// Why a frame was refused.
pub type BadFrame = wrong_channel_count | time_out_of_range | time_not_later

// The frames so far. Its memory grows with the changes in level, and by 8 bytes for each frame.
pub type Recording {
  pub readonly kinds: List<ChannelKind>,
  pub readonly pairs: List<ChannelPair>,
  pub readonly roles: List<Role>,
  pub readonly times: List<Millis>,
  pub readonly tracks: List<Track>,
}
  claim @tracks.size == @kinds.size
  claim every track in @tracks { track.pushed().size == @times.size }
  claim are_in_order(@times)
  claim can_pair(@kinds, @pairs)
  claim @roles.size == @kinds.size
  claim every channel, role in @roles { role == meaning.role(@pairs, channel) }

// Says that each channel of each pair is in the frame, is only used once, and isn't a selector.
pub spec fn can_pair(kinds: [ChannelKind], pairs: [ChannelPair]) -> Bool {
  meaning.are_sound(pairs, kinds.size)
    and every pair in pairs { kinds[pair.coarse] == :fader and kinds[pair.fine] == :fader }
}

pub spec fn are_in_order(times: [Millis]) -> Bool {
  every later in 0..times.size {
    every earlier in 0..later { times[earlier] < times[later] }
  }
}

// Begins a recording with one channel for each item of `kinds`.
export fn Recording.new(kinds: [ChannelKind]) -> Recording {
  claim result.kinds == kinds and result.pairs == [] and result.times == []

  roles = List.filled(kinds.size, Role.single)
  Recording { kinds, pairs: [], roles, times: [], tracks: List.filled(kinds.size, Track()) }
}

// Begins a recording in which each of `pairs` fades as one 16-bit value. Their channels have to be
// faders in `kinds`.
export fn Recording.with_pairs(kinds: [ChannelKind], pairs: [ChannelPair]) -> Recording
    fails BadPair {
  claim succeeds == can_pair(kinds, pairs)
  claim if succeeds {
    result.kinds == kinds and result.pairs == pairs and result.times == []
  }

  roles = find_roles(pairs, kinds.size)
  for pair in pairs {
    if kinds[pair.coarse] == :selector { fail :selector(pair.coarse) }
    if kinds[pair.fine] == :selector { fail :selector(pair.fine) }
  }

  Recording { ..Recording(kinds), pairs, roles }
}

// Adds a frame, which has a byte for each channel. `time` is in milliseconds, from 0 to
// `max_time`, and has to be later than the frame before.
export fn Recording.push(edit self, time: Int, levels: [u8]) fails BadFrame {
  claim succeeds
    == (levels.size == @kinds.size
      and 0 <= time <= 1 << 48
      and (old @times.is_empty() or old @times[@times.size - 1] < time))
  claim if fails { identical(self, old self) }
  claim if succeeds {
    @kinds == old @kinds
      and @pairs == old @pairs
      and @times == old @times + [time]
      and every channel in 0..@tracks.size {
        @tracks[channel].pushed() == (old @tracks)[channel].pushed() + [levels[channel]]
      }
  }

  if levels.size != @kinds.size { fail :wrong_channel_count }
  millis = Millis.of(time) else fail :time_out_of_range
  if @times.last() is some(latest) and time <= latest { fail :time_not_later }

  push_each(edit @tracks, levels)
  @times.push(millis)
}

fn push_each(edit tracks: [Track], levels: [u8]) {
  require tracks.size == levels.size
  claim every channel in 0..tracks.size {
    tracks[channel].pushed() == (old tracks)[channel].pushed() + [levels[channel]]
  }

  for channel, level in levels { tracks[channel].push(level) }
}

// Returns a channel's level in each frame. For a coarse channel, that's its pair's value.
pub spec fn Recording.recorded(self, channel: Size) -> [u16] {
  require channel < @kinds.size

  bytes = @tracks[channel].pushed()
  if meaning.role(@pairs, channel) is :coarse(fine) {
    range_list(0, @times.size).map(at => 256 * u16(bytes[at]) + @tracks[fine].pushed()[at])
  } else {
    bytes.map(byte => u16(byte))
  }
}

pub fn Recording.levels(self, channel: Size) -> List<u16> {
  require channel < @kinds.size
  claim result == @recorded(channel)

  bytes = @tracks[channel].levels()
  :coarse(fine) = @roles[channel] else return bytes.map(byte => u16(byte))
  fine_bytes = @tracks[fine].levels()
  List.filled_by(bytes.size, at => 256 * u16(bytes[at]) + fine_bytes[at])
}

// Says that some channel's byte in this frame isn't the one that it had in the frame before.
pub spec fn Recording.is_change(self, frame: Int) -> Bool {
  any track in @tracks { track.changes_at(frame) }
}

pub fn Recording.changes(self) -> List<Bool> {
  claim result.size == @times.size
  claim every frame, is_marked in result { is_marked == @is_change(frame) }

  var frames = List.filled(@times.size, false)
  for track in @tracks { track.mark_changes(edit frames) }

  frames
}

// This frame and the one before were given one time, but have different levels.
pub data SharedTime { frame: Size }

// Says that frames only share one of `times` if they have the same levels.
pub spec fn Recording.can_take(self, times: [Millis]) -> Bool {
  every track in @tracks { agree(track.pushed(), times) }
}

spec fn agree(levels: [u8], times: [Millis]) -> Bool {
  levels.size == times.size and every frame in 1..times.size {
    if times[frame] == times[frame - 1] { levels[frame] == levels[frame - 1] }
  }
}

// Says that this has each of `stamped`'s frames at its one of `times`, and no other frame.
pub spec fn Recording.has_frames_of(self, stamped: Recording, times: [Millis]) -> Bool {
  @kinds == stamped.kinds
    and @pairs == stamped.pairs
    and times.size == stamped.times.size
    and (every time in @times { times.has(time) })
    and every frame, time in times {
      any at in 0..@times.size {
        @times[at] == time and every channel, track in @tracks {
          track.pushed()[at] == stamped.tracks[channel].pushed()[frame]
        }
      }
    }
}

// Returns a copy with one of `times` for each frame. Equal frames that share a time become one.
pub fn Recording.retimed(self, times: [Millis]) -> Recording fails SharedTime {
  require times.size == @times.size, times.is_sorted()
  claim succeeds == @can_take(times)
  claim if succeeds { result.has_frames_of(self, times) }

  var distinct = List<Millis>()
  for frame, time in times {
    invariant distinct.size == place(times, frame - 1) + 1 and are_in_order(distinct)
    invariant every at in 0..frame { distinct.get(place(times, at)) == times[at] }
    invariant every each in distinct { times.has(each) }

    if distinct.last() != time { distinct.push(time) }
  }

  tracks = @tracks.map(track => without_repeats(track, times))
  Recording { kinds: @kinds, pairs: @pairs, roles: @roles, times: distinct, tracks }
}

// Returns the number that a frame has once those that share a time are one.
spec fn place(times: [Millis], frame: Int) -> Int {
  if not 0 < frame < times.size { return frame }
  place(times, frame - 1) + if times[frame] == times[frame - 1] { 0 } else { 1 }
}

fn without_repeats(track: Track, times: [Millis]) -> Track fails SharedTime {
  proved require track.pushed().size == times.size
  claim succeeds == agree(track.pushed(), times)
  claim if succeeds {
    result.pushed().size == place(times, times.size - 1) + 1
      and every frame, level in track.pushed() { result.pushed().get(place(times, frame)) == level }
  }

  levels = track.levels()
  var kept = Track()
  for frame, level in levels {
    invariant kept.pushed().size == place(times, frame - 1) + 1
    invariant every at in 0..frame { kept.pushed().get(place(times, at)) == levels[at] }

    if frame == 0 or times[frame] != times[frame - 1] {
      kept.push(level)
    } else if level != levels[frame - 1] {
      fail SharedTime { frame }
    }
  }

  kept
}
