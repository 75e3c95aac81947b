// The cues that the library recovers. They're plain data, for the caller to edit and export.

// The latest time, and the longest, in milliseconds. It's about 8,900 years, so any clock will do.
// A time multiplied by a pair's value fits in a u64, but not in an Int.
export const max_time = 1 << 48

// A time on the recording's clock, or a length of time, in milliseconds.
pub type Millis = Int where 0 <= it <= max_time

// Two channels that carry one value, such as a moving light's pan. It's 256 times the coarse byte,
// plus the fine byte. Channels are numbered from 0, by their place in a frame.
pub data ChannelPair { coarse: Int, fine: Int }

// The level that a channel is sent to, from 0 to 255. A pair goes by its coarse channel, and is
// sent to a value from 0 to 65,535.
pub data Target { channel: Size, level: u16 }

// The channels of a cue that share their timing. After `delay`, each goes in a straight line from
// wherever it then is to its target. That takes `rise` if it's going up, and `fall` if it's going
// down. A time of 0 is a snap.
pub data Part { delay: Millis, rise: Millis, fall: Millis, targets: List<Target> }

// One press of the Go button. A channel that it doesn't name carries on with what it was doing.
pub data Cue { time: Millis, parts: List<Part> }

// One look of a chase. `wait` is the average time until the next step, which is the time to give
// another console. Replay goes by the chase's beats.
pub data Step { wait: Millis, parts: List<Part> }

// Looks that repeat in a loop. Each beat is a time when the next step was played, beginning with
// the first step. They're listed because a real chase runs up to a frame early or late at each
// step, so no single rate would put every snap in its recorded frame.
pub data Chase { steps: List<Step>, beats: List<Millis> }

// A cue or a chase, by its place in the show's list.
pub type Source = cue(Size) | chase(Size)

// A moment when some channels were taken over before they had come to rest. The levels that they
// were heading for never showed, so their targets in `interrupted` are estimates.
pub data Interruption { time: Millis, interrupted: Source, by: Source, channels: List<Size> }

pub data Show {
  // Each channel's byte before the first cue.
  opening: List<u8>,
  cues: List<Cue>,
  chases: List<Chase> = [],
  // These describe the cues, and play no part in replaying them.
  interruptions: List<Interruption> = [],
  // Nothing else in the show names a pair's fine channel.
  pairs: List<ChannelPair> = [],
}
