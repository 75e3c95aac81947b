// What a show means: the level that it gives each channel at any time.
//
// The library's promises are stated in these terms. They're written to be read, and are never run.
// They call none of the player's code, so that a slip in the player can't change them.

import ./moves { Move }
import ./pairs { Role }
import ./show { ChannelPair, Chase, Cue, Millis, Part, Show }

// Says that `frame` is the show's bytes at `time`. A pair's two bytes make up its one value.
pub spec fn is_frame(show: Show, time: Int, frame: [u8]) -> Bool {
  frame.size == show.opening.size and every channel in 0..frame.size {
    role(show.pairs, channel) is :fine(_)
      or level_in(frame, show.pairs, channel) == level(show, channel, time)
  }
}

// Returns a channel's level in a frame. For a coarse channel, that's its pair's value.
pub spec fn level_in(frame: [u8], pairs: [ChannelPair], channel: Int) -> u16 {
  require 0 <= channel < frame.size

  if role(pairs, channel) is :coarse(fine) and 0 <= fine < frame.size {
    256 * u16(frame[channel]) + frame[fine]
  } else {
    frame[channel]
  }
}

// Returns whether a channel is a pair's coarse byte, its fine byte, or neither.
pub spec fn role(pairs: [ChannelPair], channel: Int) -> Role {
  claim match result {
    :single => every pair in pairs { not uses(pair, channel) }
    :coarse(fine) => any pair in pairs { pair.coarse == channel and pair.fine == fine }
    :fine(coarse) => any pair in pairs { pair.coarse == coarse and pair.fine == channel }
  }

  pair = pairs.last() else return :single
  if channel == pair.coarse { return :coarse(pair.fine) }
  if channel == pair.fine { return :fine(pair.coarse) }
  role(pairs[..pairs.size - 1], channel)
}

// Returns a channel's level at `time`. For a coarse channel, that's its pair's value.
pub spec fn level(show: Show, channel: Int, time: Int) -> Int {
  require 0 <= channel < show.opening.size

  opening = level_in(show.opening, show.pairs, channel)
  level_after(opening, in_time_order(moves(show, channel)), time)
}

// The latest move to have begun takes the channel from wherever the earlier ones had brought it.
pub spec fn level_after(opening: u16, moves: [Move], time: Int) -> Int {
  claim 0 <= result <= 65_535

  latest = moves.last() else return opening
  earlier = moves[..moves.size - 1]
  if time < latest.start { return level_after(opening, earlier, time) }

  from = level_after(opening, earlier, latest.start)
  duration = if latest.level > from { latest.rise } else { latest.fall }
  on_line(from, latest.level, duration, time - latest.start)
}

// Returns the nearest whole level on a straight line. A half goes toward the target.
pub spec fn on_line(from: Int, to: Int, duration: Int, elapsed: Int) -> Int {
  require elapsed >= 0
  claim min(from, to) <= result <= max(from, to)

  if elapsed >= duration { return to }

  moved = (2 * (to - from).abs() * elapsed + duration) / (2 * duration)
  if to > from { from + moved } else { from - moved }
}

// Moves that begin at the same moment stay in the order that they were listed.
pub spec fn in_time_order(moves: [Move]) -> [Move] {
  claim result.sorted((a, b) => a.start < b.start) and is_permutation(result, moves)

  last = moves.last() else return []
  others = in_time_order(moves[..moves.size - 1])
  at = first_after(others, last.start)
  others[..at] + [last] + others[at..]
}

pub spec fn first_after(moves: [Move], time: Int) -> Int {
  moves.find_where(move => move.start > time) else moves.size
}

// Returns all that a show tells one channel to do: first the cues, and then the chases.
pub spec fn moves(show: Show, channel: Int) -> [Move] {
  cue_moves(show.cues, channel) + chase_moves(show.chases, channel)
}

pub spec fn cue_moves(cues: [Cue], channel: Int) -> [Move] {
  cues.flat_map(cue => go(cue.parts, cue.time, channel))
}

pub spec fn chase_moves(chases: [Chase], channel: Int) -> [Move] {
  chases.flat_map(chase => beat_moves(chase, chase.beats.size, channel))
}

// Returns the moves of a chase's first `count` beats, which play its steps in turn.
pub spec fn beat_moves(chase: Chase, count: Int, channel: Int) -> [Move] {
  if chase.steps.is_empty() or not 0 < count <= chase.beats.size { return [] }

  step = chase.steps[(count - 1) % chase.steps.size]
  beat_moves(chase, count - 1, channel) + go(step.parts, chase.beats[count - 1], channel)
}

// Returns the moves of a cue or a step that's played at `time`.
pub spec fn go(parts: [Part], time: Millis, channel: Int) -> [Move] {
  parts.flat_map(part => {
    part.targets.filter(target => target.channel == channel).map(target => {
      Move { start: time + part.delay, rise: part.rise, fall: part.fall, level: target.level }
    })
  })
}

pub spec fn is_playable(show: Show) -> Bool {
  are_sound(show.pairs, show.opening.size) and respects_pairs(show) and has_moves(show)
}

// Says that each channel of each pair is one of the `count` in a frame, and is only used once.
pub spec fn are_sound(pairs: [ChannelPair], count: Int) -> Bool {
  every at, pair in pairs {
    0 <= pair.coarse < count
      and 0 <= pair.fine < count
      and pair.coarse != pair.fine
      and every earlier in 0..at {
        not uses(pairs[earlier], pair.coarse) and not uses(pairs[earlier], pair.fine)
      }
  }
}

pub spec fn uses(pair: ChannelPair, channel: Int) -> Bool {
  pair.coarse == channel or pair.fine == channel
}

// Says that nothing names a fine channel, and that only a pair is sent above 255.
pub spec fn respects_pairs(show: Show) -> Bool {
  (every cue in show.cues { suit_pairs(cue.parts, show.pairs) })
    and (every chase in show.chases {
      every step in chase.steps { suit_pairs(step.parts, show.pairs) }
    })
    and every interruption in show.interruptions {
      every channel in interruption.channels { role(show.pairs, channel) is not :fine(_) }
    }
}

pub spec fn suit_pairs(parts: [Part], pairs: [ChannelPair]) -> Bool {
  every part in parts {
    every target in part.targets {
      match role(pairs, target.channel) {
        :single => target.level <= 255
        :coarse(_) => true
        :fine(_) => false
      }
    }
  }
}

// Says that each chase has a step, and that whatever is played names only the show's channels.
pub spec fn has_moves(show: Show) -> Bool {
  (every cue in show.cues { names_channels_below(cue.parts, show.opening.size) })
    and every chase in show.chases { is_playable_chase(chase, show.opening.size) }
}

pub spec fn is_playable_chase(chase: Chase, count: Int) -> Bool {
  not chase.steps.is_empty() and every beat in 0..chase.beats.size {
    names_channels_below(chase.steps[beat % chase.steps.size].parts, count)
  }
}

pub spec fn names_channels_below(parts: [Part], count: Int) -> Bool {
  every part in parts {
    every target in part.targets { target.channel < count }
  }
}
