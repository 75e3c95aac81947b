// Turns a show's cues and chases into a list of moves for each channel.

import ./meaning
import ./pairs { BadPair }
import ./show { Chase, Millis, Part, Show, max_time }

// Why a show can't be played.
pub type BadShow =
  | unknown_channel(Size)
  | chase_without_steps
  | bad_pair(BadPair)
  | fine_channel(Size)
  | level_too_high(Size)

// A cue's time, and a delay after it.
pub type Start = Int where 0 <= it <= 2 * max_time

// An order to one channel. Whether it's a rise or a fall depends on the orders before it.
pub data Move { start: Start, rise: Millis, fall: Millis, level: u16 }

pub fn moves_by_channel(show: Show) -> List<List<Move>> fails BadShow {
  claim succeeds == meaning.has_moves(show)
  claim if succeeds {
    result.size == show.opening.size
      and every channel, moves in result { moves == meaning.moves(show, channel) }
  }

  var moves = List.filled(show.opening.size, List<Move>())
  for at, cue in show.cues {
    invariant every channel in 0..moves.size {
      moves[channel] == meaning.cue_moves(show.cues[..at], channel)
    }

    add_parts(edit moves, cue.time, cue.parts)
  }

  for at, chase in show.chases {
    invariant every channel in 0..moves.size {
      moves[channel]
        == meaning.cue_moves(show.cues, channel) + meaning.chase_moves(show.chases[..at], channel)
    }

    add_chase(edit moves, chase)
  }

  moves
}

fn add_chase(edit moves: [List<Move>], chase: Chase) fails BadShow {
  claim succeeds == meaning.is_playable_chase(chase, moves.size)
  claim if succeeds {
    every channel in 0..moves.size {
      moves[channel] == (old moves)[channel] + meaning.beat_moves(chase, chase.beats.size, channel)
    }
  }

  if chase.steps.is_empty() { fail :chase_without_steps }
  for at, beat in chase.beats {
    add_parts(edit moves, beat, chase.steps[at % chase.steps.size].parts)
  }
}

fn add_parts(edit moves: [List<Move>], time: Millis, parts: [Part]) fails BadShow {
  claim succeeds == meaning.names_channels_below(parts, moves.size)
  claim if succeeds {
    every channel in 0..moves.size {
      moves[channel] == (old moves)[channel] + meaning.go(parts, time, channel)
    }
  }

  for part in parts {
    for target in part.targets {
      edit channel = moves.get(target.channel) else fail :unknown_channel(target.channel)
      channel.push(Move {
        start: time + part.delay,
        rise: part.rise,
        fall: part.fall,
        level: target.level,
      })
    }
  }
}

pub fn sorted_by_start(moves: [Move]) -> List<Move> {
  claim result == meaning.in_time_order(moves)

  ordered = moves.sorted_by(move => move.start)

  // Both orders are sorted and stable, and there's only one such order.
  spec wanted = meaning.in_time_order(moves)
  proof keeps_ties_by_indexes(wanted, moves, origins(moves), (a, b) => a.start < b.start)
  proof stable_sorts_agree(ordered, wanted, moves, (a, b) => a.start < b.start)
  ordered
}

// Returns where each item of `in_time_order(moves)` came from.
spec fn origins(moves: [Move]) -> [Int] {
  spec ordered = meaning.in_time_order(moves)
  claim result.size == moves.size
  claim every at, origin in result { 0 <= origin < moves.size and ordered[at] == moves[origin] }
  claim every origin: Int { result.count_of(origin) == Int(0 <= origin < moves.size) }
  claim every later in 0..moves.size {
    every at in 0..later {
      result[at] < result[later] or ordered[at].start != ordered[later].start
    }
  }

  last = moves.last() else return []
  others = moves[..moves.size - 1]
  at = meaning.first_after(meaning.in_time_order(others), last.start)
  origins(others)[..at] + [others.size] + origins(others)[at..]
}
