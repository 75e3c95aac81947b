// Plays a show, as a console would. This is what "replaying the cues" means.

import ./fade { Fade, level_at }
import ./show { Millis, Part, Show }

// Why a show can't be played.
pub type BadShow = unknown_channel(Size) | chase_without_steps

// A show that's ready to give its levels at any time.
pub type Player { channels: List<Playback> }

type Playback { opening: u8, fades: List<Fade> }

// An order to one channel. Whether it's a rise or a fall depends on the orders before it.
type Move { start: Int, rise: Millis, fall: Millis, level: u8 }

// Prepares a show, which may have been edited. Its cues needn't be in order. If two take a channel
// at the same moment, they act in the order that they're listed, and cues act before chases.
export fn Player.new(show: Show) -> Player fails BadShow {
  var moves = List.filled(show.opening.size, List<Move>())
  for cue in show.cues { add_moves(edit moves, cue.time, cue.parts) }
  for chase in show.chases {
    if chase.steps.is_empty() { fail :chase_without_steps }
    for at, beat in chase.beats {
      add_moves(edit moves, beat, chase.steps[at % chase.steps.size].parts)
    }
  }

  Player { channels: List.filled_by(moves.size, at => play(show.opening[at], moves[at])) }
}

fn add_moves(edit moves: [List<Move>], time: Millis, parts: [Part]) fails BadShow {
  for part in parts {
    for target in part.targets {
      edit channel = moves.get(target.channel) else fail :unknown_channel(target.channel)
      channel.push(Move {
        start: time + part.delay,
        rise: part.rise,
        fall: part.fall,
        level: target.level,
      })
    }
  }
}

fn play(opening: u8, moves: [Move]) -> Playback {
  var fades = List<Fade>()
  for move in moves.sorted_by(move => move.start) {
    from = if fades.last() is some(running) { running.level(move.start) } else { opening }
    duration = if move.level > from { move.rise } else { move.fall }
    fades.push(Fade { start: move.start, duration, from, to: move.level })
  }

  Playback { opening, fades }
}

pub fn Player.channel_count(self) -> Size { @channels.size }

pub fn Player.level(self, channel: Size, time: Int) -> u8 {
  require channel < @channel_count()

  level_at(@channels[channel].opening, @channels[channel].fades, time)
}

// Returns every channel's level at `time`.
export fn Player.frame(self, time: Int) -> List<u8> {
  claim result.size == @channel_count()
  claim every channel in 0..result.size { result[channel] == @level(channel, time) }

  List.filled_by(@channels.size, channel => @level(channel, time))
}
