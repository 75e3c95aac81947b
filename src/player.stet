// Plays a show, as a console would. It's proved to give the levels that meaning.stet describes.

import ./fade { Fade, level_at }
import ./meaning
import ./moves { BadShow, Move, Start, moves_by_channel, sorted_by_start }
import ./pairs { Role, find_roles }
import ./show { Part, Show }

// A show that's ready to give its levels at any time.
pub type Player { roles: List<Role>, channels: List<Playback> }

type Playback { opening: u16, fades: List<Fade> }
  claim every fade in @fades { Start.of(fade.start) is not none }

// Prepares a show, which may have been edited. Its cues needn't be in order. If two take a channel
// at the same moment, they act in the order that they're listed, and cues act before chases.
export fn Player.new(show: Show) -> Player fails BadShow {
  claim never panics
  claim succeeds == meaning.is_playable(show)
  claim if succeeds { result.plays(show) }

  roles = find_roles(show.pairs, show.opening.size) catch bad { fail :bad_pair(bad) }
  moves = moves_by_channel(show)
  check_roles(show, roles)
  channels = List.filled_by(moves.size, at => {
    byte = u16(show.opening[at])
    opening = if roles[at] is :coarse(fine) { 256 * byte + show.opening[fine] } else { byte }
    play(opening, moves[at])
  })

  Player { roles, channels }
}

fn check_roles(show: Show, roles: [Role]) fails BadShow {
  for cue in show.cues { check_targets(cue.parts, roles) }
  for chase in show.chases {
    for step in chase.steps { check_targets(step.parts, roles) }
  }

  for interruption in show.interruptions {
    for channel in interruption.channels {
      if roles.get(channel) is some(:fine(_)) { fail :fine_channel(channel) }
    }
  }
}

fn check_targets(parts: [Part], roles: [Role]) fails BadShow {
  for part in parts {
    for target in part.targets {
      match roles.get(target.channel) {
        some(:coarse(_)) => {}
        some(:fine(_)) => fail :fine_channel(target.channel)
        else => if target.level > 255 { fail :level_too_high(target.channel) }
      }
    }
  }
}

// Says that the player has the show's channels, and has a fade for each of their moves.
pub spec fn Player.plays(self, show: Show) -> Bool {
  @channels.size == show.opening.size and every channel, playback in @channels {
    moves = meaning.in_time_order(meaning.moves(show, channel))
    @roles[channel] == meaning.role(show.pairs, channel)
      and playback.opening == meaning.level_in(show.opening, show.pairs, channel)
      and follow(playback.fades, playback.opening, moves)
  }
}

spec fn follow(fades: [Fade], opening: u16, moves: [Move]) -> Bool {
  fades.size == moves.size and every at, fade in fades {
    move = moves[at]
    fade.start == move.start
      and fade.from == meaning.level_after(opening, moves[..at], move.start)
      and fade.to == move.level
      and fade.duration == if fade.to > fade.from { move.rise } else { move.fall }
  }
}

fn play(opening: u16, moves: [Move]) -> Playback {
  claim result.opening == opening and follow(result.fades, opening, meaning.in_time_order(moves))

  ordered = sorted_by_start(moves)
  var fades = List<Fade>()
  for at, move in ordered {
    invariant follow(fades, opening, ordered[..at])

    from = if fades.last() is some(running) { running.level(move.start) } else { opening }
    prove from == meaning.level_after(opening, ordered[..at], move.start)
    duration = if move.level > from { move.rise } else { move.fall }
    fades.push(Fade { start: move.start, duration, from, to: move.level })
  }

  Playback { opening, fades }
}

pub fn Player.channel_count(self) -> Size { @channels.size }

// For a coarse channel, this returns its pair's value.
pub fn Player.level(self, channel: Size, time: Int) -> u16 {
  require channel < @channel_count()
  claim never panics
  claim every show: Show {
    if @plays(show) { result == meaning.level(show, channel, time) }
  } by {
    fades_give_the_level(
      @channels[channel].fades,
      @channels[channel].opening,
      meaning.in_time_order(meaning.moves(show, channel)),
      time,
    )
  }

  level_at(@channels[channel].opening, @channels[channel].fades, time)
}

proof fn fades_give_the_level(fades: [Fade], opening: u16, moves: [Move], time: Int) {
  require follow(fades, opening, moves), moves.sorted((a, b) => a.start < b.start)
  claim every begun in 0..=fades.size {
    if (begun == 0 or fades[begun - 1].start <= time)
        and (begun == fades.size or time < fades[begun].start) {
      meaning.level_after(opening, moves, time)
        == if begun == 0 {
          Int(opening)
        } else {
          fade = fades[begun - 1]
          meaning.on_line(fade.from, fade.to, fade.duration, time - fade.start)
        }
    }
  } by {
    later_moves_wait(opening, moves, begun, time)
  }
}

proof fn later_moves_wait(opening: u16, moves: [Move], begun: Int, time: Int) {
  require 0 <= begun <= moves.size, every at in begun..moves.size { time < moves[at].start }
  claim meaning.level_after(opening, moves, time)
    == meaning.level_after(opening, moves[..begun], time)
}

// Returns every channel's byte at `time`.
export fn Player.frame(self, time: Int) -> List<u8> {
  claim never panics
  claim result.size == @channel_count()
  claim every show: Show {
    if @plays(show) { meaning.is_frame(show, time, result) }
  }

  List.filled_by(@channels.size, channel => match @roles[channel] {
    :single => u8(@level(channel, time))
    :coarse(_) => u8(@level(channel, time) / 256)
    :fine(coarse) => u8(@level(coarse, time) % 256)
  })
}

// Any show that's accepted is played as it's written, on every channel and at every moment.
pub proof fn plays_what_is_written(show: Show, time: Int) {
  claim if Player(show) returns player and player.frame(time) returns frame {
    meaning.is_frame(show, time, frame)
  }
}
