// Plays a show, as a console would. It's proved to give the levels that meaning.stet describes.

import ./fade { Fade, level_at }
import ./meaning
import ./moves { BadShow, Move, Start, moves_by_channel, sorted_by_start }
import ./pairs { Role, find_roles }
import ./show { ChannelPair, Chase, Part, Show }

// A show that's ready to give its levels at any time.
pub type Player { pairs: List<ChannelPair>, channels: List<Playback> }
  claim meaning.are_sound(@pairs, @channels.size)

type Playback { opening: u16, fades: List<Fade> }
  claim every fade in @fades { Start.of(fade.start) is not none }

// Prepares a show, which may have been edited. Its cues needn't be in order. If two take a channel
// at the same moment, they act in the order that they're listed, and cues act before chases.
export fn Player.new(show: Show) -> Player fails BadShow {
  claim never panics
  claim succeeds == meaning.is_playable(show)
  claim if succeeds { result.plays(show) }

  roles = find_roles(show.pairs, show.opening.size) catch bad { fail :bad_pair(bad) }
  moves = moves_by_channel(show)
  check_roles(show, roles)
  channels = List.filled_by(moves.size, at => {
    byte = u16(show.opening[at])
    opening = if roles[at] is :coarse(fine) { 256 * byte + show.opening[fine] } else { byte }
    play(opening, moves[at])
  })

  Player { pairs: show.pairs, channels }
}

// Says that these are the roles of all of a show's channels.
spec fn are_roles(roles: [Role], pairs: [ChannelPair]) -> Bool {
  meaning.are_sound(pairs, roles.size)
    and every channel, role in roles { role == meaning.role(pairs, channel) }
}

fn check_roles(show: Show, roles: [Role]) fails BadShow {
  proved require are_roles(roles, show.pairs)
  claim succeeds == meaning.respects_pairs(show)

  for cue in show.cues { check_targets(cue.parts, roles, proof_only(show.pairs)) }
  for chase in show.chases {
    for step in chase.steps { check_targets(step.parts, roles, proof_only(show.pairs)) }
  }

  for interruption in show.interruptions {
    for channel in interruption.channels {
      if roles.get(channel) is some(:fine(_)) { fail :fine_channel(channel) }
    }
  }
}

fn check_targets(parts: [Part], roles: [Role], pairs: ProofOnly<List<ChannelPair>>) fails BadShow {
  proved require are_roles(roles, pairs)
  claim succeeds == meaning.suit_pairs(parts, pairs)

  for part in parts {
    for target in part.targets {
      match roles.get(target.channel) {
        some(:coarse(_)) => {}
        some(:fine(_)) => fail :fine_channel(target.channel)
        else => if target.level > 255 { fail :level_too_high(target.channel) }
      }
    }
  }
}

// Says that the player has the show's channels, and has a fade for each of their moves.
pub spec fn Player.plays(self, show: Show) -> Bool {
  @pairs == show.pairs
    and meaning.is_playable(show)
    and @channels.size == show.opening.size
    and every channel, playback in @channels {
      moves = meaning.in_time_order(meaning.moves(show, channel))
      playback.opening == meaning.level_in(show.opening, show.pairs, channel)
        and follow(playback.fades, playback.opening, moves)
    }
}

spec fn follow(fades: [Fade], opening: u16, moves: [Move]) -> Bool {
  fades.size == moves.size and every at, fade in fades {
    move = moves[at]
    fade.start == move.start
      and fade.from == meaning.level_after(opening, moves[..at], move.start)
      and fade.to == move.level
      and fade.duration == if fade.to > fade.from { move.rise } else { move.fall }
  }
}

fn play(opening: u16, moves: [Move]) -> Playback {
  claim result.opening == opening and follow(result.fades, opening, meaning.in_time_order(moves))

  ordered = sorted_by_start(moves)
  var fades = List<Fade>()
  for at, move in ordered {
    invariant follow(fades, opening, ordered[..at])

    from = if fades.last() is some(running) { running.level(move.start) } else { opening }
    prove from == meaning.level_after(opening, ordered[..at], move.start)
    duration = if move.level > from { move.rise } else { move.fall }
    fades.push(Fade { start: move.start, duration, from, to: move.level })
  }

  Playback { opening, fades }
}

pub fn Player.channel_count(self) -> Size { @channels.size }

// For a coarse channel, this returns its pair's value.
pub fn Player.level(self, channel: Size, time: Int) -> u16 {
  require channel < @channel_count()
  claim never panics
  claim every show: Show {
    if @plays(show) { result == meaning.level(show, channel, time) }
  } by {
    fades_give_the_level(
      @channels[channel].fades,
      @channels[channel].opening,
      meaning.in_time_order(meaning.moves(show, channel)),
      time,
    )
  }

  level_at(@channels[channel].opening, @channels[channel].fades, time)
}

proof fn fades_give_the_level(fades: [Fade], opening: u16, moves: [Move], time: Int) {
  require follow(fades, opening, moves), moves.sorted((a, b) => a.start < b.start)
  claim every begun in 0..=fades.size {
    if (begun == 0 or fades[begun - 1].start <= time)
        and (begun == fades.size or time < fades[begun].start) {
      meaning.level_after(opening, moves, time)
        == if begun == 0 {
          Int(opening)
        } else {
          fade = fades[begun - 1]
          meaning.on_line(fade.from, fade.to, fade.duration, time - fade.start)
        }
    }
  } by {
    later_moves_wait(opening, moves, begun, time)
  }
}

proof fn later_moves_wait(opening: u16, moves: [Move], begun: Int, time: Int) {
  require 0 <= begun <= moves.size, every at in begun..moves.size { time < moves[at].start }
  claim meaning.level_after(opening, moves, time)
    == meaning.level_after(opening, moves[..begun], time)
}

// Returns every channel's byte at `time`.
export fn Player.frame(self, time: Int) -> List<u8> {
  claim never panics
  claim result.size == @channel_count()
  claim every show: Show {
    if @plays(show) { meaning.is_frame(show, time, result) }
  } by {
    prove every channel in 0..@channels.size {
      if @plays(show) and meaning.role(show.pairs, channel) == :single {
        meaning.level(show, channel, time) <= 255
      }
    } by {
      fits_in_a_byte(show, channel, time)
    }
  }

  // Only a pair's value has more than this low byte.
  var frame = List.filled_by(@channels.size, channel => u8(@level(channel, time) % 256))
  for at, pair in @pairs {
    invariant every done in @pairs[..at] {
      256 * Int(frame[done.coarse]) + frame[done.fine] == @level(done.coarse, time)
    }

    invariant every channel in 0..frame.size {
      if meaning.role(@pairs, channel) == :single { frame[channel] == @level(channel, time) % 256 }
    }

    value = @level(pair.coarse, time)
    frame[pair.coarse] = u8(value / 256)
    frame[pair.fine] = u8(value % 256)
  }

  frame
}

proof fn fits_in_a_byte(show: Show, channel: Int, time: Int) {
  claim if meaning.respects_pairs(show)
      and 0 <= channel < show.opening.size
      and meaning.role(show.pairs, channel) == :single {
    meaning.level(show, channel, time) <= 255
  } by {
    prove every chase in show.chases {
      are_bytes(meaning.beat_moves(chase, chase.beats.size, channel))
    } by {
      beats_fit_in_a_byte(chase, chase.beats.size, show.pairs, channel)
    }

    prove are_bytes(meaning.moves(show, channel))
    stays_a_byte(show.opening[channel], meaning.in_time_order(meaning.moves(show, channel)), time)
  }
}

spec fn are_bytes(moves: [Move]) -> Bool {
  every move in moves { move.level <= 255 }
}

proof fn beats_fit_in_a_byte(chase: Chase, count: Int, pairs: [ChannelPair], channel: Int) {
  require meaning.role(pairs, channel) == :single
  require every step in chase.steps { meaning.suit_pairs(step.parts, pairs) }
  claim are_bytes(meaning.beat_moves(chase, count, channel))
}

proof fn stays_a_byte(opening: u8, moves: [Move], time: Int) {
  require are_bytes(moves)
  claim meaning.level_after(opening, moves, time) <= 255
}

// Any show that's accepted is played as it's written, on every channel and at every moment.
pub proof fn plays_what_is_written(show: Show, time: Int) {
  claim if Player(show) returns player and player.frame(time) returns frame {
    meaning.is_frame(show, time, frame)
  }
}

// A pair's two bytes always make up its one value, so it never jumps when the fine byte rolls over.
pub proof fn never_splits_a_pair(show: Show, time: Int) {
  claim if Player(show) returns player and player.frame(time) returns frame {
    every pair in show.pairs {
      256 * Int(frame[pair.coarse]) + frame[pair.fine] == meaning.level(show, pair.coarse, time)
    }
  }
}
