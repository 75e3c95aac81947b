// Checks that a selector is only sent to a slot that it was really on.
//
// A replay only looks at the recorded moments, so it would miss a snap to another slot and back
// between two frames. A color wheel would still spin for it.

import ./meaning
import ./moves { Move, moves_by_channel }
import ./recording { Recording, are_in_order }
import ./show { Millis, Show }

// Says that a channel was recorded on `slot` at `time`, or if no frame has that time, in the frame
// just before or just after it.
pub spec fn was_on(times: [Millis], levels: [u8], time: Int, slot: Int) -> Bool {
  levels.size == times.size and any frame in 0..times.size {
    levels[frame] == slot
      and (frame == 0 or times[frame - 1] < time)
      and (frame == times.size - 1 or time < times[frame + 1])
  }
}

// Says that at every moment, on a frame or not, each selector shows a slot that it was on.
pub spec fn shows_true_slots(show: Show, recording: Recording) -> Bool {
  every channel, kind in recording.kinds {
    if kind == :selector {
      stays_true(show, channel, recording.times, recording.tracks[channel].pushed())
    }
  }
}

pub spec fn stays_true(show: Show, channel: Size, times: [Millis], levels: [u8]) -> Bool {
  channel < show.opening.size and every time: Int {
    was_on(times, levels, time, meaning.level(show, channel, time))
  }
}

// Says that each move of a selector is a snap to a slot that it was on. That includes one that's
// overridden in the same millisecond, which no level would show.
pub spec fn snaps_to_true_slots(show: Show, recording: Recording) -> Bool {
  every channel, kind in recording.kinds {
    if kind == :selector {
      are_true_snaps(
        meaning.moves(show, channel),
        recording.times,
        recording.tracks[channel].pushed(),
      )
    }
  }
}

pub spec fn are_true_snaps(moves: [Move], times: [Millis], levels: [u8]) -> Bool {
  every move in moves {
    move.rise == 0 and move.fall == 0 and was_on(times, levels, move.start, move.level)
  }
}

pub fn check_slots(show: Show, recording: Recording) -> Bool {
  require show.opening.size == recording.kinds.size
  claim result == (meaning.has_moves(show) and snaps_to_true_slots(show, recording))

  moves = moves_by_channel(show) catch _ { return false }
  for channel, kind in recording.kinds {
    if kind == :selector
        and not check_snaps(moves[channel], recording.times, recording.tracks[channel].levels()) {
      return false
    }
  }

  true
}

fn check_snaps(moves: [Move], times: [Millis], levels: [u8]) -> Bool {
  proved require levels.size == times.size, are_in_order(times)
  claim result == are_true_snaps(moves, times, levels)

  moves.all(
    move => move.rise == 0
      and move.fall == 0
      and check_was_on(times, levels, move.start, move.level)
  )
}

fn check_was_on(times: [Millis], levels: [u8], time: Int, slot: u16) -> Bool {
  proved require levels.size == times.size, are_in_order(times)
  claim result == was_on(times, levels, time, slot)

  next = times.partition_point(each => each < time)
  levels.get(next) == slot or (times.get(next) != time and levels.get(next - 1) == slot)
}

// Snaps to true slots show only true slots, if they also give the opening look and each frame.
pub proof fn true_between_frames(show: Show, channel: Size, times: [Millis], levels: [u8]) {
  require channel < show.opening.size, levels.first() == show.opening[channel]
  require meaning.role(show.pairs, channel) == :single
  require levels.size == times.size, are_in_order(times)
  require are_true_snaps(meaning.moves(show, channel), times, levels)
  require every frame, time in times { meaning.level(show, channel, time) == levels[frame] }
  claim stays_true(show, channel, times, levels)

  opening = meaning.level_in(show.opening, show.pairs, channel)
  moves = meaning.in_time_order(meaning.moves(show, channel))
  prove are_true_snaps(moves, times, levels)
  prove every time: Int {
    was_on(times, levels, time, meaning.level(show, channel, time))
  } by {
    if times.find_last_where(each => each <= time) is some(frame) {
      only_snaps_change_it(opening, moves, times[frame], time)
    } else {
      only_snaps_change_it(opening, moves, min(time, -1), time)
      nothing_moves_before_zero(opening, moves, min(time, -1))
    }
  }
}

proof fn nothing_moves_before_zero(opening: u16, moves: [Move], time: Int) {
  require time < 0
  claim meaning.level_after(opening, moves, time) == opening
}

proof fn only_snaps_change_it(opening: u16, moves: [Move], since: Int, time: Int) {
  require every move in moves { move.rise == 0 and move.fall == 0 }

  spec level = meaning.level_after(opening, moves, time)
  claim if since <= time and level != meaning.level_after(opening, moves, since) {
    any move in moves { since < move.start <= time and move.level == level }
  }
}
