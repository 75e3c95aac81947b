// Divides one channel's recording into straight fades.
//
// It's first cut wherever it turns around or rests. A leg that one line won't fit is cut at a hold
// or a corner, again and again if need be. That always ends, since one change of level is a snap.

import ./fade { Fade }
import ./lane { Lane, Plateau, level_count }
import ./line { clear_height, fit_between, fit_line, is_straight }
import ./show { Millis }

// How many plateaus past a corner a cut may fall, if the corner is a gentle one.
pub const corner_reach = 10

// A fade, and the plateau that it leaves. If its two levels are the same, no fade is needed there.
type Piece { begin: Size, fade: Fade }

// Each of the plateaus `holds` is reached by a snap, however small. No fade passes one of `rests`.
pub fn fit_ramps(lane: Lane, holds: Set<Int>, rests: [Int]) -> List<Fade> {
  var leg_ends = find_legs(lane).map(end => Int(end)) + rests
  for hold in holds { leg_ends.extend([hold - 1, hold]) }

  var pieces = List<Piece>(), begin = 0, furthest = 0
  for leg_end in leg_ends.sorted() {
    if leg_end == begin { continue }

    if holds.has(leg_end) {
      from = pieces.last()?.fade.to else lane.opening()
      pieces.push(Piece { begin, fade: Fade { ..lane.snap_to(leg_end), from } })
      begin = leg_end
      continue
    }

    first_of_leg = pieces.size
    var ends: List<Int> = [leg_end]
    while ends.last() is some(end) {
      if fit_piece(lane, pieces, begin, end) is some(piece) {
        pieces.push(piece)
        join_last_pieces(lane, edit pieces, first_of_leg, end)

        // A cut is only moved once, or the next piece could join this one and move it back forever.
        begin = if furthest < end < leg_end {
          end_at_corner(lane, edit pieces, end, leg_end)
        } else {
          end
        }

        furthest = max(furthest, end)
        while ends.last() is some(next) and next <= max(begin, end) { ends.pop() }
      } else if end == leg_end
          and pieces.size == first_of_leg
          and try_from_peak(lane, edit pieces, begin, end) {
        begin = end
        break
      } else {
        ends.push(begin + find_cut(lane, lane.plateaus[begin..=end]))
      }
    }
  }

  pieces.map(piece => piece.fade).filter(fade => fade.from != fade.to)
}

// Returns the plateaus that end each leg, which are the turns and the rests between them.
fn find_legs(lane: Lane) -> List<Size> {
  var ends = List<Size>(), begin = 0
  for turn in find_turns(lane.plateaus, lane.leeway()) {
    for at in begin + 1..turn {
      if is_rest(lane, lane.plateaus[begin..=turn], at - begin) { ends.push(at) }
    }

    ends.push(turn)
    begin = turn
  }

  ends
}

// Returns whether one straight fade ends at this inner plateau, and another sets out after a pause.
// If they have about the same speed, the tolerance would let one line pass through both.
fn is_rest(lane: Lane, plateaus: [Plateau], at: Size) -> Bool {
  (first, last) = (max(at - corner_reach, 0), min(at + corner_reach, plateaus.size - 1))
  rest = plateaus[at]

  // The steps of one fade differ by a frame at most, and the margin allows for late frames.
  [at - 1, at + 1].all(side => {
    not first < side < last or 4 * (rest.last - rest.first) > 5 * length(plateaus, side)
  })
    and [first, last].all(far => distance(plateaus[far], rest) >= clear_height)
    and is_straight(lane, plateaus[first..=at])
    and is_straight(lane, plateaus[at..=last])
    and not is_straight(lane, plateaus[first..=last])
}

// Returns the plateaus where the channel turns around, and its last. A wobble within the tolerance
// isn't a turn.
fn find_turns(plateaus: [Plateau], tolerance: Int) -> List<Size> {
  var turns = List<Size>(), extreme = 0, direction = 0
  for at, plateau in plateaus {
    change = Int(plateau.level) - Int(plateaus[extreme].level)
    if change * direction > 0 {
      extreme = at
    } else if change.abs() > tolerance {
      if extreme > 0 { turns.push(extreme) }
      (extreme, direction) = (at, change.sign())
    }
  }

  if extreme > 0 { turns.push(extreme) }
  if extreme < plateaus.size - 1 { turns.push(plateaus.size - 1) }
  turns
}

// Returns one piece to follow `before`, from the plateau `begin` to the plateau `end`.
fn fit_piece(lane: Lane, before: [Piece], begin: Size, end: Size) -> Piece? {
  (first, goal) = (lane.plateaus[begin], lane.plateaus[end])
  from = before.last()?.fade.to else lane.opening()

  // The piece before may have arrived between two frames, and this one may set out at once.
  earliest = if before.last() is some(piece) {
    arrival = piece.fade.arrival().clamp(lane.plateaus[begin - 1].last + 1, first.first)
    max(arrival, piece.fade.start + 1)
  } else {
    first.first
  }

  still = Fade { start: first.first, duration: 0, from, to: from }
  if lane.accepts(still, first.first, goal.last) { return Piece { begin, fade: still } }
  if from == goal.level { return none }

  if end == begin + 1 {
    return Piece { begin, fade: Fade { start: goal.first, duration: 0, from, to: goal.level } }
  }

  if ends_in_snap(lane.plateaus, before, begin, end) { return none }
  Piece { begin, fade: try fit_line(lane, lane.plateaus[begin..=end], from, earliest) }
}

// A pair's steep fade may turn back from full or out between two frames. From the nearest level
// that a frame shows, no whole number of milliseconds need suit it. This sends the last piece on to
// its limit and adds one from there, if the two replay their plateaus.
fn try_from_peak(lane: Lane, edit pieces: List<Piece>, begin: Size, end: Size) -> Bool {
  last = pieces.last() else return false
  (limit, goal) = (lane.limit(last.fade), lane.plateaus[end])
  if not lane.is_pair() or last.fade.duration == 0 or last.fade.to == limit { return false }

  whole = fit_between(lane.plateaus[last.begin..=begin], last.fade.from, limit) else return false
  out = fit_between(lane.plateaus[begin..=end], limit, goal.level) else return false
  duration = Millis.of(min(whole.end(), out.start) - last.fade.start) else return false
  into = Fade { ..last.fade, duration, to: limit }
  replays = duration > 0
    and lane.accepts(into, into.start, out.start - 1)
    and lane.accepts(out, out.start, goal.first)
    and out.level(goal.first) == goal.level
  if replays {
    pieces[pieces.size - 1].fade = into
    pieces.push(Piece { begin, fade: out })
  }

  replays
}

// Returns whether these plateaus are the last few steps of a running fade, and then a jump between
// two frames. The tolerance would let them pass for one very short fade.
fn ends_in_snap(plateaus: [Plateau], before: [Piece], begin: Size, end: Size) -> Bool {
  (first, last_step, goal) = (plateaus[begin], plateaus[end - 1], plateaus[end])
  jump = distance(last_step, goal)
  if jump < clear_height or jump <= 4 * distance(first, last_step) { return false }

  // Just one frame on the way may be the start of a short fade, unless the channel was under way.
  plateaus[begin + 1].first < last_step.last
    or (before.last() is some(piece)
      and piece.fade.duration > 0
      and piece.fade.is_rising() == (goal.level > first.level)
      and not is_hold(plateaus, begin))
}

fn distance(a: Plateau, b: Plateau) -> Int { (Int(a.level) - Int(b.level)).abs() }

// The tolerance lets a piece end a few levels from a corner, which bends both it and the next. This
// ends the last piece where the frames leave its line, and returns the plateau that it reaches.
fn end_at_corner(lane: Lane, edit pieces: List<Piece>, end: Size, leg_end: Size) -> Size {
  kept = pieces.size - 1
  Piece { begin, fade } = pieces[kept]
  if fade.duration == 0 or fade.height() < clear_height { return end }
  if not changes_speed(fade, lane.plateaus[end..=leg_end]) { return end }

  corner = begin + (find_corner(lane, lane.plateaus[begin..=leg_end], end - begin) else return end)
  if corner != end {
    pieces[kept] = fit_piece(lane, pieces[..kept], begin, corner) else return end
  }

  corner
}

// Returns whether the channel goes on from `fade` much faster or slower.
fn changes_speed(fade: Fade, onward: [Plateau]) -> Bool {
  (first, last) = (onward[0], onward[min(2 * corner_reach, onward.size - 1)])
  ratio = F64(distance(first, last)) / F64(last.first - first.first) / fade.slope().abs()
  not 0.7 < ratio < 1.4
}

// Returns the inner plateau near `cut` at which one straight line gives way to another. A curve has
// none.
fn find_corner(lane: Lane, plateaus: [Plateau], cut: Int) -> Size? {
  var corner = if is_straight(lane, plateaus[..=cut]) { cut } else { max(cut - corner_reach, 1) }
  if corner < cut and not is_straight(lane, plateaus[..=corner]) { return none }
  while corner + 2 < plateaus.size and is_straight(lane, plateaus[..=corner + 1]) { corner += 1 }

  is_clear = distance(plateaus[0], plateaus[corner]) >= clear_height
    and is_straight(lane, plateaus[corner + 1..].first_items(2 * corner_reach))
  if is_clear { corner } else { none }
}

// A cut may have fallen in the middle of a fade, and this mends it.
fn join_last_pieces(lane: Lane, edit pieces: List<Piece>, first_of_leg: Size, end: Size) {
  while pieces.size - first_of_leg >= 2 {
    kept = pieces.size - 2
    joined = fit_piece(lane, pieces[..kept], pieces[kept].begin, end) else return
    pieces.truncate(kept)
    pieces.push(joined)
  }
}

// Returns the inner plateau to cut at. That's the longest hold, if there is one, so that a level
// that was only held briefly still becomes a target. Otherwise it's the sharpest corner.
fn find_cut(lane: Lane, plateaus: [Plateau]) -> Size {
  require plateaus.size >= 3

  // Cutting a long noisy leg near its ends, a little at a time, would take quadratic time.
  margin = if plateaus.size > level_count { plateaus.size / 4 } else { 1 }
  inner = List.filled_by(plateaus.size - 2 * margin, at => margin + at)

  holds = inner.filter(at => is_hold(plateaus, at))
  cut = holds.max_by(at => length(plateaus, at))
    else (if margin > 1 and lane.is_pair() { sharp_corner(lane, plateaus) } else { none })
    else inner.max_by(at => bend(plateaus, at))
  cut else panic("there's an inner plateau")
}

// A pair's leg may be long without any noise, and have a corner near one end. This returns the
// sharpest, if it's a level further off the line than a wobble could be.
fn sharp_corner(lane: Lane, plateaus: [Plateau]) -> Int? {
  at = try List.filled_by(plateaus.size - 2, at => at + 1).max_by(at => bend(plateaus, at))
  span = plateaus[plateaus.size - 1].first - plateaus[0].last
  if bend(plateaus, at) > i128(lane.leeway() + lane.level_size) * span { at } else { none }
}

pub fn length(plateaus: [Plateau], at: Size) -> Int { plateaus[at + 1].first - plateaus[at].first }

// One step of a fade can have twice as many frames as the next, but no more.
fn is_hold(plateaus: [Plateau], at: Size) -> Bool {
  [at - 1, at + 1].all(side => {
    not 0 < side < plateaus.size - 1 or length(plateaus, at) > 3 * length(plateaus, side)
  })
}

// Measures how far a plateau is from a straight line between the outer two, times their span.
fn bend(plateaus: [Plateau], at: Size) -> i128 {
  (first, plateau, goal) = (plateaus[0], plateaus[at], plateaus[plateaus.size - 1])
  height = i128(goal.level) - i128(first.level)
  risen = (i128(plateau.level) - i128(first.level)) * (goal.first - first.last)
  max(
    (risen - height * (plateau.first - first.last)).abs(),
    (risen - height * (plateau.last - first.last)).abs(),
  )
}
