// Compares lists of beats, which are always in order.
//
// In each of these functions, `gap` is the usual time between frames.

import ./lane { Lane }
import ./repeats { Repeat, least_step }
import ./teams { is_most }

// Some fades that have one `start`. They were really played at `time`, give or take `doubt`.
pub data Beat { start: Int, time: Int, doubt: Int }

pub fn beats_of(repeat: Repeat, lanes: [Lane], gap: Int) -> List<Beat> {
  repeat.fades(lanes).map(fade => {
    start = fade.start
    if fade.duration > 0 {
      return Beat { start, time: start, doubt: gap / 4 + fade.level_time() / 2 }
    }

    // A snap came between two frames, and may have taken its start from something else. The frame
    // before may have been lost, but a console that's idle sends a change as soon as it can.
    (before, shown) = lanes[repeat.channel].frames_around_change(start) else (start - gap, start)
    doubt = min(shown - before, 2 * gap) / 2
    Beat { start, time: shown - doubt, doubt }
  })
}

// Returns the beats that are in any of the lists, each with the surest of its times.
pub fn merged(lists: [List<Beat>]) -> List<Beat> {
  var beats = lists.flatten().sorted_by(beat => (beat.start, beat.doubt))
  beats.dedup_by(beat => beat.start)
  beats
}

// Returns the beats that start from `first` to `last`, inclusive.
pub fn between(beats: [Beat], first: Int, last: Int) -> [Beat] {
  later = beats[beats.partition_point(beat => beat.start < first)..]
  later[..later.partition_point(beat => beat.start <= last)]
}

// Returns whether each of `beats` would be within a frame of a step, if `pass` had that many even
// `steps`. A pass runs from a beat to the same beat in the next loop.
pub fn fit_steps(beats: [Beat], pass: [Beat], steps: Int, gap: Int) -> Bool {
  wait = F64(pass[pass.size - 1].time - pass[0].time) / F64(steps)
  ends_doubt = max(pass[0].doubt, pass[pass.size - 1].doubt)
  beats.all(beat => {
    place = F64(beat.time - pass[0].time) / wait
    (place - place.round()).abs() * wait <= F64(max(gap, beat.doubt + ends_doubt))
  })
}

// Returns whether the beats of all the lists together are evenly spaced, for as long as they all
// run. That's judged a loop of `steps` at a time, since the speed may change.
pub fn are_even(lists: [List<Beat>], steps: Int) -> Bool {
  first = lists.map(beats => beats[0].start).max() else panic("there's a list")
  last = lists.map(beats => beats[beats.size - 1].start).min() else panic("there's a list")
  beats = merged(lists.map(each => between(each, first, last).list()))
  if beats.size <= steps { return false }

  var passes = 0, even = 0
  for begin in 0..beats.size - 1 by steps {
    passes += 1
    if suit_one_wait(beats[begin..].first_items(steps + 1)) { even += 1 }
  }

  is_most(even, passes)
}

fn suit_one_wait(beats: [Beat]) -> Bool {
  var shortest = 0, longest = Int.max_value()
  for at in 1..beats.size {
    (wait, doubt) = (beats[at].time - beats[at - 1].time, beats[at].doubt + beats[at - 1].doubt)
    (shortest, longest) = (max(shortest, wait - doubt), min(longest, wait + doubt))
  }

  shortest < longest
}

// Returns whether one of `others` is over a frame from one of `beats`, but surely under
// `least_step`.
pub fn is_crowded(beats: [Beat], others: [Beat], gap: Int) -> Bool {
  reach = least_step - gap - 1
  beats.any(beat => {
    between(others, beat.start - reach, beat.start + reach)
      .any(other => (other.start - beat.start).abs() > gap)
  })
}
