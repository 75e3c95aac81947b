// Finds how often the console works out a frame, and where it didn't send one.
//
// Many consoles send a change at once, repeat it a few times at their full rate, and then go quiet.
// So the time before a change says nothing of their rate, and the levels lasted through it. That
// isn't so of frames that were lost, which may hide the start of a fade.

import ./show { Millis }

// A quiet console has to repeat each change this often. Any later gap may be a silence.
const least_repeats = 2

// It takes this many silences to tell a quiet console from a recorder that missed some frames.
const least_silences = 3

pub data Pace {
  // The usual time between frames, at the full rate.
  gap: Int,
  // For each change that broke a silence, a time about a frame before it, when the console still
  // had the old levels. They're in order.
  unsent: List<Millis>,
}

// The time up to a frame, from the one before. By then the levels had been sent again `repeats`
// times. The gap `ends_look` if the frame has other levels, or is the last.
type Gap { end: Int, length: Int, repeats: Int, ends_look: Bool }

// `changes` says which frames differ from the one before.
pub fn find_pace(changes: [Bool], times: [Millis]) -> Pace {
  gaps = gaps_in(changes, times)
  after_changes = gaps.filter(gap => gap.repeats == 0).map(gap => gap.length).sorted()
  usual = after_changes.get(after_changes.size / 2) else 0
  Pace { gap: usual, unsent: unsent_frames(gaps) }
}

fn gaps_in(changes: [Bool], times: [Millis]) -> List<Gap> {
  // The opening look may have been up for any length of time, so it counts as the most repeated.
  var gaps = List<Gap>(), repeats = Int(times.size)
  for frame in 1..times.size {
    ends_look = changes[frame] or frame == times.size - 1
    gaps.push(Gap {
      end: times[frame],
      length: times[frame] - times[frame - 1],
      repeats,
      ends_look,
    })

    repeats = if changes[frame] { 0 } else { repeats + 1 }
  }

  gaps
}

fn unsent_frames(gaps: [Gap]) -> List<Millis> {
  // If a repeat came late or was lost, then so may a change have been.
  longest =
    gaps.filter(gap => gap.repeats < least_repeats).map(gap => gap.length).max() else return []
  silences = gaps.filter(gap => gap.is_silence(longest))
  if silences.size < least_silences { return [] }

  // A console that has gone quiet stays so until the next change. After a lost frame, the rest come
  // at the full rate again.
  fewest = silences.map(gap => gap.repeats).min() else panic("there are silences")
  var silent = 0, busy = 0
  for gap in gaps {
    if gap.repeats <= fewest { continue }

    if gap.is_silence(longest) {
      silent += gap.length
    } else if not gap.ends_look {
      busy += gap.length
    }
  }

  if busy > silent { return [] }
  silences.filter(gap => gap.ends_look).map(gap => Millis(gap.end - longest))
}

// Returns whether there's room for another frame in the gap, if frames are `longest` apart at most.
fn Gap.is_silence(self, longest: Int) -> Bool { 2 * @length > 3 * longest }
