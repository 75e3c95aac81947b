// Turns a recorded stream of stage light levels back into editable cues.

import ./src/chases { has_three_loops }
import ./src/check
import ./src/cues { are_apart }
import ./src/form
import ./src/recording { Recording }
import ./src/search { find_show, find_show_from_start }
import ./src/settings { Settings }
import ./src/show { Show }
import ./src/slots
import ./src/tick { BadTick, corrected }

// Why there are no cues. `failed_check` means a bug in this library: it found cues that break
// one of its promises, and won't hand them over.
pub type RecoveryError = no_frames | failed_check

// Returns the cues for the frames so far. The recording is left as it is, so it can be recovered
// again with other settings, or given more frames.
export fn recover(recording: Recording, settings: Settings) -> Show fails RecoveryError {
  claim if succeeds { check.replays(result, recording, settings) }
  claim if succeeds { check.never_fades_a_selector(result, recording.kinds) }
  claim if succeeds { slots.snaps_to_true_slots(result, recording) }
  claim if succeeds { slots.shows_true_slots(result, recording) }
  claim if succeeds { form.is_well_formed(result, recording) }

  // These are proved of the search itself, so they need no check.
  claim if succeeds { are_apart(result.cues, settings.max_delay) }
  claim if succeeds {
    every chase in result.chases { has_three_loops(chase) }
  }

  // Cues are only withheld if there are no frames, or the search found some that break a promise.
  // tests/promises.tests looks for a recording on which it does.
  claim (fails :no_frames) == recording.times.is_empty()
  claim if not recording.times.is_empty() and find_show(recording, settings) returns found {
    succeeds == check.keeps_promises(found, recording, settings)
  }

  if recording.times.is_empty() { fail :no_frames }

  found = find_show(recording, settings)
  if not check.passes(found, recording, settings) { fail :failed_check }
  proof check.selectors_stay_true(found, recording, settings)
  found
}

// Returns the cues as `recover` does, but in the times that `corrected_times` gives for the
// console's `tick`, in microseconds.
export fn recover_with_tick(recording: Recording, settings: Settings, tick: Int) -> Show
    fails BadTick | RecoveryError {
  // Every promise of `recover` holds for the corrected recording, which has all of the frames.
  claim if succeeds {
    corrected(recording, tick) returns on_tick
      and check.keeps_promises(result, on_tick, settings)
      and slots.shows_true_slots(result, on_tick)
  }

  claim if succeeds { are_apart(result.cues, settings.max_delay) }
  claim if succeeds {
    every chase in result.chases { has_three_loops(chase) }
  }

  // If the tick is taken, cues are only withheld for the reasons that `recover` has.
  claim (fails BadTick) == (corrected(recording, tick) fails)
  claim (fails :no_frames) == (recording.times.is_empty() and 1000 <= tick <= 1_000_000)
  claim if corrected(recording, tick) returns on_tick
      and not on_tick.times.is_empty()
      and find_show_from_start(on_tick, settings) returns found {
    succeeds == check.keeps_promises(found, on_tick, settings)
  }

  on_tick = corrected(recording, tick)
  if on_tick.times.is_empty() { fail :no_frames }

  found = find_show_from_start(on_tick, settings)
  if not check.passes(found, on_tick, settings) { fail :failed_check }
  proof check.selectors_stay_true(found, on_tick, settings)
  found
}
