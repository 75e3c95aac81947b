// Turns a recorded stream of stage light levels back into editable cues.

import ./src/check
import ./src/player { Player }
import ./src/recording { Recording }
import ./src/search { find_show }
import ./src/settings { Settings }
import ./src/show { Show }

// Why there are no cues. `failed_check` means a bug in this library: it found cues that don't
// replay the recording, and won't hand them over.
pub type RecoveryError = no_frames | failed_check

// Returns the cues for the frames so far. The recording is left as it is, so it can be recovered
// again with other settings, or given more frames.
export fn recover(recording: Recording, settings: Settings) -> Show fails RecoveryError {
  claim if succeeds { check.replays(Player(result), recording, settings) }
  claim if succeeds { check.never_fades_a_selector(result, recording.kinds) }

  if recording.times.is_empty() { fail :no_frames }

  found = find_show(recording, settings)
  replay = Player(found) catch _ { fail :failed_check }
  if not check.check_replay(replay, recording, settings) { fail :failed_check }
  if not check.check_selectors(found, recording.kinds) { fail :failed_check }
  found
}
