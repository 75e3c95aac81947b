// Turns a recorded stream of stage light levels back into editable cues.

import ./src/player
import ./src/recording
import ./src/check
