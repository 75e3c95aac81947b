import ./show { Millis }

// The choices that the recording can't make for itself.
pub data Settings {
  // How far a replayed level may be from the recorded one. Consoles differ in how they round, so 2
  // gives much tidier cues than 0. For a pair, a level is 256 of its values.
  tolerance: u8,
  // A level is steady, and has to be replayed exactly, if the channel shows no other level within
  // this time before or after it. 250 suits most shows.
  settle: Millis,
  // The longest delay within a cue. A fade that begins any later begins a new cue.
  max_delay: Millis,
}
