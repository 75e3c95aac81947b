// One channel's move from one level to another. A pair's levels here are its 16-bit values.

import ./meaning
import ./show { Millis }

// What the search takes to have played a fade. That's the cue list, or else one of the chases.
pub type Playback = u32

pub const cue_list: Playback = 0

pub data Fade { start: Int, duration: Millis, from: u16, to: u16, playback: Playback = cue_list }

pub fn Fade.end(self) -> Int { @start + @duration }

pub fn Fade.middle(self) -> Int { @start + @duration / 2 }

pub fn Fade.is_rising(self) -> Bool { @to > @from }

// Returns how many levels the fade crosses.
pub fn Fade.height(self) -> Int { (Int(@to) - Int(@from)).abs() }

// Returns how long the fade takes to cross one level. Its start and its end are only known to about
// that much, since the first and last half levels don't show.
pub fn Fade.level_time(self) -> Int { Int(@duration).ceil_div(max(@height(), 1)) }

// Returns the change in level in each millisecond. The fade can't be a snap.
pub fn Fade.slope(self) -> F64 { (F64(@to) - F64(@from)) / F64(@duration) }

// Returns when the fade first shows its target.
pub fn Fade.arrival(self) -> Int { @end() - @duration / max(2 * @height(), 1) }

// Says that `whole` is the nearest whole number to a fraction, or the greater of two that tie.
spec fn is_nearest(whole: Int, numerator: Int, denominator: Int) -> Bool {
  -denominator < 2 * (whole * denominator - numerator) <= denominator
}

// Returns the level at `time`, to the nearest whole level. A half goes toward the target.
pub fn Fade.level(self, time: Int) -> u16 {
  // A fade never overshoots, and it's on its target once its time is up.
  claim min(@from, @to) <= result <= max(@from, @to)
  claim if time >= @start + @duration { result == @to }

  // It hasn't moved before its start, and from there to its end it keeps to a straight line.
  claim if time < @start { result == @from }
  claim if @start <= time < @start + @duration {
    (moved, height) = ((Int(result) - Int(@from)).abs(), (Int(@to) - Int(@from)).abs())
    is_nearest(moved, height * (time - @start), @duration)
  }

  claim if time >= @start {
    result == meaning.on_line(@from, @to, @duration, time - @start)
  }

  if time >= @end() { return @to }
  if time <= @start { return @from }

  moved = Int((u64(@height()) * u64(time - @start) + u64(@duration / 2)) / u64(@duration))
  u16(if @to > @from { @from + moved } else { @from - moved })
}

// Returns a channel's level at `time`, given its fades in order. The latest to have begun wins.
pub fn level_at(opening: u16, fades: [Fade], time: Int) -> u16 {
  begun = fades.partition_point(fade => fade.start <= time)
  if begun == 0 { opening } else { fades[begun - 1].level(time) }
}
