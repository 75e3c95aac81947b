fn stamped(stamps: [Int]) -> Recording {
  var recording = Recording([:fader])
  for stamp in stamps { recording.push(stamp, [0]) }

  recording
}

test "the first frame keeps its stamp, and each gap is the nearest number of ticks" {
  expect corrected_times(stamped([3, 26, 57, 76, 154, 178]), 25_000) == [3, 28, 53, 78, 153, 178]
}

test "a corrected time is to the nearest millisecond, and that rounding doesn't add up" {
  expect corrected_times(stamped([0, 25, 46, 70, 91, 114]), 22_727) == [0, 23, 45, 68, 91, 114]
}

test "half a tick goes up, and so does half a millisecond" {
  expect corrected_times(stamped([0, 30, 50]), 20_000) == [0, 40, 60]
  expect corrected_times(stamped([0, 30, 50]), 20_001) == [0, 20, 40]
  expect corrected_times(stamped([0, 22, 45]), 22_500) == [0, 23, 45]
  expect corrected_times(stamped([0, 22, 45]), 22_499) == [0, 22, 45]
}

test "frames that are alike, and less than half a tick apart, have one time" {
  expect corrected_times(stamped([0, 25, 37, 50]), 25_000) == [0, 25, 25, 50]
}

test "a tick is from 1,000 to 1,000,000 microseconds, even with one frame or none" {
  stamps: List<Int> = each([], [7], [7, 1007])
  expect corrected_times(stamped(stamps), each(1000, 1_000_000)).map(time => Int(time)) == stamps

  tick = each(Int.min_value(), -25_000, 0, 999, 1_000_001, Int.max_value())
  expect corrected_times(stamped(stamps), tick) fails :out_of_range
}

test "a tick is wrong if the length is off by more than 2% and a tick, either way" {
  // 2% of 1,250 ms and a tick make just 50 ms, which is two frames too few or too many.
  frames = each(48, 52)
  fitting = List.filled_by(frames + 1, at => 500 + at * 1250 / frames)
  expect corrected_times(stamped(fitting), 25_000).last() == 500 + 25 * frames

  end = if frames == 48 { 1751 } else { 1749 }
  expect corrected_times(stamped(fitting[..frames].list() + [end]), 25_000) fails :wrong
}

test "stamps may be as far apart as the clock allows, but no time is put past its end" {
  expect corrected_times(stamped([0, max_time]), 1000) == [0, max_time]
  expect corrected_times(stamped([max_time - 25, max_time]), 25_000) == [max_time - 25, max_time]
  expect corrected_times(stamped([max_time - 24, max_time]), 25_000) fails :too_late
  expect corrected_times(stamped([0, max_time]), 1_000_000) fails :too_late
}
