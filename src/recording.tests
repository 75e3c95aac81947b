import ./show { max_time }

test "a recording gives back the frames that were pushed" (frames: List<(u8, Bool)>) {
  var recording = Recording([:fader, :selector])
  for time, (level, is_on) in frames { recording.push(time, [level, u8(Int(is_on))]) }

  expect recording.times.size == frames.size
  expect recording.tracks[0].levels() == frames.map(frame => frame.0)
  expect recording.tracks[1].levels() == frames.map(frame => u8(Int(frame.1)))
}

test "a bad frame is refused, and the recording carries on" {
  var recording = Recording([:fader])
  recording.push(10, [1])
  expect recording.push(20, []) fails :wrong_channel_count
  expect recording.push(20, [2, 3]) fails :wrong_channel_count
  expect recording.push(-1, [2]) fails :time_out_of_range
  expect recording.push(max_time + 1, [2]) fails :time_out_of_range
  expect recording.push(10, [2]) fails :time_not_later
  expect recording.push(9, [2]) fails :time_not_later

  recording.push(max_time, [4])
  expect recording.times == [10, max_time] and recording.tracks[0].levels() == [1, 4]
}
