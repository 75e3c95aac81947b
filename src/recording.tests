import ./show { max_time }

test "a recording gives back the frames that were pushed" (frames: List<(u8, Bool)>) {
  var recording = Recording([:fader, :selector])
  for time, (level, is_on) in frames { recording.push(time, [level, u8(Int(is_on))]) }

  expect recording.times.size == frames.size
  expect recording.tracks[0].levels() == frames.map(frame => frame.0)
  expect recording.tracks[1].levels() == frames.map(frame => u8(Int(frame.1)))
}

test "a bad frame is refused, and the recording carries on" {
  var recording = Recording([:fader])
  recording.push(10, [1])
  expect recording.push(20, []) fails :wrong_channel_count
  expect recording.push(20, [2, 3]) fails :wrong_channel_count
  expect recording.push(-1, [2]) fails :time_out_of_range
  expect recording.push(max_time + 1, [2]) fails :time_out_of_range
  expect recording.push(10, [2]) fails :time_not_later
  expect recording.push(9, [2]) fails :time_not_later

  recording.push(max_time, [4])
  expect recording.times == [10, max_time] and recording.tracks[0].levels() == [1, 4]
}

fn paired(channels: [(Int, Int)]) -> Recording {
  pairs = channels.map(((coarse, fine)) => ChannelPair { coarse, fine })
  Recording.with_pairs([:fader, :fader, :fader, :selector], pairs)
}

test "a pair is refused for a channel that isn't in the frame, is a selector or is used twice" {
  expect paired([(0, 4)]) fails :unknown_channel(4)
  expect paired([(-1, 0)]) fails :unknown_channel(-1)
  expect paired([(2, 3)]) fails :selector(3)
  expect paired([(3, 2)]) fails :selector(3)
  expect paired([(1, 1)]) fails :used_twice(1)
  expect paired([(0, 1), (2, 1)]) fails :used_twice(1)
  expect paired([(0, 1), (0, 2)]) fails :used_twice(0)
}

test "a pair's value is 256 times its coarse byte plus its fine byte, in either order" {
  var recording = paired([(2, 0)])
  recording.push(0, [224, 7, 46, 0])
  expect recording.levels(2) == [12_000] and recording.levels(1) == [7]
}
