fn fade(channel: Size, start: Int, duration: Millis, from: u8, to: u8) -> ChannelFade {
  ChannelFade { channel, fade: Fade { start, duration, from, to } }
}

fn part(delay: Millis, rise: Millis, fall: Millis, targets: [(Size, u8)]) -> Part {
  Part { delay, rise, fall, targets: targets.map(((channel, level)) => Target { channel, level }) }
}

test "the commonest rise and fall share a part, and snaps have their own" {
  group = [
    fade(0, 5, 900, 0, 10),
    fade(1, 5, 5000, 99, 11),
    fade(2, 5, 3000, 0, 12),
    fade(3, 5, 0, 0, 13),
    fade(4, 5, 3000, 0, 14),
  ]
  expect build_parts(group, 7) == [
    part(7, 3000, 5000, [(1, 11), (2, 12), (4, 14)]),
    part(7, 900, 900, [(0, 10)]),
    part(7, 0, 0, [(3, 13)]),
  ]
}

test "a fade is a delayed part until it's later than the longest delay" {
  cues = build_cues([fade(2, 601, 0, 0, 3), fade(1, 600, 0, 0, 2), fade(0, 100, 0, 0, 1)], 500)
  expect cues.map(cue => cue.time) == [100, 601]
  expect cues[0].parts == [part(0, 0, 0, [(0, 1)]), part(500, 0, 0, [(1, 2)])]
}

test "a cue never has a channel twice" {
  cues = build_cues([fade(0, 100, 0, 0, 1), fade(0, 200, 0, 1, 2), fade(1, 200, 0, 0, 3)], 500)
  expect cues.map(cue => cue.parts)
    == [[part(0, 0, 0, [(0, 1)])], [part(0, 0, 0, [(0, 2), (1, 3)])]]
}
