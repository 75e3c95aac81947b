import ./settings { Settings }

// Records `fade` in a frame every `gap` ms, and fits a line to all of it.
fn refit(fade: Fade, gap: Int, tolerance: u8) -> Fade? {
  times: List<Millis> = List.filled_by((fade.end() + 1000) / gap, frame => frame * gap)
  chosen = Settings { tolerance, settle: 250, max_delay: 0 }
  lane = Lane(:fader, times, times.map(time => fade.level(time)), chosen)
  fit_line(lane, lane.plateaus, fade.from, 0)
}

test "a round duration is found exactly, and its start to within a frame" {
  (from, to): (u8, u8) = each((0, 255), (200, 90), (10, 30))
  fade = Fade { start: each(1000, 1007), duration: each(500, 3000, 20_000), from, to }
  found = refit(fade, 23, each(0, 2)) else panic("a line fits")
  expect found.duration == fade.duration and (found.start - fade.start).abs() < 23
}

test "a steep fade is timed to the millisecond, between frames" {
  fade = Fade { start: 1011, duration: 333, from: 0, to: 255 }
  expect refit(fade, 23, 0) == fade
}

test "a fade of three frames is timed to the millisecond, wherever they fall" {
  fade = Fade { start: each(1000..1023), duration: 75, from: 0, to: 255 }
  expect refit(fade, 23, 2) == fade
}

test "no line fits two snaps with a hold between them" {
  times: List<Millis> = List.filled_by(120, frame => frame * 25)
  levels = times.map(time => u16(time / 1000 * 100))
  lane = Lane(:fader, times, levels, Settings { tolerance: 2, settle: 250, max_delay: 0 })
  expect fit_line(lane, lane.plateaus, 0, 0) is none
}

test "a fade of almost exactly a level a frame is one line, even with no tolerance" {
  fade = Fade { start: 1927, duration: 3900, from: 55, to: 173 }
  found = refit(fade, 33, 0) else panic("a line fits")
  expect (found.start - 1927).abs() <= 33 and (found.duration - 3900).abs() <= 66
}
