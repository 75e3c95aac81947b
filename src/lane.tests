// A channel that rises to 100 from 1 s to 2 s, and falls to 0 from 2 s to 3 s.
fn peak() -> Lane {
  fades = [
    Fade { start: 1000, duration: 1000, from: 0, to: 100 },
    Fade { start: 2000, duration: 1000, from: 100, to: 0 },
  ]
  times: List<Millis> = List.filled_by(160, frame => frame * 25)
  levels = times.map(time => fades[Int(time >= 2000)].level(time))
  Lane {
    ..Lane(:fader, times, levels, Settings { tolerance: 2, settle: 250, max_delay: 0 }),
    fades,
  }
}

test "a plan that fits is kept, and the next fade starts from where it leaves the channel" {
  var lane = peak()
  expect lane.try_plans(0, [Plan { start: 1010, duration: 2000, to: 200 }])
  expect lane.fades[0].to == 200 and lane.fades[1].from == 99
}

test "a plan that doesn't fit changes nothing" {
  (at, plan): (Size, Plan) = each(
    (0, Plan { start: 1030, duration: 1000, to: 100 }),  // It's 3 levels behind.
    (0, Plan { start: 2000, duration: 0, to: 100 }),     // It isn't before the next fade.
    (1, Plan { start: 2000, duration: 1000, to: 1 }),    // It misses a steady level.
    (1, Plan { start: 2000, duration: -1, to: 0 }),
  )
  var lane = peak()
  expect not lane.try_plans(at, [plan])
  expect lane == peak()
}
