// Returns the first, the end and the loop's size, for each repeat in a channel that snaps to these
// levels.
fn repeats_in(snaps: [(Int, u8)]) -> List<(Int, Int, Int)> {
  var fades = List<Fade>()
  for (start, to) in snaps {
    fades.push(Fade { start, duration: 0, from: fades.last()?.to else 0, to })
  }

  lane = Lane { kind: :selector, tolerance: 0, plateaus: [], fades }
  find_repeats(lane, 0, 10).map(found => (Int(found.first), Int(found.end), Int(found.per_loop)))
}

fn evenly(levels: [u8]) -> List<(Int, u8)> {
  List.filled_by(levels.size, at => (at * 500, levels[at]))
}

test "a repeat is found between other changes" {
  expect repeats_in(evenly([7, 1, 2, 3, 1, 2, 3, 1, 2, 3, 1, 9])) == [(1, 11, 3)]
}

test "twice isn't a repeat" { expect repeats_in(evenly([1, 2, 3, 1, 2, 3])).is_empty() }

test "a loop that has a repeat inside it is taken whole" {
  expect repeats_in(evenly([u8(1), 2, 1, 2, 1, 2, 9].repeat(3))) == [(0, 21, 7)]
}

test "a repeat carries on past one odd fade, wherever it is" {
  var levels = [u8(1), 2].repeat(8)
  levels[each(1..15)] = 9
  expect repeats_in(evenly(levels)) == [(0, 16, 2)]
}

test "a lasting change of level begins another repeat" {
  expect repeats_in(evenly([u8(1), 2].repeat(3) + [u8(9), 2].repeat(3))) == [(0, 6, 2), (6, 12, 2)]
}

test "a change of rate begins another repeat" {
  times = [0, 100, 200, 300, 400, 500, 1000, 1500, 2000, 2500, 3000, 3500]
  expect repeats_in(List.filled_by(12, at => (times[at], u8(at % 2 + 1))))
    == [(0, 6, 2), (6, 12, 2)]
}

test "the longest loop is found, and a longer one isn't" {
  size = each(max_fades_per_loop, max_fades_per_loop + 1)
  found = repeats_in(evenly(List.filled_by(size, at => u8(at + 1)).repeat(3)))
  expect found.size == Int(size == max_fades_per_loop)
}
