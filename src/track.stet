// One channel's level in each frame. Most channels sit still for most of a show, so this stores
// runs of equal levels.

pub type Track { runs: List<Run> }
  claim every run in @runs { run.frames > 0 }
  claim every at in 1..@runs.size { @runs[at - 1].level != @runs[at].level }

type Run { level: u8, frames: Size }

spec fn unpacked(runs: [Run]) -> [u8] {
  run = runs.last() else return []
  unpacked(runs[..runs.size - 1]) + range_list(0, run.frames).map(_ => run.level)
}

// Every level that has been pushed, in order.
pub spec fn Track.pushed(self) -> [u8] { unpacked(@runs) }

// Says that the level in this frame isn't the one in the frame before. The first frame counts.
pub spec fn Track.changes_at(self, frame: Int) -> Bool {
  0 <= frame < @pushed().size and @pushed().get(frame - 1) != @pushed()[frame]
}

pub fn Track.new() -> Track {
  claim result.pushed() == []

  Track { runs: [] }
}

pub fn Track.push(edit self, level: u8) {
  claim @pushed() == (old self).pushed() + [level]

  if edit @runs.last() is some(run) and run.level == level {
    run.frames += 1
  } else {
    @runs.push(Run { level, frames: 1 })
  }
}

pub fn Track.levels(self) -> List<u8> {
  claim result == @pushed()

  var levels = List<u8>()
  for run in @runs { levels.grow_by(run.frames, run.level) }

  levels
}

pub fn Track.first_level(self) -> u8? {
  claim result == @pushed().first()

  @runs.first_where(run => run.frames > 0)?.level
}

// Marks the first frame of each run of one level.
pub fn Track.mark_changes(self, edit frames: [Bool]) {
  proved require frames.size == @pushed().size
  claim every frame, is_marked in frames {
    is_marked == ((old frames)[frame] or @changes_at(frame))
  }

  var frame = 0
  for at, run in @runs {
    invariant frame == unpacked(@runs[..at]).size
    invariant every each, is_marked in frames {
      is_marked == ((old frames)[each] or (each < frame and @changes_at(each)))
    }

    proof begins_with(@runs, at + 1)
    frames[frame] = true
    frame += run.frames
  }
}

// The first `count` runs hold the first of the levels.
proof fn begins_with(runs: [Run], count: Int) {
  require 0 <= count <= runs.size
  claim unpacked(runs[..count]).size <= unpacked(runs).size
  claim every frame, level in unpacked(runs[..count]) { unpacked(runs)[frame] == level }

  if count < runs.size { begins_with(runs[..runs.size - 1], count) }
}
