// One channel's level in each frame. Most channels sit still for most of a show, so this stores
// runs of equal levels.

pub type Track { runs: List<Run> }

type Run { level: u8, frames: Size }

spec fn unpacked(runs: [Run]) -> [u8] {
  run = runs.last() else return []
  unpacked(runs[..runs.size - 1]) + range_list(0, run.frames).map(_ => run.level)
}

// Every level that has been pushed, in order.
pub spec fn Track.pushed(self) -> [u8] { unpacked(@runs) }

// Says that the level in this frame isn't the one in the frame before. The first frame counts.
pub spec fn Track.changes_at(self, frame: Int) -> Bool {
  0 <= frame < @pushed().size and @pushed().get(frame - 1) != @pushed()[frame]
}

pub fn Track.new() -> Track {
  claim result.pushed() == []

  Track { runs: [] }
}

pub fn Track.push(edit self, level: u8) {
  claim @pushed() == (old self).pushed() + [level]

  if edit @runs.last() is some(run) and run.level == level {
    run.frames += 1
  } else {
    @runs.push(Run { level, frames: 1 })
  }
}

pub fn Track.levels(self) -> List<u8> {
  claim result == @pushed()

  var levels = List<u8>()
  for run in @runs { levels.grow_by(run.frames, run.level) }

  levels
}

pub fn Track.first_level(self) -> u8? {
  claim result == @pushed().first()

  @runs.first_where(run => run.frames > 0)?.level
}

// Marks the first frame of each run of one level.
pub fn Track.mark_changes(self, edit frames: [Bool]) {
  var frame = 0
  for run in @runs {
    frames[frame] = true
    frame += run.frames
  }
}
