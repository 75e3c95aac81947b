// Writes the channels' fades out as cues.

import ./fade { Fade }
import ./show { Cue, Millis, Part, Target }

pub data ChannelFade { channel: Size, fade: Fade }

// Says that each part begins within `max_delay` of its cue, and before any later cue. So the cues
// are in order, and fades that begin together are never in two of them.
pub spec fn are_apart(cues: [Cue], max_delay: Millis) -> Bool {
  every at, cue in cues {
    (every part in cue.parts { part.delay <= max_delay })
      and every later in at + 1..cues.size { begins_before(cue, cues[later].time) }
  }
}

spec fn begins_before(cue: Cue, time: Int) -> Bool {
  cue.time < time and every part in cue.parts { cue.time + part.delay < time }
}

// Returns the cues, in order. Fades that begin together always share a cue. They join the cue
// before, with a delay, unless they're more than `max_delay` late or need one of its channels.
pub fn build_cues(take fades: List<ChannelFade>, max_delay: Millis) -> List<Cue> {
  claim are_apart(result, max_delay)

  fades.sort_by_int(each => each.fade.start)

  var cues = List<Cue>(), taken = Set<Size>()
  groups = fades.chunks_by(each => each.fade.start)
  prove every later in 0..groups.size {
    every at in 0..later { groups[at][0].fade.start < groups[later][0].fade.start }
  }

  for at, group in groups {
    invariant if at < groups.size {
      every cue in cues { begins_before(cue, groups[at][0].fade.start) }
    }

    start = group[0].fade.start
    is_delayed = cues.last() is some(latest)
      and start - latest.time <= max_delay
      and not group.any(each => taken.has(each.channel))
    if not is_delayed {
      cues.push(Cue { time: start, parts: [] })
      taken = Set()
    }

    edit cue = cues[cues.size - 1]
    cue.parts.append(build_parts(group, start - cue.time))
    for each in group { taken.add(each.channel) }
  }

  cues
}

// Returns the parts for fades that begin together. The commonest rising time shares a part with the
// commonest falling time, and so on. Snaps have a part of their own, since a selector may be among
// them.
pub fn build_parts(group: [ChannelFade], delay: Millis) -> List<Part> {
  claim every part in result { part.delay == delay }

  fading = group.filter(each => each.fade.duration > 0)
  rises = by_duration(fading.filter(each => each.fade.is_rising()))
  falls = by_duration(fading.filter(each => not each.fade.is_rising()))

  var parts = List<Part>()
  for rank in 0..max(rises.size, falls.size) {
    // A part that only goes one way has the same time for both.
    rising = rises.get(rank) else falls[rank]
    falling = falls.get(rank) else rises[rank]
    members = if rank < rises.size and rank < falls.size { rising + falling } else { rising }
    (rise, fall) = (rising[0].fade.duration, falling[0].fade.duration)
    parts.push(Part { delay, rise, fall, targets: targets_of(members) })
  }

  snaps = group.filter(each => each.fade.duration == 0)
  if not snaps.is_empty() {
    parts.push(Part { delay, rise: 0, fall: 0, targets: targets_of(snaps) })
  }

  parts
}

// Groups fades by how long they take, with the largest group first.
fn by_duration(fades: [ChannelFade]) -> List<List<ChannelFade>> {
  fades.group_by(each => each.fade.duration).values().sorted_by(group => -group.size)
}

fn targets_of(fades: [ChannelFade]) -> List<Target> {
  fades
    .map(each => Target { channel: each.channel, level: each.fade.to })
    .sorted_by(target => target.channel)
}
