// Joins the teams that make one chase.
//
// The frames can't tell one chase from two that keep in step. So teams that keep in step, and begin
// and end at about the same time, are one chase if they share a beat on every loop, or if all of
// their beats together are evenly spaced.
//
// In each of these functions, `gap` is the usual time between frames.

import ./beats { Beat, are_even, beats_of, between, fit_steps, is_crowded, merged }
import ./lane { Lane }
import ./repeats { Repeat, beat_slack }
import ./teams { Team, shares_a_beat }

// The first team leads, and each of the others goes around a whole number of times in its loop.
pub type Ensemble { pub readonly teams: List<Team>, beats: List<Beat> }

// What can join one ensemble to another, in the order that they're tried. Spacing comes first,
// since another light that shares a beat with part of a chase would hide that the chase is even.
type Bond = even_spacing | shared_beat | uneven_steps

// Each team is in one ensemble.
pub fn find_ensembles(teams: [Team], lanes: [Lane], gap: Int) -> List<Ensemble> {
  var ensembles = teams.map(team => alone(team, lanes, gap))
  for bond in Bond.all { ensembles = joined(ensembles, bond, lanes, gap) }

  ensembles
}

// Returns the ensembles that its teams would make if their beats didn't join them.
pub fn Ensemble.parts(self, lanes: [Lane], gap: Int) -> List<Ensemble> {
  joined(@teams.map(team => alone(team, lanes, gap)), :uneven_steps, lanes, gap)
}

pub fn Ensemble.members(self) -> List<Repeat> { @in_loop(@teams) }

fn alone(team: Team, lanes: [Lane], gap: Int) -> Ensemble {
  Ensemble {
    teams: [team],
    beats: merged(team.members.map(repeat => beats_of(repeat, lanes, gap))),
  }
}

fn Ensemble.leader(self) -> read Team { @teams[0] }

// Returns how many times `team` goes around in one loop.
fn Ensemble.turns_of(self, team: Team) -> Int {
  (@leader().period / team.period).round().to_int() else panic("a loop takes some time")
}

// Returns the repeats of `teams`, with as many fades to a loop as they have in the leader's.
fn Ensemble.in_loop(self, teams: [Team]) -> List<Repeat> {
  teams.flat_map(team => {
    team.members.map(each => Repeat { ..each, per_loop: each.per_loop * @turns_of(team) })
  })
}

fn Ensemble.beats_with(self, all: [Ensemble], chosen: [Int]) -> List<List<Beat>> {
  [@beats] + chosen.map(at => all[at].beats)
}

// Returns how far apart two beginnings or ends may be, and still be within about a loop.
fn Ensemble.reach(self, gap: Int) -> F64 { @leader().period + F64(beat_slack(gap)) }

// The slowest leads, since a channel may go around several times in one loop of its chase.
fn joined(take all: List<Ensemble>, bond: Bond, lanes: [Lane], gap: Int) -> List<Ensemble> {
  all.sort_by(each => each.leader().begin)

  var found = List<Ensemble>(), is_taken = List.filled(all.size, false)
  for leader_at in all.sorted_indexes((a, b) => a.leader().period > b.leader().period) {
    if is_taken[leader_at] { continue }

    is_taken[leader_at] = true
    ensemble = all[leader_at]
    near = ensemble.beginning_near(all, gap).filter(at => {
      not is_taken[at]
        and if bond == :uneven_steps {
          ensemble.keeps_close_to(all[at], gap)
        } else {
          ensemble.runs_with(all[at], gap)
        }
    })

    chosen = match bond {
      :even_spacing => ensemble.evenly_spaced(all, near, lanes, gap)
      :shared_beat => ensemble.sharing_a_beat(all, near, lanes, gap)
      :uneven_steps => ensemble.unevenly_spaced(all, near, lanes, gap)
    }

    for at in chosen { is_taken[at] = true }
    found.push(Ensemble {
      teams: ensemble.teams + chosen.flat_map(at => all[at].teams),
      beats: merged(ensemble.beats_with(all, chosen)),
    })
  }

  found
}

// Returns the numbers of those that begin within two loops of it. `all` has to be in order.
fn Ensemble.beginning_near(self, all: [Ensemble], gap: Int) -> List<Int> {
  (begin, reach) = (@leader().begin, 2.0 * @reach(gap))
  first = all.partition_point(each => F64(begin - each.leader().begin) > reach)
  end = all.partition_point(each => F64(each.leader().begin - begin) <= reach)
  List.filled_by(end - first, at => first + at)
}

// Returns how far `team` gets out of step while the leader runs.
fn Ensemble.drift(self, team: Team) -> F64 {
  leader = @leader()
  (F64(@turns_of(team)) * team.period / leader.period - 1.0).abs() * F64(leader.end - leader.begin)
}

// Returns whether the two keep in step, and begin and end within about a loop of each other.
fn Ensemble.keeps_close_to(self, other: Ensemble, gap: Int) -> Bool {
  (leader, team) = (@leader(), other.leader())
  @drift(team) <= F64(beat_slack(gap))
    and F64(max((team.begin - leader.begin).abs(), (team.end - leader.end).abs())) <= @reach(gap)
    and @turns_of(team) <= team.members[0].end - team.members[0].first
}

// This asks the same for a bond that the beats will bear out. So it can allow for a cue before the
// chase or after it that looks like one more beat.
fn Ensemble.runs_with(self, other: Ensemble, gap: Int) -> Bool {
  @drift(other.leader()) <= F64(2 * beat_slack(gap))
    and F64(max(overhang(@beats, other.beats), overhang(other.beats, @beats))) <= @reach(gap)
    and @in_loop(other.teams).any(repeat => repeat.has_enough_loops())
}

// Returns how long `beats` go on before or after `others`, leaving out the first and the last.
fn overhang(beats: [Beat], others: [Beat]) -> Int {
  max(others[0].start - beats[1].start, beats[beats.size - 2].start - others[others.size - 1].start)
}

// Returns whether some fade of `other` is on one of `beats` in one pass, and off it in the next. It
// then can't have a step to itself, or be in that beat's.
fn Ensemble.slips(self, other: Ensemble, beats: [Beat], lanes: [Lane], gap: Int) -> Bool {
  @in_loop(other.teams).any(repeat => {
    starts = repeat.starts(lanes)
    is_on = starts[1..starts.size - 1]
      .filter(time => beats[1].start - gap <= time <= beats[beats.size - 2].start + gap)
      .map(time => not between(beats, time, time).is_empty())
    is_on.size > repeat.per_loop
      and is_on[repeat.per_loop..] != is_on[..is_on.size - repeat.per_loop]
  })
}

// Returns those of `near` that share a beat with the ensemble, or with another that does.
fn Ensemble.sharing_a_beat(
  self,
  all: [Ensemble],
  near: [Int],
  lanes: [Lane],
  gap: Int,
) -> List<Int> {
  var chosen = List<Int>(), beats = copy @beats, waiting = copy near
  while not waiting.is_empty() {
    starts = Set.of(beats.map(beat => beat.start))
    more = waiting.filter(at => {
      @in_loop(all[at].teams).any(each => shares_a_beat(each, starts, lanes))
        and not @slips(all[at], beats, lanes, gap)
    })

    if more.is_empty() { break }

    chosen.extend(more)
    waiting.retain(at => not more.has(at))
    beats = merged(@beats_with(all, chosen))
  }

  chosen
}

// Returns the beats from one of the leader's fades to the same fade a loop later, in mid run.
fn Ensemble.middle_pass(self, lanes: [Lane]) -> [Beat] {
  repeat = @leader().members[0]
  fades = repeat.fades(lanes)
  middle = (fades.size - 1 - repeat.per_loop) / 2
  between(@beats, fades[middle].start, fades[middle + repeat.per_loop].start)
}

// Returns the most of `near` whose beats, together with the ensemble's, are evenly spaced.
fn Ensemble.evenly_spaced(
  self,
  all: [Ensemble],
  near: [Int],
  lanes: [Lane],
  gap: Int,
) -> List<Int> {
  pass = @middle_pass(lanes)
  (begin, end) = (pass[0].start, pass[pass.size - 1].start)
  others = near.map(at => (at, between(all[at].beats, begin, end - 1).list()))

  // One pass suggests who would fill each number of steps, and then the whole run has to agree.
  own = pass.size - 1
  most = min(own + others.sum(each => each.1.size), (end - begin) / (2 * gap))
  for steps in reverse own + 1..=most {
    if not fit_steps(pass, pass, steps, gap) { continue }

    fitting = others.filter(each => fit_steps(each.1, pass, steps, gap))
    if own + fitting.sum(each => each.1.size) < steps { continue }

    // A step's fades may have come apart in this pass, but not those of most steps.
    if 2 * merged([pass[..own].list()] + fitting.map(each => each.1)).size > 3 * steps { continue }

    chosen = fitting.map(each => each.0)
    if are_even(@beats_with(all, chosen), steps)
        and not chosen.any(at => @slips(all[at], @beats, lanes, gap)) {
      return chosen
    }
  }

  []
}

// Returns those of `near` that are taken for uneven steps of the ensemble's chase, though no beats
// bear that out. A running light is a chase by itself, so it isn't joined like this to another, or
// to channels that go around at another rate.
fn Ensemble.unevenly_spaced(
  self,
  all: [Ensemble],
  near: [Int],
  lanes: [Lane],
  gap: Int,
) -> List<Int> {
  var chosen = List<Int>(), (lights, has_faster) = @lights_and_faster(self)
  for at in near {
    (more_lights, is_faster) = @lights_and_faster(all[at])
    (with_lights, with_faster) = (lights + more_lights, has_faster or is_faster)
    if with_lights > 1 or (with_lights == 1 and with_faster) { continue }

    // Either may be another light, and is taken for one if it would make a very short step.
    if (with_lights > 0 or with_faster) and is_crowded(@middle_pass(lanes), all[at].beats, gap) {
      continue
    }

    (lights, has_faster) = (with_lights, with_faster)
    chosen.push(at)
  }

  chosen
}

// Returns how many running lights `other` has, and whether any of it is faster than the leader.
fn Ensemble.lights_and_faster(self, other: Ensemble) -> (Int, Bool) {
  (other.teams.count(team => team.is_running_light), other.teams.any(team => @turns_of(team) > 1))
}
