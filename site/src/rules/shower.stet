// A test shower sends water down every run, and gathers what gets inside into leaks.
import ./cone { RunIndex, Spot, run_count, step_count }
import ./drip { Run, Water }

// `over` and `under` are layers.
pub type Cause = bare_spot | wrong_lap(over: Int, under: Int)

// The spots where water gets inside through one bare patch, or between one pair of covers.
pub data Leak { cause: Cause, spots: List<Spot> }

pub type Shower {
  pub readonly runs: List<Run>,
  pub readonly tracks: List<List<Water>>,
  pub readonly leaks: List<Leak>,
}
  claim @runs.size == run_count and @tracks.size == run_count
  claim every index in 0..run_count { @tracks[index] == drip.trace(@runs[index]) }
  claim is_honest(@tracks, @leaks)
  claim has_each_wet_spot_once(@tracks, @leaks)
  claim has_each_fault_once(@tracks, @leaks)

pub fn Shower.new(take runs: List<Run>) -> Shower {
  require runs.size == run_count
  claim never panics
  claim terminates
  claim result.runs == runs

  tracks = runs.map(run => drip.trace(run))
  leaks = gather(tracks)
  Shower { runs, tracks, leaks }
}

pub fn Shower.is_dry(self) -> Bool {
  claim result == every track in @tracks { drip.is_shed(track) }

  @leaks.is_empty()
}

pub fn Shower.water_at(self, spot: Spot) -> Water { @tracks[spot.run][spot.step] }

// Every leak that's reported can be traced to a bare spot or to a wrongly lapped edge.
pub proof fn every_leak_has_its_cause(shower: Shower, leak: Leak, spot: Spot) {
  require shower.leaks.has(leak) and leak.spots.has(spot)

  spec run = shower.runs[spot.run]
  spec track = shower.tracks[spot.run]
  claim match leak.cause {
    :bare_spot => run.is_bare(spot.step)
    :wrong_lap(over, under) => track[spot.step] is :through_lap(lap)
      and drip.slipped_under(run, track, over, lap.edge, spot.step)
      and under < over
      and run.has(under, spot.step - 1)
      and not run.has(under, spot.step)
  }
}

// Each leak has some spots, and water really gets in at each of them for the leak's cause. There's
// a leak if water gets in anywhere.
spec fn is_honest(tracks: [List<Water>], leaks: [Leak]) -> Bool {
  (every leak in leaks { is_real(tracks, leak) })
    and (leaks.size > 0 or every track in tracks { drip.is_shed(track) })
}

spec fn is_real(tracks: [List<Water>], leak: Leak) -> Bool {
  leak.spots.size > 0
    and every spot in leak.spots { cause_of(tracks[spot.run][spot.step]) == some(leak.cause) }
}

spec fn has_each_wet_spot_once(tracks: [List<Water>], leaks: [Leak]) -> Bool {
  has_no_repeats(leaks) and every spot: Spot { is_wet(tracks, spot) == is_listed(leaks, spot) }
}

// One wrong lap or bare patch is never reported as two leaks, nor two patches as one.
spec fn has_each_fault_once(tracks: [List<Water>], leaks: [Leak]) -> Bool {
  has_each_lap_once(leaks) and every leak in leaks {
    if leak.cause == :bare_spot { is_one_patch(tracks, leak.spots) }
  }
}

spec fn is_wet(tracks: [List<Water>], spot: Spot) -> Bool {
  tracks[spot.run][spot.step] is not :on(_)
}

spec fn is_bare(tracks: [List<Water>], spot: Spot) -> Bool {
  tracks[spot.run][spot.step] == :through_bare_spot
}

spec fn is_listed(leaks: [Leak], spot: Spot) -> Bool {
  any leak in leaks { leak.spots.has(spot) }
}

spec fn has_no_repeats(leaks: [Leak]) -> Bool {
  every at, leak in leaks {
    leak.spots.all_distinct(spot => spot) and every earlier in 0..at {
      every spot in leak.spots { not leaks[earlier].spots.has(spot) }
    }
  }
}

spec fn has_each_lap_once(leaks: [Leak]) -> Bool {
  every at, leak in leaks {
    leak.cause == :bare_spot or every earlier in 0..at { leaks[earlier].cause != leak.cause }
  }
}

// The spots hang together, and no other bare spot touches them.
spec fn is_one_patch(tracks: [List<Water>], spots: [Spot]) -> Bool {
  is_connected(spots) and every spot in spots {
    every next: Spot {
      if spot.touches(next) and is_bare(tracks, next) { spots.has(next) }
    }
  }
}

spec fn is_connected(spots: [Spot]) -> Bool {
  every at in 1..spots.size {
    any earlier in 0..at { spots[earlier].touches(spots[at]) }
  }
}

spec fn is_whole(tracks: [List<Water>]) -> Bool {
  tracks.size == run_count and every track in tracks { track.size == step_count }
}

fn cause_of(water: Water) -> Cause? {
  match water {
    :on(_) => none
    :through_bare_spot => Cause.bare_spot
    :through_lap(lap) => Cause.wrong_lap(lap.over, lap.under)
  }
}

fn gather(tracks: [List<Water>]) -> List<Leak> {
  proved require is_whole(tracks)
  claim is_honest(tracks, result)
  claim has_each_wet_spot_once(tracks, result)
  claim has_each_fault_once(tracks, result)

  var leaks = List<Leak>()
  var is_reached = List.filled(run_count * step_count, false)
  for run in 0..run_count {
    for step in 0..step_count {
      invariant every leak in leaks { is_real(tracks, leak) }
      invariant has_no_repeats(leaks)
      invariant has_each_fault_once(tracks, leaks)
      invariant every seen: Spot {
        is_reached[place(seen)] == (is_bare(tracks, seen) and is_listed(leaks, seen))
      }

      // Every wet spot that has been passed is listed, and only bare patches have run on ahead.
      invariant every seen: Spot {
        if is_wet(tracks, seen) and place(seen) < run * step_count + step { is_listed(leaks, seen) }
      }

      invariant every seen: Spot {
        if not is_bare(tracks, seen) and is_listed(leaks, seen) {
          place(seen) < run * step_count + step
        }
      }

      cause = cause_of(tracks[run][step]) else continue
      spot = Spot { run, step }
      if cause != :bare_spot {
        add_spot(edit leaks, cause, spot)
      } else if not is_reached[place(spot)] {
        leaks.push(Leak { cause, spots: bare_patch(tracks, spot, edit is_reached) })
      }
    }
  }

  prove every run in 0..run_count {
    every step in 0..step_count {
      if is_wet(tracks, Spot { run, step }) { leaks.size > 0 }
    }
  }

  leaks
}

fn add_spot(edit leaks: List<Leak>, cause: Cause, spot: Spot) {
  claim every other: Spot {
    is_listed(leaks, other) == (other == spot or is_listed(old leaks, other))
  }

  claim if has_no_repeats(old leaks) and not is_listed(old leaks, spot) { has_no_repeats(leaks) }
  claim if has_each_lap_once(old leaks) { has_each_lap_once(leaks) }

  match leaks.find_where(leak => leak.cause == cause) {
    some(at) => leaks[at].spots.push(spot)
    none => leaks.push(Leak { cause, spots: [spot] })
  }
}

// Spreads out from a bare spot to all those that it touches, across the join too.
fn bare_patch(tracks: [List<Water>], start: Spot, edit is_reached: List<Bool>) -> List<Spot> {
  proved require is_whole(tracks) and tracks[start.run][start.step] == :through_bare_spot
  proved require is_reached.size == run_count * step_count and not is_reached[place(start)]
  proved require every spot: Spot {
    every next: Spot {
      if is_reached[place(spot)] and spot.touches(next) and is_bare(tracks, next) {
        is_reached[place(next)]
      }
    }
  }

  claim is_real(tracks, Leak { cause: :bare_spot, spots: result })
  claim result.has(start) and result.all_distinct(spot => spot)
  claim is_one_patch(tracks, result)
  claim is_reached.size == old is_reached.size
  claim every spot in result { not (old is_reached)[place(spot)] }
  claim every spot: Spot {
    is_reached[place(spot)] == ((old is_reached)[place(spot)] or result.has(spot))
  }

  var patch: List<Spot> = [start]
  is_reached[place(start)] = true
  var done = 0
  while done < patch.size {
    decreases run_count * step_count - done
    invariant every at in 0..done {
      every next: Spot {
        if patch[at].touches(next) and is_bare(tracks, next) { is_reached[place(next)] }
      }
    }

    // No spot is in the patch twice, so it can't outgrow the tent.
    proof pigeonhole_in_range(patch, spot => place(spot), 0, run_count * step_count)
    neighbors = patch[done].neighbors()
    for tried, next in neighbors {
      invariant done < patch.size
        and patch[0] == start
        and is_connected(patch)
        and patch.all_distinct(spot => spot)
      invariant every spot in patch { is_bare(tracks, spot) and not (old is_reached)[place(spot)] }
      invariant every spot: Spot {
        is_reached[place(spot)] == ((old is_reached)[place(spot)] or patch.has(spot))
      }

      invariant every other in neighbors[..tried] {
        if is_bare(tracks, other) { is_reached[place(other)] }
      }

      if tracks[next.run][next.step] == :through_bare_spot and not is_reached[place(next)] {
        is_reached[place(next)] = true
        patch.push(next)
      }
    }

    done += 1
  }

  patch
}

fn place(spot: Spot) -> Int { spot.run * step_count + spot.step }

// The spot to put a leak's number on. It's the one nearest the leak's middle.
pub fn Leak.marker(self) -> Spot {
  claim @spots.has(result)

  middle = cone.mean_bearing(@spots.map(spot => cone.run_bearing(spot.run)))
  step = @spots.sum(spot => spot.step) / @spots.size
  @spots.min_by(spot => {
    cone.offset(middle, cone.run_bearing(spot.run)).abs()
      + cone.run_width * (spot.step - step).abs()
  }) else panic("a leak has at least one spot")
}

// If the water is the same but further round the tent, then so is each leak, spot for spot.
pub proof fn leaks_follow_the_water(before: Shower, after: Shower, shift: RunIndex, leak: Leak) {
  require every spot: Spot { after.water_at(spot.moved(shift)) == before.water_at(spot) }
  require before.leaks.has(leak)
  claim any twin in after.leaks { is_moved(leak, twin, shift) }

  spec first = leak.spots[0].moved(shift)
  prove is_listed(after.leaks, first)
  if after.leaks.first_where(twin => twin.spots.has(first)) is some(twin) {
    prove twin.cause == leak.cause
    stays_together(before, after, shift, leak, twin)
    spec back = (run_count - shift) % run_count
    prove every spot: Spot {
      spot.moved(shift).moved(back) == spot and spot.moved(back).moved(shift) == spot
    }

    stays_together(after, before, back, twin, leak)
  }
}

pub spec fn is_moved(leak: Leak, twin: Leak, shift: RunIndex) -> Bool {
  twin.cause == leak.cause
    and every spot: Spot { twin.spots.has(spot.moved(shift)) == leak.spots.has(spot) }
}

// Two leaks that share one spot, once the first has been moved, share all of the first's.
proof fn stays_together(before: Shower, after: Shower, shift: RunIndex, leak: Leak, twin: Leak) {
  require every spot: Spot { after.water_at(spot.moved(shift)) == before.water_at(spot) }
  require before.leaks.has(leak) and after.leaks.has(twin) and twin.cause == leak.cause
  require any spot in leak.spots { twin.spots.has(spot.moved(shift)) }
  claim every spot in leak.spots { twin.spots.has(spot.moved(shift)) }

  if leak.cause == :bare_spot {
    prove every spot in leak.spots { is_bare(after.tracks, spot.moved(shift)) }
    all_or_none(leak.spots, after.tracks, twin.spots, shift, leak.spots.size)
  } else {
    prove every spot in leak.spots { is_listed(after.leaks, spot.moved(shift)) }
  }
}

proof fn all_or_none(
  spots: [Spot],
  tracks: [List<Water>],
  patch: [Spot],
  shift: RunIndex,
  count: Int,
) {
  require is_whole(tracks)
    and is_connected(spots)
    and is_one_patch(tracks, patch)
    and 0 <= count <= spots.size
  require every spot in spots { is_bare(tracks, spot.moved(shift)) }
  claim every at in 0..count {
    patch.has(spots[at].moved(shift)) == patch.has(spots[0].moved(shift))
  }

  if count > 1 {
    all_or_none(spots, tracks, patch, shift, count - 1)
    spec last = spots[count - 1]
    if spots[..count - 1].first_where(spot => spot.touches(last)) is some(earlier) {
      cone.touching_ignores_the_join(earlier, last, shift)
    }
  }
}
