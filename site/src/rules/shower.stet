// A test shower sends water down every run, and gathers what gets inside into leaks.
import ./cone { Spot, run_count, step_count }
import ./drip { Run, Water }

// `over` and `under` are layers.
pub type Cause = bare_spot | wrong_lap(over: Int, under: Int)

// The spots where water gets inside through one bare patch, or between one pair of covers.
pub data Leak { cause: Cause, spots: List<Spot> }

pub type Shower {
  pub readonly runs: List<Run>,
  pub readonly tracks: List<List<Water>>,
  pub readonly leaks: List<Leak>,
}
  claim @runs.size == run_count and @tracks.size == run_count
  claim every index in 0..run_count { @tracks[index] == drip.trace(@runs[index]) }
  claim is_honest(@tracks, @leaks)

pub fn Shower.new(take runs: List<Run>) -> Shower {
  require runs.size == run_count
  claim result.runs == runs

  tracks = runs.map(run => drip.trace(run))
  leaks = gather(tracks)
  Shower { runs, tracks, leaks }
}

pub fn Shower.is_dry(self) -> Bool {
  claim result == every track in @tracks { drip.is_shed(track) }

  @leaks.is_empty()
}

pub fn Shower.water_at(self, spot: Spot) -> Water { @tracks[spot.run][spot.step] }

// Every leak that's reported can be traced to a bare spot or to a wrongly lapped edge.
pub proof fn every_leak_has_its_cause(shower: Shower, leak: Leak, spot: Spot) {
  require shower.leaks.has(leak) and leak.spots.has(spot)

  spec run = shower.runs[spot.run]
  spec track = shower.tracks[spot.run]
  claim match leak.cause {
    :bare_spot => run.is_bare(spot.step)
    :wrong_lap(over, under) => track[spot.step] is :through_lap(lap)
      and drip.slipped_under(run, track, over, lap.edge, spot.step)
      and under < over
      and run.has(under, spot.step - 1)
      and not run.has(under, spot.step)
  }
}

// Each leak has some spots, and water really gets in at each of them for the leak's cause. There's
// a leak if water gets in anywhere.
spec fn is_honest(tracks: [List<Water>], leaks: [Leak]) -> Bool {
  (every leak in leaks { is_real(tracks, leak) })
    and (leaks.size > 0 or every track in tracks { drip.is_shed(track) })
}

spec fn is_real(tracks: [List<Water>], leak: Leak) -> Bool {
  leak.spots.size > 0
    and every spot in leak.spots { cause_of(tracks[spot.run][spot.step]) == some(leak.cause) }
}

spec fn is_whole(tracks: [List<Water>]) -> Bool {
  tracks.size == run_count and every track in tracks { track.size == step_count }
}

fn cause_of(water: Water) -> Cause? {
  match water {
    :on(_) => none
    :through_bare_spot => Cause.bare_spot
    :through_lap(lap) => Cause.wrong_lap(lap.over, lap.under)
  }
}

fn gather(tracks: [List<Water>]) -> List<Leak> {
  proved require is_whole(tracks)
  claim is_honest(tracks, result)

  var leaks = List<Leak>()
  var is_reached = List.filled(run_count * step_count, false)
  for run in 0..run_count {
    for step in 0..step_count {
      invariant every leak in leaks { is_real(tracks, leak) }
      invariant if leaks.is_empty() {
        not is_reached.has(true)
          and (every earlier in 0..run { drip.is_shed(tracks[earlier]) })
          and every above in 0..step { tracks[run][above] is :on(_) }
      }

      cause = cause_of(tracks[run][step]) else continue
      spot = Spot { run, step }
      if cause != :bare_spot {
        add_spot(edit leaks, cause, spot)
      } else if not is_reached[place(spot)] {
        leaks.push(Leak { cause, spots: bare_patch(tracks, spot, edit is_reached) })
      }
    }
  }

  leaks
}

fn add_spot(edit leaks: List<Leak>, cause: Cause, spot: Spot) {
  match leaks.find_where(leak => leak.cause == cause) {
    some(at) => leaks[at].spots.push(spot)
    none => leaks.push(Leak { cause, spots: [spot] })
  }
}

// Spreads out from a bare spot to all those that it touches, across the join too.
fn bare_patch(tracks: [List<Water>], start: Spot, edit is_reached: List<Bool>) -> List<Spot> {
  proved require is_whole(tracks) and tracks[start.run][start.step] == :through_bare_spot
  claim is_real(tracks, Leak { cause: :bare_spot, spots: result })

  var patch: List<Spot> = [start]
  is_reached[place(start)] = true
  var done = 0
  while done < patch.size {
    for next in patch[done].neighbors() {
      if tracks[next.run][next.step] == :through_bare_spot and not is_reached[place(next)] {
        is_reached[place(next)] = true
        patch.push(next)
      }
    }

    done += 1
  }

  patch
}

fn place(spot: Spot) -> Int { spot.run * step_count + spot.step }

// The spot to put a leak's number on. It's the one nearest the leak's middle.
pub fn Leak.marker(self) -> Spot {
  claim @spots.has(result)

  middle = cone.mean_bearing(@spots.map(spot => cone.run_bearing(spot.run)))
  step = @spots.sum(spot => spot.step) / @spots.size
  @spots.min_by(spot => {
    cone.offset(middle, cone.run_bearing(spot.run)).abs()
      + cone.run_width * (spot.step - step).abs()
  }) else panic("a leak has at least one spot")
}
