import ./samples { run_of }

const shingled = run_of([(1, 0, 70), (0, 50, 120)])
const reversed = run_of([(0, 0, 70), (1, 50, 120)])
const gapped = run_of([(1, 0, 60), (0, 63, 120)])

// A shower on a tent that's well lapped, apart from these runs.
fn shower_with(faults: [(Int, Run)]) -> Shower {
  var runs = List.filled(run_count, shingled)
  for (index, run) in faults { runs[index] = run }
  Shower(runs)
}

fn summary(shower: Shower) -> List<(Cause, Int)> {
  shower.leaks.map(leak => (leak.cause, leak.spots.size))
}

test "a well lapped tent is dry, and a bare one has one leak" {
  expect shower_with([]).is_dry()
  expect summary(Shower(List.filled(run_count, run_of([])))) == [(:bare_spot, 360 * 120)]
}

test "bare patches that don't touch are separate leaks" {
  expect summary(shower_with([(10, gapped), (11, gapped), (13, gapped)]))
    == [(:bare_spot, 6), (:bare_spot, 3)]
}

test "a bare patch on the join is one leak, and is marked there" {
  shower = shower_with([(358, gapped), (359, gapped), (0, gapped)])
  expect summary(shower) == [(:bare_spot, 9)]
  expect shower.leaks[0].marker() == Spot { run: 359, step: 61 }
}

test "each pair of covers that's wrongly lapped is one leak" {
  other = run_of([(0, 0, 70), (2, 50, 120)])
  expect summary(shower_with([(10, reversed), (20, other), (200, reversed)]))
    == [(:wrong_lap(1, 0), 2), (:wrong_lap(2, 0), 1)]
}

type Fault = gap | lap

test "every spot where water gets in belongs to just one leak" (
  faults: List<(cone.RunIndex, Fault)>,
) {
  shower = shower_with(faults.map(((index, fault)) => {
    (Int(index), if fault == :gap { gapped } else { reversed })
  }))

  reported = shower.leaks.flat_map(leak => leak.spots)
  expect Set.of(reported).size == reported.size
  expect reported.size == shower.tracks.sum(track => track.count(water => water is not :on(_)))
}
