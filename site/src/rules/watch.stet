// Keeps track of the leak that the side view is on, as the tent changes.
import ./fault { Fault }
import ./layout { Layout }
import ./shower { Leak }

// `settled` is the tent as it was when no cover was last being held, and `at_rest` is the leak on
// that tent. `latest` goes on with it through a drag, which may yet come to nothing.
pub type Watch { settled: Layout, at_rest: Fault, latest: Fault }

pub fn Watch.new(leak: Leak, layout: Layout) -> Watch {
  claim result.settled == layout
  claim every next: Layout {
    every leaks: List<Leak> {
      result.find(leaks, next) == Fault.of(leak, layout).find(leaks, next)
    }
  }

  fault = Fault.of(leak, layout)
  Watch { settled: layout, at_rest: fault, latest: fault }
}

// Which of the leaks it is now.
pub fn Watch.find(self, leaks: [Leak], layout: Layout) -> Int? {
  if layout == @settled { @at_rest.find(leaks, layout) } else { @latest.find(leaks, layout) }
}

pub fn Watch.follow(edit self, leaks: [Leak], layout: Layout, is_held: Bool) {
  // No move of a drag, nor letting go of a tent that's as it was, changes which leak that tent
  // shows.
  claim if is_held or layout == old @settled {
    @settled == old @settled
      and every before: List<Leak> { @find(before, @settled) == (old self).find(before, @settled) }
  }

  // Any other tent goes by where the leak was last seen.
  claim if (old self).find(leaks, layout) is some(at) {
    (is_held or @settled == layout) and every next: Layout {
      every after: List<Leak> {
        next == old @settled or @find(after, next) == Fault.of(leaks[at], layout).find(after, next)
      }
    }
  }

  at = @find(leaks, layout) else return
  @latest = Fault.of(leaks[at], layout)
  if not is_held and layout != @settled { self = Watch(leaks[at], layout) }
}
