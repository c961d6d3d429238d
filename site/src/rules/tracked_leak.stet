// Keeps track of the leak that the side view is on, as the tent changes.
import ./fault { Fault }
import ./layout { Layout }
import ./shower { Leak }

// `tent_at_rest` is the last tent that had this leak with no cover being held, and `fault_at_rest`
// is the leak there. `latest_fault` goes on with it through a drag, which may yet come to nothing.
pub type TrackedLeak { tent_at_rest: Layout, fault_at_rest: Fault, latest_fault: Fault }

pub fn TrackedLeak.new(leak: Leak, layout: Layout) -> TrackedLeak {
  claim result.tent_at_rest == layout
  claim every next: Layout {
    every leaks: List<Leak> {
      result.find(leaks, next) == Fault.of(leak, layout).find(leaks, next)
    }
  }

  fault = Fault.of(leak, layout)
  TrackedLeak { tent_at_rest: layout, fault_at_rest: fault, latest_fault: fault }
}

// Which of the leaks it is now.
pub fn TrackedLeak.find(self, leaks: [Leak], layout: Layout) -> Int? {
  if layout == @tent_at_rest {
    @fault_at_rest.find(leaks, layout)
  } else {
    @latest_fault.find(leaks, layout)
  }
}

pub fn TrackedLeak.follow(edit self, leaks: [Leak], layout: Layout, is_held: Bool) {
  // No move of a drag, nor letting go of a tent that's as it was, changes which leak that tent
  // shows.
  claim if is_held or layout == old @tent_at_rest {
    @tent_at_rest == old @tent_at_rest and every before: List<Leak> {
      @find(before, @tent_at_rest) == (old self).find(before, @tent_at_rest)
    }
  }

  // Any other tent goes by where the leak was last seen.
  claim if (old self).find(leaks, layout) is some(at) {
    (is_held or @tent_at_rest == layout) and every next: Layout {
      every after: List<Leak> {
        next == old @tent_at_rest
          or @find(after, next) == Fault.of(leaks[at], layout).find(after, next)
      }
    }
  }

  at = @find(leaks, layout) else return
  @latest_fault = Fault.of(leaks[at], layout)
  if not is_held and layout != @tent_at_rest { self = TrackedLeak(leaks[at], layout) }
}
