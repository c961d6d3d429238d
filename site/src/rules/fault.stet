// What makes a leak the same one after the tent has changed, when its number and layers may not be.
import ./cone { Spot }
import ./layout { Layout }
import ./shower { Leak }

// `over` and `under` are covers.
pub type Fault = patch(Set<Spot>) | lap(over: Int, under: Int)

pub fn Fault.of(leak: Leak, layout: Layout) -> Fault {
  match leak.cause {
    :bare_spot => :patch(Set.of(leak.spots))
    :wrong_lap(over, under) => :lap(layout.layers[over].cover, layout.layers[under].cover)
  }
}

// Which of the leaks it is now. Of a patch that has been cut up, it's the part that has most of it.
pub fn Fault.find(self, leaks: [Leak], layout: Layout) -> Int? {
  claim (result is none) == every leak in leaks { not @goes_on_as(leak, layout) }
  claim if result is some(at) { 0 <= at < leaks.size and @goes_on_as(leaks[at], layout) }

  var best: Int? = none, most = 0
  for at, leak in leaks {
    invariant (best is none) == (most == 0) and most >= 0

    shared = @spots_in(leak, layout)
    if shared > most {
      best = at
      most = shared
    }
  }

  best
}

fn Fault.spots_in(self, leak: Leak, layout: Layout) -> Int {
  claim (result > 0) == @goes_on_as(leak, layout)

  match (self, leak.cause) {
    (:patch(spots), :bare_spot) => leak.spots.count(spot => spots.has(spot))
    (:lap(_, _), :wrong_lap(_, _)) if Fault.of(leak, layout) == self => leak.spots.size
    else => 0
  }
}

spec fn Fault.goes_on_as(self, leak: Leak, layout: Layout) -> Bool {
  match self {
    :patch(spots) => leak.cause == :bare_spot and any spot in leak.spots { spots.has(spot) }
    :lap(upper, lower) => leak.cause is :wrong_lap(over, under)
      and leak.spots.size > 0
      and layout.layer_of(upper) == over
      and layout.layer_of(lower) == under
  }
}
