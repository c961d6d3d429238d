// What's kept between visits: where the herders are, and how each camp's tent was left.
import json { Json }
import ./camp { Camp }
import ./layout { Laid, Layout }

// `fewest_covers` is none until the tent has come through a shower dry.
pub data Pitch { camp: Camp, layers: List<Laid>, fewest_covers: Int? = none }
pub Pitch is Json

pub data Journey { camp: Camp = :calving, pitches: List<Pitch> = [] }
pub Journey is Json

// What's saved may have been written by hand, so covers that the camp doesn't have are left out.
pub fn Journey.layout(self, camp: Camp) -> Layout {
  kit = camp.kit()
  pitch = @pitches.first_where(saved => saved.camp == camp) else return kit.start
  Layout.of(pitch.layers.filter(laid => 0 <= laid.cover < kit.covers.size))
}

pub fn Journey.fewest_covers(self, camp: Camp) -> Int? {
  (try @pitches.first_where(saved => saved.camp == camp)).fewest_covers
}

// The next camp in the year whose tent hasn't yet been dry, going round to spring if need be.
pub fn Journey.next_stop(self) -> Camp? {
  waiting = Camp.all.filter(camp => @fewest_covers(camp) is none)
  waiting.first_where(camp => Int(camp) > Int(@camp)) else waiting.first()
}

pub fn Journey.keep(edit self, camp: Camp, layout: Layout) {
  @put(Pitch { camp, layers: layout.layers, fewest_covers: @fewest_covers(camp) })
}

pub fn Journey.keep_dry(edit self, camp: Camp, layout: Layout) {
  used = layout.layers.size
  @put(Pitch {
    camp,
    layers: layout.layers,
    fewest_covers: min(used, @fewest_covers(camp) else used),
  })
}

fn Journey.put(edit self, pitch: Pitch) {
  @pitches.retain(saved => saved.camp != pitch.camp)
  @pitches.push(pitch)
}

test "a camp keeps its best result, whatever is done to it or to another" {
  answer = Camp.river.kit().answer
  var journey = Journey {}, wasteful = copy answer
  wasteful.lay(7, answer.layers[0].pose)
  journey.keep_dry(:river, wasteful)
  expect journey.fewest_covers(:river) == 8
  journey.keep_dry(:river, answer)
  journey.keep_dry(:river, wasteful)
  journey.keep(:river, Layout())
  journey.keep(:rut, Layout())
  expect journey.fewest_covers(:river) == 7 and journey.fewest_covers(:rut) is none
  expect journey.layout(:river) == Layout() and journey.layout(:calving) == Camp.calving.kit().start
}

test "the next stop skips dry camps, and comes round to those that were passed over" {
  var journey = Journey { camp: :first_snow }
  expect journey.next_stop() == :polar_night
  for camp in [Camp.calving, :first_snow, :polar_night] { journey.keep_dry(camp, Layout()) }
  expect journey.next_stop() == :hurried
  for camp in Camp.all { journey.keep_dry(camp, Layout()) }
  expect journey.next_stop() is none
}
