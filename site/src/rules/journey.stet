// What's kept between visits: where the herders are, and how each camp's tent was left.
import json { Json }
import ./camp { Camp }
import ./layout { Laid, Layout }

// `fewest_covers` is none until the tent has come through a shower dry.
pub data Pitch { camp: Camp, layers: List<Laid>, fewest_covers: Int? = none }
pub Pitch is Json

pub data Journey { camp: Camp = :calving, pitches: List<Pitch> = [] }
pub Journey is Json

// What's saved may have been written by hand, so covers that the camp doesn't have are left out.
pub fn Journey.layout(self, camp: Camp) -> Layout {
  claim result.fits(camp.kit().covers.size)
  claim match @pitch(camp) {
    some(pitch) => if is_sound(pitch) { result.layers == pitch.layers }
    none => result == camp.kit().start
  }

  kit = camp.kit()
  pitch = @pitch(camp) else return kit.start
  Layout.of(pitch.layers.filter(laid => 0 <= laid.cover < kit.covers.size))
}

// It names only the camp's own covers, and none of them twice.
spec fn is_sound(pitch: Pitch) -> Bool {
  pitch.layers.all_distinct(laid => laid.cover)
    and every laid in pitch.layers { 0 <= laid.cover < pitch.camp.kit().covers.size }
}

fn Journey.pitch(self, camp: Camp) -> read Pitch? {
  @pitches.first_where(saved => saved.camp == camp)
}

pub fn Journey.fewest_covers(self, camp: Camp) -> Int? { (try @pitch(camp)).fewest_covers }

// The next camp in the year whose tent hasn't yet been dry, going round to spring if need be.
pub fn Journey.next_stop(self) -> Camp? {
  claim (result is none) == every camp: Camp { @fewest_covers(camp) is not none }
  claim if result is some(next) {
    @fewest_covers(next) is none and every camp: Camp {
      if @fewest_covers(camp) is none { moves(@camp, next) <= moves(@camp, camp) }
    }
  }

  waiting = Camp.all.filter(camp => @fewest_covers(camp) is none)
  waiting.first_where(camp => Int(camp) > Int(@camp)) else waiting.first()
}

// How many moves take the herders from one camp to another. It's a whole year to the same one.
spec fn moves(from: Camp, to: Camp) -> Int {
  if Int(to) > Int(from) { Int(to) - Int(from) } else { Int(to) - Int(from) + Camp.all.size }
}

// Keeps a tent that was made from `was`. If another tab has changed it since, that work stands.
pub fn Journey.keep(edit self, camp: Camp, was: Layout, layout: Layout) {
  claim if old @layout(camp) != was {
    self == old self
  } else if layout.fits(camp.kit().covers.size) {
    @layout(camp) == layout
  }

  claim @fewest_covers(camp) == old @fewest_covers(camp)
  claim differ_only_at(camp, old self, self)

  if @layout(camp) != was { return }
  @put(Pitch { camp, layers: layout.layers, fewest_covers: @fewest_covers(camp) })
}

pub fn Journey.record_win(edit self, camp: Camp, covers_used: Int) {
  claim @layout(camp) == old @layout(camp)
  claim @fewest_covers(camp) == match old @fewest_covers(camp) {
    some(best) if best <= covers_used => some(best)
    else => some(covers_used)
  }

  claim differ_only_at(camp, old self, self)

  @put(Pitch {
    camp,
    layers: @layout(camp).layers,
    fewest_covers: min(covers_used, @fewest_covers(camp) else covers_used),
  })
}

// The herders haven't moved, and every other camp has the same tent and the same best result.
spec fn differ_only_at(camp: Camp, before: Journey, after: Journey) -> Bool {
  after.camp == before.camp
    and every other: Camp { other == camp or after.pitch(other) == before.pitch(other) }
}

fn Journey.put(edit self, pitch: Pitch) {
  @pitches.retain(saved => saved.camp != pitch.camp)
  @pitches.push(pitch)
}

test "a camp keeps its best result, whatever is done to it or to another" {
  kit = Camp.river.kit()
  var journey = Journey {}
  journey.keep(:river, kit.start, kit.answer)
  journey.record_win(:river, 8)
  expect journey.fewest_covers(:river) == 8
  journey.record_win(:river, 7)
  journey.record_win(:river, 8)
  journey.keep(:river, kit.answer, Layout())
  journey.keep(:rut, Camp.rut.kit().start, Layout())
  expect journey.fewest_covers(:river) == 7 and journey.fewest_covers(:rut) is none
  expect journey.layout(:river) == Layout() and journey.layout(:calving) == Camp.calving.kit().start
}

test "the next stop skips dry camps, and comes round to those that were passed over" {
  var journey = Journey { camp: :first_snow }
  expect journey.next_stop() == :polar_night
  for camp in [Camp.calving, :first_snow, :polar_night] { journey.record_win(camp, 5) }
  expect journey.next_stop() == :hurried
  for camp in Camp.all { journey.record_win(camp, 5) }
  expect journey.next_stop() is none
}

test "a journey comes back from its saved text as it was" (journey: Journey) {
  expect json.decode<Journey>(json.encode(journey)) == journey
}

test "of two tents that were saved by hand for one camp, neither outlasts the next change" {
  laid = Camp.rut.kit().answer.layers
  var journey = Journey {
    pitches: [Pitch { camp: :rut, layers: laid[..1] }, Pitch { camp: :rut, layers: laid[..2] }],
  }

  expect journey.layout(:rut).layers == laid[..1]
  journey.keep(:rut, Layout.of(laid[..1]), Layout.of(laid[..3]))
  expect journey.pitches == [Pitch { camp: :rut, layers: laid[..3] }]
}

test "a tent that was saved before covers could be flipped has none flipped" {
  laid = `{"cover": 4, "pose": {"bearing": 968, "depth": 161, "turn": 35}}`
  journey = json.decode<Journey>(`{"pitches": [{"camp": "river", "layers": [` + laid + "]}]}")
  expect journey.layout(:river).pose_of(4)
    == layout.Pose { bearing: 968, depth: 161, turn: 35, is_flipped: false }
}
