import random { Rng }
import ./camp { Camp }
import ./cone
import ./overlap
import ./samples { moved_answer }
import ./shape { Shape }
import ./shower { Shower }

fn ends_dry(kit: Kit, take start: Layout) -> Bool {
  var layout = start
  for _ in 0..3 * kit.covers.size {
    hint = next(kit, layout)
    if hint == :none_needed { break }
    hint.follow(edit layout)
  }

  Shower(kit.runs(layout)).is_dry()
}

test "following the hints makes every tent dry, even from a jumble" {
  set_time_limit(120s)
  kit = each(Camp.all).kit()
  var rng = random.new(1), covers = List.filled_by(kit.covers.size, at => at)
  rng.shuffle(edit covers)
  jumble = Layout.of(covers.map(cover => Laid {
    cover,
    pose: Pose { bearing: rng.below(1800), depth: rng.below(400), turn: rng.below(360) },
  }))

  expect ends_dry(kit, kit.start) and ends_dry(kit, jumble)
}

test "a cover that's nearly right is left alone, even across the join" {
  kit = Camp.calving.kit()
  var layout = copy kit.start
  layout.lay(0, Pose { bearing: 1790, depth: 300, turn: 0 })
  expect next(kit, layout) is :place(laid) and laid.cover == 4
}

test "covers that are nearly right are put right at last, with a spare one among them" {
  kit = Camp.polar_night.kit()
  var layout = copy kit.answer
  for layer, laid in kit.answer.layers {
    layout.lay(laid.cover, laid.pose.shifted(0, if layer < 6 { 17 } else { -17 }))
  }

  worst = kit.answer.layers[3]
  layout.lay(worst.cover, worst.pose.shifted(2, 17))
  layout.lay(9, Pose { bearing: 1365, depth: 400, turn: 0 })
  layout.restack(9, each(0..10))
  expect far_out(kit, kit.answer, layout) is none
  expect toward_answer(kit, layout) == Hint.place(worst)
  expect ends_dry(kit, layout)
}

test "the hints mend any changes to an answer" (camp: Camp, changes: List<(u8, Pose, u8)>) {
  set_time_limit(120s)
  kit = camp.kit()
  var layout = copy kit.answer
  for (number, pose, layer) in changes {
    cover = number % kit.covers.size
    layout.lay(cover, pose)
    layout.restack(cover, layer % kit.covers.size)
  }

  expect ends_dry(kit, layout)
}

test "a patch that fits its line isn't pointed at for being the other way round" {
  kit = Camp.rut.kit()
  bark = kit.answer.layers[3]
  var layout = Layout.of(kit.answer.layers[..4])
  layout.lay(bark.cover, bark.pose.turned(180))
  expect next(kit, layout) == :place(kit.answer.layers[4])
}

test "a cover that's out by a hair isn't pointed at while others let the rain in" {
  kit = Camp.rut.kit()
  var layout = copy kit.answer
  for (layer, round, down) in [(0, 1, 0), (2, 0, 16), (4, 0, -14)] {
    laid = kit.answer.layers[layer]
    layout.lay(laid.cover, laid.pose.shifted(round, down))
  }

  expect toward_answer(kit, layout) == Hint.place(kit.answer.layers[2])
}

// The ways in which a hand can leave a cover when it's aiming for the green line.
table Slip  | round: Int | down: Int | turn: Int {
  hair      | 1          | -1        | 0
  high      | 0          | -17       | 0
  low       | 0          | 17        | 0
  aside     | 20         | 0         | 0
  askew     | 0          | 0         | 4
  other_way | 0          | 0         | 180
  flipped   | 0          | 0         | 0
}

fn Slip.from(self, pose: Pose) -> Pose {
  Pose { ..pose.shifted(@round, @down).turned(@turn), is_flipped: self == :flipped }
}

// Goes by what a player sees: the green line passes within a few pixels of every corner.
fn is_on_line(shape: Shape, pose: Pose, wanted: Pose) -> Bool {
  shape.rings.all(ring => ring.all(corner => {
    at = footprint.grip_at(wanted, footprint.unrolled(pose, corner))
    inside = [0.0, 1.0, 2.0, 3.0, 4.0, 5.0, 6.0, 7.0].count(way => {
      shape.contains(at + cone.heading(450.0 * way) * 8.0)
    })

    0 < inside < 8
  }))
}

test "hints that are followed by hand never stick on a cover that's on its line" (
  camp: Camp,
  slips: [Slip; 9],
) {
  set_time_limit(120s)
  kit = camp.kit()
  var layout = copy kit.answer
  for layer, laid in kit.answer.layers { layout.lay(laid.cover, slips[layer].from(laid.pose)) }
  for _ in kit.answer.layers {
    :place(laid) = next(kit, layout) else break
    pose = layout.pose_of(laid.cover) else never
    expect not is_on_line(kit.covers[laid.cover].shape, pose, laid.pose)
    layout.lay(laid.cover, Slip.hair.from(laid.pose))
  }

  for _ in 1..layout.layers.size {
    hint = next(kit, layout)
    if hint is :none_needed | :place(_) { break }
    hint.follow(edit layout)
  }

  expect next(kit, layout) == :none_needed
}

fn cover_named(kit: Kit, name: Str) -> Int {
  kit.covers.find_where(cover => cover.name == name) else panic("there's no such cover")
}

fn lie_alike(layout: Layout, other: Layout) -> Bool {
  layout.layers.sorted_by(laid => laid.cover) == other.layers.sorted_by(laid => laid.cover)
}

test "a tent that's one tuck from dry gets that tuck, wherever it stands" {
  kit = Camp.river.kit()
  (silver, ochre) = (cover_named(kit, "Silver bark"), cover_named(kit, "Ochre canvas"))
  var layout = moved_answer(kit)
  layout.restack(silver, 6)
  hint = next(kit, layout)
  expect hint == :restack(silver, ochre, leaves_dry: true)
    or hint == :restack(ochre, silver, leaves_dry: true)
  hint.follow(edit layout)
  expect tent.is_dry(layout, kit.shapes()) and lie_alike(layout, moved_answer(kit))
}

fn is_one_restack_from_dry(kit: Kit, layout: Layout) -> Bool {
  layout.layers.any(laid => List.filled_by(layout.layers.size, layer => layer).any(layer => {
    var tried = copy layout
    tried.restack(laid.cover, layer)
    tent.is_dry(tried, kit.shapes())
  }))
}

test "no one restack is enough for the hurried pitch, and she says that only its order is wrong" {
  kit = Camp.hurried.kit()
  expect not is_one_restack_from_dry(kit, kit.start)
  expect next(kit, kit.start) is :restack(_, _, leaves_dry) and not leaves_dry
}

test "a shuffled answer is only restacked, in fewer moves than it has covers" {
  set_time_limit(120s)
  kit = each(Camp.all).kit()
  var rng = random.new(each(0..4)), layers = copy moved_answer(kit).layers
  if kit.covers.size > layers.size {
    spare = List.filled_by(kit.covers.size, at => at).first_where(at => not kit.answer.has(at))
    layers.push(Laid { cover: spare else never, pose: Pose { bearing: 0, depth: 200, turn: 0 } })
  }

  rng.shuffle(edit layers)
  var layout = Layout.of(layers)
  for _ in 1..layers.size {
    hint = next(kit, layout)
    if hint == :none_needed { break }
    :restack(_, _, leaves_dry) = hint else panic("only the order is wrong")
    expect leaves_dry == is_one_restack_from_dry(kit, layout)
    hint.follow(edit layout)
    expect lie_alike(layout, Layout.of(layers))
    expect leaves_dry == tent.is_dry(layout, kit.shapes())
  }

  expect tent.is_dry(layout, kit.shapes())
}

test "a nudge's green line is where its presses take the cover" {
  kit = Camp.river.kit()
  var layout = moved_answer(kit)
  silver = copy layout.layers[0]
  layout.lay(silver.cover, silver.pose.shifted(0, -42))
  expect next(kit, layout).green_line(layout)
    == Laid { ..silver, pose: silver.pose.shifted(0, -24) }
}

test "a cover that's taken off is put back in its gap, wherever the tent stands" {
  kit = Camp.polar_night.kit()
  rust = cover_named(kit, "Rust hide")
  var layout = moved_answer(kit)
  layout.take_off(rust)
  next(kit, layout).follow(edit layout)
  expect layout == moved_answer(kit) and next(kit, layout) == :none_needed
}

test "on an empty tent she begins with her answer's first cover, where it has always been" {
  brown = Laid { cover: 1, pose: Pose { bearing: 68, depth: 379, turn: 40 } }
  expect next(Camp.polar_night.kit(), Layout()) == :place(brown)
}

// Covers from all over, from one place round the tent, or from two that fit about as well.
fn untidy_tent(kit: Kit, edit rng: Rng) -> Layout {
  shifts = [rng.below(1800), rng.below(1800)][..=rng.below(2)].map(shift => shift)
  slip = [1, 12, 30, 400][rng.below(4)]
  var layers = List<Laid>()
  for cover in 0..kit.covers.size {
    if rng.chance(0.1) { continue }
    pose = (kit.answer.pose_of(cover) else Pose { bearing: 0, depth: 200, turn: 0 }).shifted(
      shifts[rng.below(shifts.size)],
      0,
    )
    layers.push(Laid { cover, pose: slipped(pose, slip, edit rng) })
  }

  if rng.chance(0.5) { rng.shuffle(edit layers) }
  Layout.of(layers)
}

// Leaves a cover up to about so many pixels out, each way.
fn slipped(pose: Pose, pixels: Int, edit rng: Rng) -> Pose {
  [round, down, turn] = List.filled_by(3, _ => rng.below(2 * pixels + 1) - pixels) else never
  pose.shifted(2 * round, down).turned(turn / 3)
}

// One press of Lift over or Tuck under, or if that's disabled, a drag in the list.
fn press_toward(kit: Kit, cover: Int, past: Int, edit layout: Layout) {
  (from, to) = (layout.layer_of(cover) else never, layout.layer_of(past) else never)
  pressed = if to > from {
    overlap.next_outside(kit.runs(layout), from, layout.layers.size)
  } else {
    overlap.next_inside(kit.runs(layout), from)
  }

  layout.restack(cover, pressed else to)
}

// This player reads her afresh after every press, never drags a cover just onto its line, and only
// flips one when she says so.
fn moves_by_hand(kit: Kit, take start: Layout, edit rng: Rng) -> Int? {
  var layout = start, seen = List<Layout>()
  for moves in 0..100 {
    if seen.has(layout) { return none }
    seen.push(layout)
    hint = next(kit, layout)
    match hint {
      :none_needed => return moves
      :restack(cover, past, _) => press_toward(kit, cover, past, edit layout)
      :nudge(small) => layout = Nudge { ..small, presses: 1 }.made(layout)
      :place(laid) if hint.needs_flip(layout) => layout.flip(laid.cover)
      :place(laid) => {
        is_flipped = layout.pose_of(laid.cover)?.is_flipped == true
        layout.lay(laid.cover, Pose { ..slipped(laid.pose, 3, edit rng), is_flipped })
      }
    }
  }

  none
}

test "from an untidy tent, following her never goes in circles, by hand or not" {
  set_time_limit(120s)
  kit = each(Camp.all).kit()
  var rng = random.new(each(0..6))
  start = untidy_tent(kit, edit rng)
  expect ends_dry(kit, start)
  expect moves_by_hand(kit, start, edit rng) is not none
}

test "nor does it when some covers are flipped, whether or not they've been turned back" {
  set_time_limit(120s)
  kit = each(Camp.all).kit()
  var rng = random.new(each(0..4))
  start = Layout.of(untidy_tent(kit, edit rng).layers.map(laid => {
    poses = [laid.pose, laid.pose.flipped(), Pose { ..laid.pose, is_flipped: true }]
    Laid { ..laid, pose: poses[rng.below(3)] }
  }))

  expect ends_dry(kit, start)
  expect moves_by_hand(kit, start, edit rng) is not none
}

test "an answer with any one cover flipped is mended by hand" {
  set_time_limit(120s)
  kit = each(Camp.all).kit()
  var rng = random.new(1)
  for laid in kit.answer.layers {
    var layout = moved_answer(kit)
    layout.flip(laid.cover)
    expect moves_by_hand(kit, layout, edit rng) is not none
  }
}
