// A whole tent, where the rules about covers and the rules about water meet.
import ./cone { RunIndex, Spot, run_count, step_count }
import ./drip { Run }
import ./footprint { is_dressed, lies_on }
import ./layout { Laid, Layout }
import ./order
import ./shape { Shape }
import ./shower { Leak, Shower, every_leak_has_its_cause, is_moved, leaks_follow_the_water }

pub fn is_dry(layout: Layout, shapes: [Shape]) -> Bool {
  claim result == sheds_rain(layout, shapes)

  shower = Shower(footprint.runs(layout, shapes))
  prove every index in 0..run_count {
    drip.is_shed(shower.tracks[index]) == has_way_down(layout, shapes, index)
  } by {
    water_finds_any_way_down(layout, shapes, index, shower.runs[index])
  }

  shower.is_dry()
}

// This is quicker than a shower, since it stops there and gathers no leaks.
pub fn first_wet_run(layout: Layout, shapes: [Shape]) -> RunIndex? {
  claim (result is none) == sheds_rain(layout, shapes)

  for index, run in footprint.runs(layout, shapes) {
    proof water_finds_any_way_down(layout, shapes, index, run)
    if not drip.is_shed(drip.trace(run)) { return index }
  }

  none
}

pub fn is_wet_on(layout: Layout, shapes: [Shape], index: RunIndex) -> Bool {
  claim result == not has_way_down(layout, shapes, index)

  run = footprint.run_at(layout, shapes, index)
  proof water_finds_any_way_down(layout, shapes, index, run)
  not drip.is_shed(drip.trace(run))
}

pub spec fn sheds_rain(layout: Layout, shapes: [Shape]) -> Bool {
  layout.fits(shapes.size) and every index in 0..run_count { has_way_down(layout, shapes, index) }
}

spec fn has_way_down(layout: Layout, shapes: [Shape], index: RunIndex) -> Bool {
  layout.fits(shapes.size) and any way: List<Laid> { is_way_down(layout, shapes, index, way) }
}

// These covers, one for each step of a run, each hand water to themselves or to one beneath.
spec fn is_way_down(layout: Layout, shapes: [Shape], index: RunIndex, way: [Laid]) -> Bool {
  layout.fits(shapes.size) and way.size == step_count and every step, laid in way {
    layout.layers.has(laid)
      and lies_on(laid, shapes, index, step)
      and (step == 0 or laid == way[step - 1] or layout.is_under(laid.cover, way[step - 1].cover))
  }
}

// A leak's layers are places in the layout, so the report names the covers that are at fault.
pub proof fn a_leak_blames_the_right_covers(
  layout: Layout,
  shapes: [Shape],
  shower: Shower,
  leak: Leak,
  spot: Spot,
) {
  require layout.fits(shapes.size) and shower.runs == footprint.runs(layout, shapes)
  require shower.leaks.has(leak) and leak.spots.has(spot)

  spec layers = layout.layers
  claim match leak.cause {
    :bare_spot => every laid in layers { not lies_on(laid, shapes, spot.run, spot.step) }
    :wrong_lap(over, under) => 0 <= under < over < layers.size
      and lies_on(layers[under], shapes, spot.run, spot.step - 1)
      and not lies_on(layers[under], shapes, spot.run, spot.step)
      and shower.water_at(spot) is :through_lap(lap)
      and not lies_on(layers[over], shapes, spot.run, lap.edge - 1)
      and every step in lap.edge..=spot.step { lies_on(layers[over], shapes, spot.run, step) }
  }

  every_leak_has_its_cause(shower, leak, spot)
}

// However more covers are laid on a dry tent, and at whatever layers, it stays dry.
pub proof fn spare_covers_do_no_harm(fewer: Layout, more: Layout, shapes: [Shape]) {
  require more.fits(shapes.size) and more.includes(fewer) and sheds_rain(fewer, shapes)
  claim sheds_rain(more, shapes)

  prove every index in 0..run_count {
    every way: List<Laid> {
      if is_way_down(fewer, shapes, index, way) { is_way_down(more, shapes, index, way) }
    }
  }
}

// Some of the covers, or all of them, would be dry in some order, just as they lie.
pub spec fn has_dry_order(layout: Layout, shapes: [Shape]) -> Bool {
  any dry: Layout { is_drawn_from(dry, layout) and sheds_rain(dry, shapes) }
}

pub spec fn is_drawn_from(some_covers: Layout, layout: Layout) -> Bool {
  every laid in some_covers.layers { layout.layers.has(laid) }
}

// The search for an order, which only sees the runs, has every dry order to find.
pub proof fn a_dry_order_shows_in_the_runs(
  dry: Layout,
  layout: Layout,
  shapes: [Shape],
  runs: [Run],
) {
  require layout.fits(shapes.size) and is_drawn_from(dry, layout) and sheds_rain(dry, shapes)
  require runs.size == run_count
    and every index in 0..run_count { is_dressed(runs[index], index, layout.layers, shapes) }
  claim any rank: List<Int> { order.is_dry_by(runs, rank, layout.layers.size) }
  claim layout.layers.size > 1 or sheds_rain(layout, shapes)

  spec rank = layout.layers.map(laid => dry.layer_of(laid.cover) else 0)
  prove every index in 0..run_count {
    every way: List<Laid> {
      if is_way_down(dry, shapes, index, way) {
        order.is_way(runs[index], rank, way.map(laid => layout.layer_of(laid.cover) else 0))
      }
    }
  }

  prove order.is_dry_by(runs, rank, layout.layers.size)
  if layout.layers.size <= 1 { spare_covers_do_no_harm(dry, layout, shapes) }
}

proof fn water_finds_any_way_down(layout: Layout, shapes: [Shape], index: RunIndex, run: Run) {
  require layout.fits(shapes.size) and is_dressed(run, index, layout.layers, shapes)
  claim drip.is_shed(drip.trace(run)) == has_way_down(layout, shapes, index)

  prove every way: List<Laid> {
    if is_way_down(layout, shapes, index, way) { drip.is_shed(drip.trace(run)) }
  } by {
    drip.a_shingled_run_is_dry(run, way.map(laid => layout.layer_of(laid.cover) else 0))
  }

  if drip.is_shed(drip.trace(run)) {
    drip.a_dry_run_is_shingled(run)
    spec way = drip.trace(run).map(water => layout.layers[water.layer() else 0])
    prove is_way_down(layout, shapes, index, way)
  }
}

// The join is like any other line down the tent. Move every cover round by the same number of runs,
// and the same leaks are found that much further round.
pub proof fn leaks_ignore_the_join(
  layout: Layout,
  moved: Layout,
  shapes: [Shape],
  shift: RunIndex,
  before: Shower,
  after: Shower,
) {
  require layout.fits(shapes.size)
  require moved.layers == layout.layers.map(laid => Laid {
    ..laid,
    pose: laid.pose.shifted(shift * cone.run_width, 0),
  })

  require before.runs == footprint.runs(layout, shapes)
    and after.runs == footprint.runs(moved, shapes)
  claim every spot: Spot { after.water_at(spot.moved(shift)) == before.water_at(spot) }
  claim every leak in before.leaks {
    any twin in after.leaks { is_moved(leak, twin, shift) }
  }

  prove every spot: Spot { after.water_at(spot.moved(shift)) == before.water_at(spot) } by {
    spec index = spot.moved(shift).run
    prove every layer, laid in layout.layers {
      cone.offset(moved.layers[layer].pose.bearing, cone.run_bearing(index))
        == cone.offset(laid.pose.bearing, cone.run_bearing(spot.run))
    }

    prove drip.are_alike(before.runs[spot.run], after.runs[index])
    drip.like_runs_have_like_water(before.runs[spot.run], after.runs[index])
  }

  prove every leak in before.leaks {
    any twin in after.leaks { is_moved(leak, twin, shift) }
  } by {
    leaks_follow_the_water(before, after, shift, leak)
  }
}
