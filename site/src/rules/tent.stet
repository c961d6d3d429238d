// A whole tent, where the rules about covers and the rules about water meet.
import ./cone { Spot }
import ./drip
import ./footprint { lies_on }
import ./layout { Layout }
import ./shape { Shape }
import ./shower { Leak, Shower, every_leak_has_its_cause }

pub fn is_dry(layout: Layout, shapes: [Shape]) -> Bool {
  Shower(footprint.runs(layout, shapes)).is_dry()
}

// A leak's layers are places in the layout, so the report names the covers that are at fault.
pub proof fn a_leak_blames_the_right_covers(
  layout: Layout,
  shapes: [Shape],
  shower: Shower,
  leak: Leak,
  spot: Spot,
) {
  require layout.fits(shapes.size) and shower.runs == footprint.runs(layout, shapes)
  require shower.leaks.has(leak) and leak.spots.has(spot)

  spec layers = layout.layers
  claim match leak.cause {
    :bare_spot => every laid in layers { not lies_on(laid, shapes, spot.run, spot.step) }
    :wrong_lap(over, under) => 0 <= under < over < layers.size
      and lies_on(layers[under], shapes, spot.run, spot.step - 1)
      and not lies_on(layers[under], shapes, spot.run, spot.step)
      and shower.water_at(spot) is :through_lap(lap)
      and not lies_on(layers[over], shapes, spot.run, lap.edge - 1)
      and every step in lap.edge..=spot.step { lies_on(layers[over], shapes, spot.run, step) }
  }

  every_leak_has_its_cause(shower, leak, spot)
}
