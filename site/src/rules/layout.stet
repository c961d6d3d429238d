// Which covers are on the tent, where each one is, and which lies over which.
import json { Json }
import ./cone { Bearing }

// A cover's middle stays between the peak and the hem, so it can't be lost off the tent.
pub type Depth = Int where 0 <= it <= 400

// Degrees clockwise, measured against the slope, so a cover swings as it goes round the tent.
pub type Turn = Int where 0 <= it < 360

// A cover that's flipped has its own left and right swapped, and is then turned like any other.
pub data Pose { bearing: Bearing, depth: Depth, turn: Turn, is_flipped: Bool = false }
pub Pose is Json

pub fn Pose.shifted(self, round: Int, down: Int) -> Pose {
  claim result.is_flipped == @is_flipped

  Pose { ..self, bearing: cone.wrap(@bearing + round), depth: (@depth + down).clamp(0, 400) }
}

pub fn Pose.turned(self, degrees: Int) -> Pose {
  claim result.is_flipped == @is_flipped

  Pose { ..self, turn: (@turn + degrees).floor_mod(360) }
}

// Mirrors a cover about the line that runs down the slope through its middle.
pub fn Pose.flipped(self) -> Pose {
  claim result.bearing == @bearing and result.depth == @depth
  claim result.is_flipped != @is_flipped and (result.turn + @turn) % 360 == 0

  Pose { ..self, turn: (360 - @turn) % 360, is_flipped: not @is_flipped }
}

// `cover` is a position in the camp's list of covers.
pub data Laid { cover: Int, pose: Pose }
pub Laid is Json

// A cover's layer is its position in `layers`, where the first is next to the poles.
pub type Layout { pub readonly layers: List<Laid> = [] }
  // Each cover has one place in the layer order.
  claim every upper in 0..@layers.size {
    every lower in 0..upper { @layers[lower].cover != @layers[upper].cover }
  }

pub fn Layout.new() -> Layout { Layout {} }

// Lays the covers in turn. One that's named twice keeps its first layer and its last pose.
pub fn Layout.of(covers: [Laid]) -> Layout {
  claim if covers.all_distinct(laid => laid.cover) { result.layers == covers }
  claim every laid in covers { result.has(laid.cover) }
  claim every laid in result.layers {
    covers.last_where(named => named.cover == laid.cover) == laid
  }

  claim every upper in 0..result.layers.size {
    every lower in 0..upper {
      first_named(covers, result.layers[lower].cover)
        < first_named(covers, result.layers[upper].cover)
    }
  }

  var layout = Layout()
  for laid in covers { layout.lay(laid.cover, laid.pose) }
  layout
}

spec fn first_named(covers: [Laid], cover: Int) -> Int {
  covers.find_where(laid => laid.cover == cover) else covers.size
}

pub fn Layout.layer_of(self, cover: Int) -> Int? {
  claim (result is none) == every laid in @layers { laid.cover != cover }
  claim if result is some(layer) { 0 <= layer < @layers.size and @layers[layer].cover == cover }

  @layers.find_where(laid => laid.cover == cover)
}

pub fn Layout.has(self, cover: Int) -> Bool { @layer_of(cover) is not none }

// Every cover on the tent is one of the camp's.
pub fn Layout.fits(self, cover_count: Int) -> Bool {
  @layers.all(laid => 0 <= laid.cover < cover_count)
}

// It has all of the other layout's covers, in the same poses and the same order, and maybe more.
pub spec fn Layout.includes(self, other: Layout) -> Bool {
  (every laid in other.layers { @pose_of(laid.cover) == laid.pose })
    and every upper in 0..other.layers.size {
      every lower in 0..upper {
        @is_under(other.layers[lower].cover, other.layers[upper].cover)
      }
    }
}

pub spec fn Layout.is_under(self, cover: Int, other: Int) -> Bool {
  @layer_of(cover) is some(lower) and @layer_of(other) is some(upper) and lower < upper
}

pub fn Layout.pose_of(self, cover: Int) -> Pose? { @layers[try @layer_of(cover)].pose }

// A cover that's new to the tent goes on the outside. One that's only moved keeps its layer.
pub fn Layout.lay(edit self, cover: Int, pose: Pose) {
  claim match old @layer_of(cover) {
    some(layer) =>
      @layers == (old @layers)[..layer] + [Laid { cover, pose }] + (old @layers)[layer + 1..]
    none => @layers == old @layers + [Laid { cover, pose }]
  }

  match @layer_of(cover) {
    some(layer) => @layers[layer].pose = pose
    none => @layers.push(Laid { cover, pose })
  }
}

pub fn Layout.flip(edit self, cover: Int) {
  claim @pose_of(cover) == (old @pose_of(cover)).map(pose => pose.flipped())

  // Every cover keeps its layer, and the others lie just as they did.
  claim @layers.size == old @layers.size and every layer, laid in old @layers {
    @layers[layer].cover == laid.cover and (laid.cover == cover or @layers[layer] == laid)
  }

  if @pose_of(cover) is some(pose) { @lay(cover, pose.flipped()) }
}

pub proof fn two_flips_change_nothing(layout: Layout, cover: Int) {
  claim with_flip(with_flip(layout, cover), cover) == layout
}

fn with_flip(layout: Layout, cover: Int) -> Layout {
  var after = copy layout
  after.flip(cover)
  after
}

pub fn Layout.take_off(edit self, cover: Int) {
  claim not @has(cover)
  claim @layers == others(old @layers, old @layer_of(cover))

  if @layer_of(cover) is some(layer) { _ = @layers.remove(layer) }
}

// Gives a cover another layer, or the nearest that there is. Nothing moves on the tent, and the
// other covers keep their order.
pub fn Layout.restack(edit self, cover: Int, layer: Int) {
  claim if old @has(cover) { @layer_of(cover) == some(layer.clamp(0, @layers.size - 1)) }
  claim @pose_of(cover) == old @pose_of(cover)
  claim others(@layers, @layer_of(cover)) == others(old @layers, old @layer_of(cover))

  from = @layer_of(cover) else return
  laid = @layers.remove(from)
  @layers.insert(layer.clamp(0, @layers.size), laid)
}

spec fn others(layers: [Laid], left_out: Int?) -> [Laid] {
  if left_out is some(layer) { layers[..layer] + layers[layer + 1..] } else { layers }
}
