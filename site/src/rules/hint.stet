// Grandmother's advice. It leads to the camp's known answer one move at a time, though there are
// many other ways to make a tent dry.
import ./camp { Kit }
import ./footprint
import ./layout { Laid, Layout }
import ./tent

// `cover` and `under` are covers.
pub type Hint = none_needed | place(Laid) | tuck(cover: Int, under: Int)

// She only fusses over a cover that's nearly right once everything else has been mended.
const near_enough = 18.0

pub fn next(kit: Kit, layout: Layout) -> Hint {
  if tent.is_dry(layout, kit.shapes()) { return :none_needed }
  misplaced(kit, layout, near_enough)
    else misordered(kit, layout)
    else misplaced(kit, layout, 0.0)
    else panic("the answer is dry, and spare covers can't make it leak")
}

pub fn Hint.follow(self, edit layout: Layout) {
  match self {
    :none_needed => {}
    :place(laid) => layout.lay(laid.cover, laid.pose)
    :tuck(cover, under) => if layout.layer_of(under) is some(layer) { layout.restack(cover, layer) }
  }
}

fn misplaced(kit: Kit, layout: Layout, slack: F64) -> Hint? {
  Hint.place(try kit.answer.layers.first_where(wanted => {
    pose = layout.pose_of(wanted.cover) else return true
    kit.covers[wanted.cover].shape.rings[0].any(corner => {
      (at, goal) = (footprint.unrolled(pose, corner), footprint.unrolled(wanted.pose, corner))

      // A point and its opposite are the same place on the tent.
      min((at - goal).length(), (at + goal).length()) > slack
    })
  }))
}

// Finds the innermost layer at which the order differs from the answer's, leaving out spare covers.
fn misordered(kit: Kit, layout: Layout) -> Hint? {
  for layer, laid in layout.layers.filter(laid => kit.answer.has(laid.cover)) {
    wanted = kit.answer.layers[layer].cover
    if wanted != laid.cover { return Hint.tuck(wanted, laid.cover) }
  }

  none
}
