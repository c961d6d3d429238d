// The covers as they lie on the unrolled cone. The board and the standing tent are both drawn from
// this one picture, so they can't disagree.
import browser
import math { pi }
import vectors { vec2 }
import ../rules/cone { half_circle, hem_depth, smoke_hole_depth }
import ../rules/cover { Cover }
import ../rules/layout { Layout, Pose }
import ./cover_art
import ./keeping { Frame, Kept }
import ./surface { Pen }

// The picture goes this far past the half disc's two edges, where the tent carries on.
pub const margin = 26.0

const width = 2.0 * hem_depth
const frame = Frame { corner: vec2(-hem_depth, -margin), size: vec2(width, hem_depth + margin) }

data Subject { layout: Layout, covers: List<Cover> }

var picture = Kept<Subject>()

// This goes up whenever the picture is painted.
pub var edition = 0

// Paints the picture again, unless it already shows this.
pub fn update(covers: List<Cover>, layout: Layout) {
  @picture.update(Subject { layout, covers }, _ => frame, pen => paint(pen, covers, layout))
}

fn paint(pen: Pen, covers: [Cover], layout: Layout) {
  @edition += 1
  pen.save()
  pen.begin_path()
  surface.add_circle(pen, vec2(0.0, 0.0), hem_depth)
  surface.add_circle(pen, vec2(0.0, 0.0), smoke_hole_depth)
  pen.clip(:evenodd)
  for laid in layout.layers {
    in_place(pen, laid.pose, () => cover_art.draw(pen, covers[laid.cover]))
  }

  pen.restore()
}

// Runs `draw_cover` with the pen's origin at a cover's middle. It does so twice, since half a turn
// of the half disc is once round the tent, and the second time draws what's across the join.
pub fn in_place(pen: Pen, pose: Pose, draw_cover: fn()) {
  for further_round in [0.0, pi] {
    pen.save()
    pen.rotate(cone.radians(F64(half_circle - pose.bearing)) + further_round)

    // As in the rules, a cover reaches at most halfway round the tent.
    pen.begin_path()
    pen.rect(-width, 0, 2.0 * width, width)
    pen.clip()
    pen.translate(0, pose.depth)
    pen.rotate(F64(pose.turn).to_radians())
    if pose.is_flipped { pen.scale(-1, 1) }
    draw_cover()
    pen.restore()
  }
}

// Draws the picture with the peak at the pen's origin.
pub fn draw(pen: Pen) { @picture.draw(pen) }

// The picture as something to fill a shape with, again with the peak at the pen's origin.
pub fn pattern(pen: Pen) -> CanvasPattern { @picture.pattern(pen) }
