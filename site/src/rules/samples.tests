// Inputs that the tests share. The rules themselves use none of this.
import vectors { vec2 }
import ./camp { Kit }
import ./drip { Run, Span }
import ./layout { Laid, Layout, Pose }
import ./shape { Shape }

pub fn rectangle(width: F64, height: F64) -> Shape {
  (x, y) = (width / 2.0, height / 2.0)
  Shape { rings: [[vec2(-x, -y), vec2(x, -y), vec2(x, y), vec2(-x, y)]] }
}

// Each span is a layer, and the steps that it goes from and up to.
pub fn run_of(spans: [(Int, Int, Int)]) -> Run {
  Run { spans: spans.map(((layer, from, to)) => Span { layer, from, to }) }
}

pub const middle = Pose { bearing: 900, depth: 200, turn: 0 }

// These covers, innermost first, all in the middle of the tent.
pub fn stack_of(covers: [Int]) -> Layout {
  Layout.of(covers.map(cover => Laid { cover, pose: middle }))
}

// Makes a tent of a camp's covers from generated numbers and poses.
pub fn jumble(kit: Kit, covers: [(u8, Pose)]) -> Layout {
  Layout.of(covers.map(((number, pose)) => Laid { cover: number % kit.covers.size, pose }))
}

// fit.stet has its own, which is kept apart from this because these tents are what check it.
pub fn moved_round(layout: Layout, tenths: Int) -> Layout {
  Layout.of(layout.layers.map(laid => Laid { ..laid, pose: laid.pose.shifted(tenths, 0) }))
}

// A camp's answer, after twenty presses of Right on every cover.
pub fn moved_answer(kit: Kit) -> Layout { moved_round(kit.answer, 300) }
