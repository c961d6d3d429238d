import ./samples { middle, stack_of }

fn order(layout: Layout) -> List<Int> { layout.layers.map(laid => laid.cover) }

test "a new cover goes on the outside, and a moved one keeps its layer" {
  var layout = stack_of([4, 2, 7])
  layout.lay(2, middle.shifted(50, 0))
  expect order(layout) == [4, 2, 7]
  expect layout.pose_of(2)?.bearing == 950
}

test "a cover that's listed twice is only laid once" { expect order(stack_of([1, 2, 1])) == [1, 2] }

test "restacking stops at the innermost and outermost layers" {
  var layout = stack_of([4, 2, 7])
  layout.restack(4, 1)
  expect order(layout) == [2, 4, 7]
  layout.restack(7, -3)
  expect order(layout) == [7, 2, 4]
  layout.restack(2, 9)
  expect order(layout) == [7, 4, 2]
}

test "a cover that isn't on the tent can't be restacked or taken off" {
  var layout = stack_of([4, 2])
  layout.restack(9, 0)
  layout.take_off(9)
  expect order(layout) == [4, 2]
  layout.take_off(4)
  expect order(layout) == [2]
}

test "a pose goes round the tent and turns without end, but stops at the peak and the hem" {
  expect middle.shifted(1000, 500) == Pose { bearing: 100, depth: 400, turn: 0 }
  expect middle.shifted(-1000, -500).turned(-5) == Pose { bearing: 1700, depth: 0, turn: 355 }
}

test "a flip mirrors the turn, and leaves the cover in its place and its layer" {
  (turn, mirrored) = each((35, 325), (0, 0), (180, 180), (359, 1))
  var layout = stack_of([4, 2, 7])
  layout.lay(2, middle.turned(turn))
  before = copy layout
  layout.flip(2)
  expect order(layout) == [4, 2, 7] and layout.pose_of(4) == middle and layout.pose_of(7) == middle
  expect layout.pose_of(2) == Pose { ..middle.turned(mirrored), is_flipped: true }
  layout.flip(2)
  layout.flip(9)
  expect layout == before
}
