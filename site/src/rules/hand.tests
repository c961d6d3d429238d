import ./cone { Spot }
import ./layout { Laid, Turn }
import ./samples { rectangle }

const front = Pose { bearing: 900, depth: 200, turn: 0 }
const shapes = [rectangle(60.0, 60.0), rectangle(200.0, 500.0)]

fn buried() -> Layout {
  Layout.of([Laid { cover: 0, pose: front }, Laid { cover: 1, pose: front }])
}

test "a buried cover can only be taken by its handle" {
  expect Hand.on_cover(buried(), shapes, vec2(5.0, 200.0))?.cover == 1
  expect Hand.on_handle(buried(), 0, vec2(5.0, 200.0), 15.0)?.cover == 0
  expect Hand.on_handle(buried(), 0, vec2(25.0, 200.0), 15.0) is none
}

test "what's folded back at the smoke hole or the hem can't be taken" {
  expect Hand.on_cover(buried(), shapes, vec2(0.0, each(20.0, 420.0))) is none
}

test "the knob turns a cover to point at the pointer" {
  var hand = Hand.on_handle(buried(), 0, vec2(0.0, 150.0), 15.0) else panic("there's a knob")
  hand.follow(vec2(300.0, 200.0))
  expect hand.pose == Pose { ..front, turn: 90 }
  hand.follow(vec2(-10.0, 190.0))
  expect hand.pose == Pose { ..front, turn: 315 }
}

test "a cover that's dragged off and back on again keeps its layer" {
  var hand = Hand.on_handle(buried(), 0, vec2(0.0, 200.0), 15.0) else panic("there's a handle")
  hand.follow(vec2(0.0, 470.0))
  expect not hand.let_go(buried()).has(0)
  hand.follow(vec2(0.0, 300.0))
  expect hand.let_go(buried()).layers[0] == Laid { cover: 0, pose: Pose { ..front, depth: 300 } }
}

type Gesture = move_to(Spot) | turn_by(Turn)

fn point_of(spot: Spot) -> Point {
  cone.unrolled(F64(cone.run_bearing(spot.run)), cone.step_depth(spot.step))
}

test "however a cover is held and turned, it stays still while the pointer does" (
  pose: Pose,
  pressed: Spot,
  gestures: List<Gesture>,
) {
  // Every point is within reach, of the knob or of the middle.
  var at = point_of(pressed)
  var hand = Hand.on_handle(Layout.of([Laid { cover: 0, pose }]), 0, at, 900.0) else never
  for gesture in [Gesture.turn_by(0)] + gestures {
    match gesture {
      :move_to(spot) => {
        at = point_of(spot)
        hand.follow(at)
      }
      :turn_by(degrees) => hand.turn(degrees)
    }

    before = copy hand.pose
    hand.follow(at)
    expect hand.pose == before
  }
}

test "a flipped cover follows the knob and a drag just as it would right side up" (
  pose: Pose,
  pressed: Spot,
  gestures: List<Gesture>,
) {
  var hands = [false, true].map(is_flipped => {
    layout = Layout.of([Laid { cover: 0, pose: Pose { ..pose, is_flipped } }])
    Hand.on_handle(layout, 0, point_of(pressed), 900.0) else never
  })

  for gesture in gestures {
    for edit hand in hands {
      match gesture {
        :move_to(spot) => hand.follow(point_of(spot))
        :turn_by(degrees) => hand.turn(degrees)
      }
    }

    expect hands[1].pose == Pose { ..hands[0].pose, is_flipped: true }
  }
}
