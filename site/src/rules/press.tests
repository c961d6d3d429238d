import vectors { vec2 }

// Whether a press is a drag once it has been to each of these many pixels to the right.
fn is_drag_after(path: [F64], load: Load, is_finger: Bool) -> Bool {
  var press = Press(1, vec2(30.0, 50.0), is_finger)
  for right in path { press.move_to(vec2(30.0 + right, 50.0), load) }
  press.is_drag()
}

test "a finger has ten pixels of slack, whatever it would move" {
  load = each(Load.all)
  expect not is_drag_after([10.0, -10.00001], load, is_finger: true)
  expect is_drag_after([10.1], load, is_finger: true)
}

test "a mouse drags a cover at four pixels, nothing past ten, and the standing tent at once" {
  (load, near, far) = each((Load.cover, 3.9, 4.0), (Load.nothing, 10.0, 10.1))
  expect not is_drag_after([near], load, is_finger: false)
  expect is_drag_after([far], load, is_finger: false)
  expect is_drag_after([0.1], :standing_tent, is_finger: false)
}

test "a drag that comes back to where it landed is still a drag, and is followed there" {
  var press = Press(1, vec2(30.0, 50.0), each(true, false))
  for at in [vec2(30.0, 70.0), vec2(30.0, 50.0)] { press.move_to(at, :cover) }
  expect press.dragged_to == vec2(30.0, 50.0)
}
