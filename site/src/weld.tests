import ./helpers { ruled, sketch_of }

fn corner() -> Sketch {
  sketch_of([ruled(100.0, 0.0, 0.0, 0.0), ruled(3.0, 4.0, 3.0, 100.0)])
}

// The first stroke goes 50 pixels up and the second goes 50 to the right.
fn torn(sketch: Sketch) -> Picture {
  [
    sketch.strokes[0].dots.map(dot => Dot { ..dot, y: dot.y - 500 }),
    sketch.strokes[1].dots.map(dot => Dot { ..dot, x: dot.x + 500 }),
  ]
}

fn welded(is_fixed: [Bool], proposed: [List<Dot>], slack: Slack) -> Picture {
  weld(corner(), following.find_roles(corner(), is_fixed), proposed, slack)
}

test "a corner that the proposal tears apart is closed again" {
  picture = welded([false, false], torn(corner()), 0)
  expect picture[0] == torn(corner())[0]
  expect picture[1][0] == Dot { x: 0, y: -500 }
  expect picture[1][1..] == torn(corner())[1][1..]
}

test "a corner goes to the stroke that can't move" {
  picture = welded([false, true], torn(corner()), 0)
  expect picture[1] == corner().strokes[1].dots
  expect picture[0].last() == Dot { x: 30, y: 40 }
}

test "a gap within the slack is left alone" {
  expect welded([false, false], corner().ink(), 40) == corner().ink()
  expect welded([false, false], corner().ink(), 39) != corner().ink()
}
