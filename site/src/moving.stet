// Moves strokes about the paper. Corners have to stay joined and ink has to keep its shape, so
// whatever is joined to a stroke comes along with it.
import ./geometry { Shift, is_shifted_by }
import ./landmarks { remember_moves }
import ./scene { Scene }
import ./sketch { Mark, Picture, Sketch, Stroke }

// The `selected` strokes and all the others of their pieces, in the order that they were drawn.
pub fn with_joined(sketch: Sketch, selected: [Size]) -> List<Size> {
  claim every s in 0..sketch.strokes.size { not selected.has(s) or result.has(s) }
  claim every s in result { s < sketch.strokes.size }
  claim sketch.are_whole_pieces(result)

  // It has no more than that takes.
  claim every others: List<Size> {
    not is_closed_round(sketch, others, selected) or every s in result { others.has(s) }
  }

  var strokes = strokes_at(sketch, Set(), selected)
  loop {
    invariant every others: List<Size> {
      not is_closed_round(sketch, others, selected) or every s in strokes { others.has(s) }
    }

    joints = joints_of(sketch, strokes)
    more = strokes_at(sketch, joints, strokes)
    prove every others: List<Size>, a: Size, b: Size, joint: Int {
      if sketch.are_whole_pieces(others)
          and has_joint(sketch, a, joint)
          and has_joint(sketch, b, joint) {
        others.has(a) == others.has(b)
      }
    } by {
      share_a_piece(sketch, others, a, b, joint)
    }

    if more == strokes { return strokes }
    strokes = more
  }
}

fn joints_of(sketch: Sketch, strokes: [Size]) -> Set<Int> {
  claim every joint in result { is_on(sketch, strokes, joint) }
  claim every mark: Mark {
    if strokes.has(mark.stroke) and sketch.joint_at(mark) is some(joint) { result.has(joint) }
  }

  var joints = Set<Int>()
  for s in strokes {
    for entry in sketch.strokes[s].joints {
      if entry is some(joint) { joints.add(joint) }
    }
  }

  joints
}

// The strokes that have one of the `joints`, and those that are `known` already.
fn strokes_at(sketch: Sketch, joints: Set<Int>, known: [Size]) -> List<Size> {
  claim every s: Size {
    result.has(s) == (s < sketch.strokes.size and is_reached(sketch, joints, known, s))
  }

  sketch.strokes_where(s => {
    known.has(s) or sketch.strokes[s].joints.any(it => it is some(joint) and joints.has(joint))
  })
}

spec fn is_on(sketch: Sketch, strokes: [Size], joint: Int) -> Bool {
  any s in strokes { has_joint(sketch, s, joint) }
}

spec fn has_joint(sketch: Sketch, stroke: Size, joint: Int) -> Bool {
  stroke < sketch.strokes.size and sketch.strokes[stroke].joints.has(joint)
}

proof fn share_a_piece(sketch: Sketch, pieces: [Size], a: Size, b: Size, joint: Int) {
  require sketch.are_whole_pieces(pieces)
    and has_joint(sketch, a, joint)
    and has_joint(sketch, b, joint)

  claim pieces.has(a) == pieces.has(b)

  if sketch.strokes[a].joints.find(joint) is some(i)
      and sketch.strokes[b].joints.find(joint) is some(j) {
    joined_alike(sketch, pieces, Mark { stroke: a, dot: i }, Mark { stroke: b, dot: j })
  }
}

proof fn joined_alike(sketch: Sketch, pieces: [Size], a: Mark, b: Mark) {
  require sketch.are_whole_pieces(pieces) and sketch.are_joined(a, b)

  claim pieces.has(a.stroke) == pieces.has(b.stroke)
}

spec fn is_reached(sketch: Sketch, joints: Set<Int>, known: [Size], stroke: Size) -> Bool {
  known.has(stroke)
    or any entry in sketch.strokes[stroke].joints { entry is some(joint) and joints.has(joint) }
}

spec fn is_closed_round(sketch: Sketch, strokes: [Size], selected: [Size]) -> Bool {
  sketch.are_whole_pieces(strokes) and every s in selected { strokes.has(s) }
}

// The scene's sketch after a move. One that would pass the edge of the paper changes nothing.
pub fn move(scene: Scene, selected: [Size], by: Shift) -> Sketch {
  spec before = scene.sketch
  spec taken = with_joined(before, selected)

  // Just the selection and what's joined to it are shifted, and every dot by the very same amount.
  claim result.strokes.size == before.strokes.size and every s, stroke in result.strokes {
    is_shifted_by(
      before.strokes[s].dots,
      stroke.dots,
      if taken.has(s) and before.has_room(taken, by) { by } else { Shift {} },
    )
  }

  // No choice, joint or pin is made or lost, and each line is held to the pin that it was.
  claim result.pins == before.pins
    and every s, stroke in result.strokes { is_only_moved(before.strokes[s], stroke) }

  // No corner is pulled apart, by however little.
  claim every a: Mark, b: Mark {
    if before.are_joined(a, b) {
      Shift.between(result.ink_at(a), result.ink_at(b))
        == Shift.between(before.ink_at(a), before.ink_at(b))
    }
  }

  var sketch = scene.sketch
  moved = with_joined(sketch, selected)
  if by == Shift {} or not sketch.has_room(moved, by) { return sketch }

  // Moves that were made under pins which have since gone no longer count.
  is_pinned = scene.perspective.is_pinned()
  if not is_pinned { sketch.forget_moves() }
  sketch.move(moved, by)
  if is_pinned { return keeping_points(scene, sketch) }
  remember_moves(edit sketch, scene.perspective.families)
  sketch
}

spec fn is_only_moved(before: Stroke, after: Stroke) -> Bool {
  after == Stroke { ..before, dots: after.dots, vote: after.vote }.with_moved_from(
    after.under_pins.moved_from
  )
}

// A pinned point holds its lines. One that was found since the drag keeps them because they're
// judged where they were. A line with no point starts afresh, unless that would cost another its.
fn keeping_points(before: Scene, take sketch: Sketch) -> Sketch {
  claim result.strokes.size == sketch.strokes.size and result.pins == sketch.pins
  claim every s, stroke in result.strokes {
    stroke == sketch.strokes[s].with_moved_from(stroke.under_pins.moved_from)
  }

  families = before.perspective.families

  // A given line's move is kept even if its point doesn't show, so that the point can catch up.
  given = sketch.strokes_where(s => sketch.given_to(s) is not none)
  var afresh = copy sketch
  afresh.forget_moves(spared: families.flat_map(family => family.strokes) + given)
  if afresh == sketch or families.all(family => family.pin is not none) { return afresh }

  after = Scene.of(afresh).perspective.families
  are_kept = families.all(was => after.any(now => was.strokes.all(s => now.strokes.has(s))))
  if are_kept { afresh } else { sketch }
}

pub fn shifted(take picture: Picture, strokes: [Size], by: Shift) -> Picture {
  for s in strokes { picture[s] = picture[s].map(dot => dot.shifted(by.x, by.y)) }
  picture
}

// Whether the sketches have the same strokes in the same order, wherever those have been moved.
pub fn has_same_strokes(before: Sketch, after: Sketch) -> Bool {
  if after.strokes.size != before.strokes.size { return false }
  for s, stroke in after.strokes {
    was = before.strokes[s].dots
    if not is_shifted_by(was, stroke.dots, Shift.between(was[0], stroke.dots[0])) { return false }
  }

  true
}
