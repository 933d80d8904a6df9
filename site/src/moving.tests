import json
import ./edit_helpers {
  dragged, drawing_of, drawn_on, erased, given, groups, kept, moved, picture, reset, with_new_point,
}
import ./examples { Example }
import ./frame { find_pieces }
import ./geometry { Dot, are_within, direction, distance, vec }
import ./helpers { chair, flat_line, legs, room, strays, tangle }

// Whether each dot is within a pixel of where the move would have taken it.
fn looks_moved(before: [List<Dot>], after: [List<Dot>], across: Int, down: Int) -> Bool {
  (was, now) = (before.flat_map(dots => dots), after.flat_map(dots => dots))
  List
    .filled_by(was.size, d => are_within(was[d].shifted(10 * across, 10 * down), now[d], 10))
    .all(it => it)
}

test "a moved line loses its point, and gains it again" {
  sketch = drawing_of(room + [flat_line])
  lowered = moved(sketch, [9], 0, 300)
  expect lowered.ink() == drawing_of(room + [(560, 470, 680, 476)]).ink()
  expect groups(lowered) == "Left 3 4 5, Right 6 7 8, Upright 0 1 2"
  expect moved(lowered, [9], 0, -300) == sketch
}

test "a whole chair comes along with any one of its strokes, and nothing else does" {
  sketch = drawing_of(chair + [(800, 300, 800, 500)])
  after = moved(sketch, [each(0, 4, 10)], 100, -50)
  shifted = chair.map(((x1, y1, x2, y2)) => (x1 + 100, y1 - 50, x2 + 100, y2 - 50))
  expect looks_moved(picture(sketch)[..11], picture(after)[..11], 100, -50)
  expect after.ink() == drawing_of(shifted + [(800, 300, 800, 500)]).ink()
}

test "the strokes that come along are just those of the selected pieces" (seed: u8, picks: [u8]) {
  sketch = tangle(seed, 12)
  selected = picks[..min(picks.size, 2)].map(it => Size(it % 12))
  pieces = find_pieces(sketch.strokes.map(stroke => stroke.joints.filter_map(joint => joint)))
  expect with_joined(sketch, selected)
    == pieces.filter(piece => piece.any(s => selected.has(s))).flat_map(piece => piece).sorted()
}

test "a stroke that lands on another isn't joined to it" {
  piled = moved(drawing_of(legs), [2], -100, 0)
  expect piled.ink()[2] == piled.ink()[1] and with_joined(piled, [2]) == [2]
}

test "a follower comes along with its corner, and still goes back with it" {
  leaning = dragged(drawing_of(legs), "Upright", vec(900.0, -100.0))
  top = picture(leaning)[0][0]
  sketch = reset(drawn_on(leaning, [(top.x / 10, top.y / 10, 200, 250)]))
  after = moved(sketch, [each(0, 3)], -40, 70)
  expect picture(sketch)[3] != sketch.ink()[3]
  expect [0, 3].all(s => looks_moved([picture(sketch)[s]], [picture(after)[s]], -40, 70))
}

test "an example that's moved as a whole looks as it did" {
  sketch = each(Example.cafe, Example.hall, Example.chair).sketch()
  after = moved(sketch, sketch.strokes_where(_ => true), 1234, -567)
  expect groups(after) == groups(sketch)
  expect looks_moved(picture(sketch), picture(after), 1234, -567)
}

test "ink can go right up to the edge of the paper, and isn't squashed against it" {
  at_edge = moved(drawing_of([(0, 0, 100, 0)]), [0], 1_999_900, 0)
  expect at_edge.ink()[0].last()?.x == 20_000_000 and moved(at_edge, [0], 1, 0) == at_edge
}

// A line's length at Straight, and by how many pixels it would miss its point if it ran on.
fn length_and_miss(sketch: Sketch, stroke: Size) -> (F64, F64) {
  (perspective, dots) = (Scene.of(sketch).perspective, picture(sketch)[stroke])
  point = perspective.families[perspective.family_of(stroke) else panic("no point")].point
  (from, to) = (dots[0].vec(), dots[dots.size - 1].vec())
  (distance(from, to), direction(from, to).cross(point - from).abs())
}

test "while points are pinned, a moved line swings all the way to its point and doesn't shrink" {
  sketch = dragged(drawing_of(room + [flat_line]), "Right", vec(1150.0, 300.0))

  // The line goes lower, under its point, and past it.
  (across, down) = each((0, 300), (-520, 300), (-1000, 50))
  after = moved(sketch, [9], across, down)
  expect groups(after) == groups(sketch) and after.pins == sketch.pins
  expect picture(after)[..9] == picture(sketch)[..9]
  (length, miss) = length_and_miss(after, 9)
  expect (length - 120.0).abs() < 2.0 and miss < 1.0
  expect picture(moved(after, [9], -across, -down)) == picture(sketch)
}

// So near the point, it slides as well as swinging, and that stretches it a little.
test "a line that's moved onto its pinned point, or next to it, aims at it" {
  sketch = dragged(drawing_of(room + [flat_line]), "Right", vec(1150.0, 300.0))
  (across, down) = each((-520, -23), (-490, 0))
  (length, miss) = length_and_miss(moved(sketch, [9], across, down), 9)
  expect 118.0 < length < 140.0 and miss < 1.0
}

test "while points are pinned, a moved line that has no point takes none of them" {
  sketch = dragged(drawing_of(room + [(560, 470, 680, 476)]), "Right", vec(1150.0, 300.0))
  after = moved(sketch, [9], 0, -300)
  expect groups(after) == groups(sketch)
  expect groups(reset(after)) == "Left 3 4 5 9, Right 6 7 8, Upright 0 1 2"
}

// Upright is pinned, and Left has been found since.
fn with_late_point() -> Sketch {
  drawn_on(dragged(drawing_of(room[..3]), "Upright", vec(900.0, -2000.0)), room[3..6])
}

test "a point that was found since the drag keeps a moved line, and isn't pinned by that" {
  sketch = with_late_point()
  after = json.decode<Sketch>(json.encode(moved(moved(sketch, [5], 300, 0), [5], 0, 300)))
  expect groups(after) == "Left 3 4 5, Upright 0 1 2" and after.pins == sketch.pins
  expect length_and_miss(after, 5).1 < 1.0 and picture(after)[..5] == picture(sketch)[..5]
  expect groups(drawn_on(after, [flat_line])) == "Left 3 4 5 6, Upright 0 1 2"
  expect groups(dragged(after, each("Left", "Upright"), vec(0.0, 0.0))) == groups(after)
}

test "once no point is pinned, a moved line is judged where it is" {
  after = moved(with_late_point(), [5], 300, 300)
  expect groups(reset(after)) == "Upright 0 1 2"
  expect groups(kept(after, [0])) == "" and groups(erased(after, [0])) == ""

  // Nor does a new drag bring back the place where it was.
  redrawn = drawn_on(erased(after, [0]), [room[0]])
  expect groups(dragged(redrawn, "Upright", vec(900.0, -2000.0))) == "Upright 0 1 5"
}

test "while points are pinned, a line with no point can be moved to complete a new one" {
  sketch = drawn_on(with_late_point(), room[6..8] + [(950, 500, 830, 530)])
  expect groups(sketch) == "Left 3 4 5, Upright 0 1 2"
  expect groups(moved(sketch, [8], 0, -300)) == "Left 3 4 5, Right 6 7 8, Upright 0 1 2"
}

test "while points are pinned, a move makes no new point that would take another's lines" {
  // Once they're moved, these two meet the last of Left's lines at (900, 350).
  sketch = drawn_on(with_late_point(), [(600, -350, 750, -200), (1200, -350, 1050, -200)])
  after = moved(sketch, [6, 7], 0, 400)
  expect groups(sketch) == "Left 3 4 5, Upright 0 1 2" and groups(after) == groups(sketch)
  expect groups(reset(after)) == "Middle 5 6 7, Upright 0 1 2"
}

const with_middle = "Left 3 4 5, Middle 9 10 11, Right 6 7 8, Upright 0 1 2"

test "a point that was made by hand goes along with its lines" {
  sketch = with_new_point(drawing_of(room + strays), [9, 10, 11])
  after = moved(sketch, [9, 10, 11], 900, 400)
  expect groups(after) == with_middle
  expect looks_moved(picture(sketch)[9..], picture(after)[9..], 900, 400)
}

test "a point that was made by hand stays while points are pinned, and catches up at the reset" {
  made = with_new_point(drawing_of(room + strays), [9, 10, 11])
  pinned = dragged(made, "Right", vec(1150.0, 300.0))
  made_since =
    with_new_point(dragged(drawing_of(room + strays), "Right", vec(1150.0, 300.0)), [9, 10, 11])
  after = moved(each(pinned, made_since), [9, 10, 11], 900, 400)
  expect Scene.of(after).perspective.families.any(it => distance(it.point, vec(640.0, 150.0)) < 1.0)
  expect length_and_miss(after, 9).1 < 2.0
  expect picture(reset(after)) == picture(moved(made, [9, 10, 11], 900, 400))
}

test "a point that doesn't show goes along with its lines, and comes back with a third there" {
  sketch = erased(with_new_point(drawing_of(room + strays), [9, 10, 11]), [11])
  pinned = dragged(sketch, "Right", vec(1150.0, 300.0))
  after = each(moved(sketch, [9, 10], 0, 600), reset(moved(pinned, [9, 10], 0, 600)))
  expect groups(drawn_on(after, [(730, 1050, 760, 1150)])) == with_middle
}

test "a point that only shows thanks to a given line goes along with the two that fit it" {
  sketch = erased(given(drawing_of(room + [flat_line]), [9], "Right"), [8])
  after = moved(sketch, [6, 7, 8], 500, -500)
  expect groups(after) == groups(sketch)
  expect looks_moved(picture(sketch)[6..], picture(after)[6..], 500, -500)
}

test "a given line that's moved alone leaves the points where they are, and takes no other" {
  sketch = given(drawing_of(room + [flat_line]), [9], "Left")

  // It fits Right there.
  after = moved(sketch, [9], 100, -40)
  expect after.given_to(9) == sketch.given_to(9) and groups(after) == groups(sketch)
  expect picture(after)[..9] == picture(drawing_of(room))
}
