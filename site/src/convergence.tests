import test_tabs
import ./choosing { Refusal }
import ./edit_helpers { dragged, with_new_point, with_trace }
import ./helpers { Ends, ruled, sketch_of, trace_of }
import ./legend as names
import ./scene { Scene }
import ./sketch { Sketch }
import ./page_helpers { drag_by, draw, handle_place, hint, legend, open_with, overrule, press }

const floorboards: List<Ends> = [(240, 600, 560, 280), (640, 600, 640, 280), (1040, 600, 720, 280)]

test "long floorboards get their point, can have a new one, and take a fourth" with test_tabs {
  set_time_limit(2m)
  tab = open_with(floorboards)
  expect legend(tab) == ["Middle 3 strokes"]
  expect distance(handle_place(tab, "Middle"), vec(640.0, 200.0)) < 3.0

  overrule(tab, [0, 1, 2], "New point")
  expect legend(tab) == ["Middle 3 strokes"] and hint(tab) == "3 strokes are selected."
  expect distance(handle_place(tab, "Middle"), vec(640.0, 200.0)) < 3.0

  press(tab, "Undo")
  drag_by(tab, "Middle", 10.0, 0.0)
  tab.click("Pencil")
  draw(tab, trace_of((440, 600, 608, 280)))
  expect legend(tab) == ["Middle 4 strokes"]
}

test "long lines have a point that they stop 56 pixels short of, and not 50" with test_tabs {
  (short, expected) = each((56, "Middle 3 strokes"), (50, "3 left as drawn"))
  tab = open_with([-1, 0, 1].map(side => (640 + 400 * side, 600, 640 + short * side, 200 + short)))
  expect legend(tab) == [expected]
}

test "long lines that meet in a corner have no point, and can't be given one" with test_tabs {
  set_time_limit(2m)
  tab = open_with([(640, 400, 640, 600), (640, 400, 440, 320), (640, 400, 840, 320)])
  expect legend(tab) == ["3 left as drawn"]
  overrule(tab, [0, 1, 2], "New point")
  expect legend(tab) == ["3 left as drawn"] and hint(tab) == "These lines don't all fit one point."
}

test "a short line only has to stop short by 0.4 of its length, and a long one by 55 pixels" {
  for (length, least) in [(50.0, 20.0), (100.0, 40.0), (140.0, 55.0), (1000.0, 55.0)] {
    line = Line { middle: vec(-length / 2.0, 0.0), direction: vec(1.0, 0.0), length }
    expect fits(line, vec(least + 0.1, 0.0)) and not fits(line, vec(least - 0.1, 0.0))
  }
}

const spot = vec(640.0, 200.0)

// A line that lies this many degrees round from the spot, and stops `short` of it.
fn ray(degrees: Int, short: F64, length: F64) -> List<Vec> {
  [from, to] = [short + length, short].map(it => spot + heading(F64(degrees).to_radians()) * it)
    else panic("two ends")
  ruled(from.x, from.y, to.x, to.y)
}

// The lines that have a point within 3 pixels of the spot.
fn lines_at_spot(sketch: Sketch) -> List<Size> {
  near = Scene.of(sketch).perspective.families.filter(it => distance(it.point, spot) < 3.0)
  near.flat_map(it => it.strokes)
}

test "lines that stop 60 pixels short or more take their point, however long they are" (
  first: u8,
  spread: u8,
  sizes: [(u8, u8); 4],
  is_drawn_outward: Bool,
) {
  lines = List.filled_by(4, i => {
    degrees = 2 * Int(first) + i * (14 + Int(spread) % 37)
    line = ray(degrees, 60.0 + F64(sizes[i].0), 1400.0 - 5.0 * F64(sizes[i].1))
    if is_drawn_outward { line.reversed() } else { line }
  })

  three = sketch_of(lines[..3])
  expect lines_at_spot(three) == [0, 1, 2]
  expect lines_at_spot(with_new_point(three, [0, 1, 2])) == [0, 1, 2]

  var pinned = dragged(three, names.entries(Scene.of(three).perspective)[0].name, spot)
  pinned = with_trace(pinned, lines[3])
  expect lines_at_spot(pinned) == [0, 1, 2, 3]
}

test "lines that meet in a corner make no point there, however long they are" (
  first: u8,
  spread: u8,
  sizes: [(i8, u8); 3],
) {
  sketch = sketch_of(List.filled_by(3, i => {
    degrees = 2 * Int(first) + i * (30 + Int(spread) % 91)
    ray(degrees, F64(sizes[i].0) / 12.0, 40.0 + 5.0 * F64(sizes[i].1))
  }))

  made = with_new_point(sketch, [0, 1, 2]) catch Refusal(_) { copy sketch }
  for it in [sketch, made] {
    expect Scene.of(it).perspective.families.all(family => distance(family.point, spot) > 20.0)
  }
}
