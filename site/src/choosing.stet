// The choices by which a person overrules the page's guesses. Each gives the scene's sketch, with
// that choice made for the `selected` strokes. One that changes nothing gives it back as it is.
import ./bearing { Bearing }
import ./geometry { Dot }
import ./grouping { best_point, common_point }
import ./holding { hold_at, hold_for_old_line }
import ./landmarks { remember }
import ./perspective { Family, fewest_strokes, most_points }
import ./scene { Scene }
import ./shapes { Line }
import ./sketch { Choice, Hold, Landmark, Sketch }

// Just these strokes have been given the choice, and no stroke's ink, joints or gaps have changed.
// Nor has a point been pinned.
spec fn is_chosen(before: Sketch, after: Sketch, strokes: [Size], choice: Choice?) -> Bool {
  after.pins.size == before.pins.size
    and after.strokes.size == before.strokes.size
    and every s, stroke in after.strokes {
      was = before.strokes[s]
      (stroke.dots, stroke.joints, stroke.ties) == (was.dots, was.joints, was.ties)
        and stroke.choice == if strokes.has(s) { choice } else { was.choice }
    }
}

pub fn keep_as_drawn(scene: Scene, selected: [Size]) -> Sketch {
  claim is_chosen(scene.sketch, result, selected, some(:keep))

  var sketch = scene.sketch
  changed = selected.filter(s => sketch.strokes[s].choice is not some(:keep))
  if changed.is_empty() { return sketch }
  choose(edit sketch, scene, changed, some(:keep), _ => none)
  remember(edit sketch, families_without(scene, changed))
  sketch
}

// While points are pinned, the page doesn't look for their lines again, so this does.
pub fn let_page_decide(scene: Scene, selected: [Size]) -> Sketch {
  claim is_chosen(scene.sketch, result, selected, none)

  var sketch = scene.sketch
  changed = selected.filter(s => sketch.strokes[s].choice is not none)
  if changed.is_empty() { return sketch }
  choose(
    edit sketch,
    scene,
    changed,
    none,
    line => hold_for_old_line(line, scene.sketch, scene.perspective.families),
  )
  remember(edit sketch, families_without(scene, changed))
  sketch
}

// Ovals and doodles are passed over.
pub fn lines_among(sketch: Sketch, selected: [Size]) -> List<Size> {
  selected.filter(s => sketch.drawn_shape(s) is :line(_))
}

// `to` is the number of one of the scene's families.
pub fn give(scene: Scene, selected: [Size], to: Size) -> Sketch {
  spec own = scene.perspective.families[to].landmark else scene.sketch.landmarks.size
  claim is_chosen(scene.sketch, result, lines_among(scene.sketch, selected), some(:give(own)))

  family = scene.perspective.families[to]
  var sketch = scene.sketch

  // A line that was given up at a drag may be given again, since it needn't stand true by then.
  changed = lines_among(sketch, selected).filter(s => {
    sketch.given_to(s) is none
      or sketch.given_to(s) != family.landmark
      or (scene.perspective.is_pinned() and not family.strokes.has(s))
  })

  if changed.is_empty() { return sketch }
  landmark = family.landmark else sketch.add_landmark(
    Landmark { place: Dot.at(family.home), bearing: family.bearing, origin: :usual },
    family.pin,
  )

  // A line that fits no place where its pinned point has been is taken to be drawn for where it is.
  choose(edit sketch, scene, changed, some(:give(landmark)), line => {
    hold_for_old_line(line, scene.sketch, [family]) else hold_at(family, family.point)
  })

  var families = families_without(scene, changed)
  families[to].landmark = landmark
  remember(edit sketch, families)
  sketch
}

pub table Refusal | message: Str {
  too_few_lines   | "A new point takes at least three straight lines."
  no_room         | "There are six points already, and no room for another."
  no_common_point | "These lines don't all fit one point."
}

// Makes a point where the selected lines aim, and gives them to it.
pub fn make_point(scene: Scene, selected: [Size]) -> Sketch {
  spec chosen = lines_among(scene.sketch, selected)
  claim if succeeds { chosen.size >= 3 and scene.perspective.families.size < 6 }
  claim if succeeds {
    is_chosen(scene.sketch, result, chosen, some(:give(scene.sketch.landmarks.size)))
  }

  var sketch = scene.sketch
  (strokes, families) = (lines_among(sketch, selected).sorted(), scene.perspective.families)
  if strokes.size < fewest_strokes { fail Refusal.too_few_lines }
  if families.size == most_points { fail Refusal.no_room }
  lines = strokes.filter_map(s => sketch.drawn_shape(s).as_line())
  point = common_point(lines, families.map(family => family.home)) else fail Refusal.no_common_point

  made = Landmark { place: Dot.at(point), bearing: Bearing.of(lines, point), origin: :made }
  landmark = sketch.add_landmark(made, none)
  choose(edit sketch, scene, strokes, some(:give(landmark)), _ => none)

  // Lines that fit the new point better take it too, unless that would crowd out another.
  attracted = families.flat_map(family => family.strokes.filter(s => {
    scene.shapes[s] is :line(line) and best_point(line, [family.home, point]) == 1
  }))

  var shared = copy sketch
  remember(edit shared, families_without(scene, strokes + attracted))
  if Scene.of(shared).perspective.families.size > families.size { return shared }
  remember(edit sketch, families_without(scene, strokes))
  sketch
}

// An oval keeps its holds, which only say when it was drawn. A line has what `hold_of` gives it.
fn choose(
  edit sketch: Sketch,
  scene: Scene,
  chosen: [Size],
  choice: Choice?,
  hold_of: fn(Line) -> Hold?,
) {
  sketch.choose(chosen, choice, s => match scene.drawn_shape(s) {
    :line(line) => if hold_of(line) is some(hold) { [hold] } else { [] }
    :oval(_) => scene.sketch.strokes[s].under_pins.holds
    :doodle => []
  })
}

fn families_without(scene: Scene, strokes: [Size]) -> List<Family> {
  scene.perspective.families.map(family => {
    Family { ..family, strokes: family.strokes.filter(s => not strokes.has(s)) }
  })
}
