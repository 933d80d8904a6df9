// Says what the page has made of the selected strokes, and why.
import ./convergence { fits }
import ./legend
import ./scene { Scene }
import ./shapes { Line, shape_of }

pub fn describe(scene: Scene, selected: [Size]) -> Text {
  [stroke] = selected else {
    count = "{selected.size} strokes are selected."
    return if warning(scene, selected) is some(text) { "{count} {text}" } else { count }
  }

  if scene.sketch.strokes[stroke].choice is some(:keep) {
    return "You chose to keep this stroke as drawn, so it has no point."
  }

  match scene.shapes[stroke] {
    :line(line) => describe_line(scene, stroke, line)
    :oval(_) => "This is an oval, and isn't a straight line, so it has no point."
    :doodle if shape_of(scene.sketch.strokes[stroke].dots) is :line(_) =>
      "Both ends of this line are in one corner, so it has no point."
    :doodle => "This isn't a straight line, so it has no point."
  }
}

fn describe_line(scene: Scene, stroke: Size, line: Line) -> Text {
  perspective = scene.perspective
  landmark = scene.sketch.given_to(stroke)
  if perspective.family_of(stroke) is some(family) {
    name = legend.entries(perspective)[family].name
    return if landmark is none {
      "This line's point is {name}."
    } else {
      "You gave this line to {name}."
    }
  }

  if landmark is some(number) {
    if not perspective.given_up.has(stroke) {
      return "The point that you gave this line to has fewer than three strokes, so it's left as drawn."
    }

    family = perspective.families.find_where(it => it.landmark == number)
    name = family.map(it => legend.entries(perspective)[it].name) else "a point"
    "You gave this line to {name}, but it can't stand true, so it's left as drawn."
  } else if perspective.given_up.has(stroke) {
    "This line's joints don't let it stand true, so it's left as drawn."
  } else if not perspective.families.any(family => fits(line, family.point)) {
    "This line fits no point, so it's left as drawn."
  } else if perspective.is_pinned() {
    "This line had no point when the points were pinned, so it's left as drawn."
  } else {
    "Too few other lines share this line's point, so it's left as drawn."
  }
}

// Tells of any of these lines that were given to a point and don't have it.
pub fn warning(scene: Scene, strokes: [Size]) -> Text? {
  left = strokes.filter(s => scene.sketch.given_to(s) is not none and scene.is_fixed(s))
  match left.count(s => scene.perspective.given_up.has(s)) {
    0 if left.is_empty() => none
    0 => "A point that you gave lines to has fewer than three strokes, so they're left as drawn."
    1 => "A line that you gave can't stand true, so it's left as drawn."
    count => "{count} lines that you gave can't stand true, so they're left as drawn."
  }
}
