// Says what the page has made of the selected strokes, and why.
import ./convergence { fits }
import ./legend
import ./scene { Scene }
import ./shapes { Line, shape_of }

pub fn describe(scene: Scene, selected: [Size]) -> Text {
  [stroke] = selected else return "{selected.size} strokes are selected."
  if scene.sketch.strokes[stroke].choice == some(:keep) {
    return "You chose to keep this stroke as drawn, so it has no point."
  }

  match scene.shapes[stroke] {
    :line(line) => describe_line(scene, stroke, line)
    :oval(_) => "This is an oval, and isn't a straight line, so it has no point."
    :doodle if shape_of(scene.sketch.strokes[stroke].dots) is :line(_) =>
      "Both ends of this line are in one corner, so it has no point."
    :doodle => "This isn't a straight line, so it has no point."
  }
}

fn describe_line(scene: Scene, stroke: Size, line: Line) -> Text {
  perspective = scene.perspective
  if perspective.family_of(stroke) is some(family) {
    return "This line's point is {legend.entries(perspective)[family].name}."
  }

  if perspective.given_up.has(stroke) {
    "This line's joints don't let it stand true, so it's left as drawn."
  } else if not perspective.families.any(family => fits(line, family.point)) {
    "This line fits no point, so it's left as drawn."
  } else if perspective.is_pinned() {
    "This line had no point when the points were pinned, so it's left as drawn."
  } else {
    "Too few other lines share this line's point, so it's left as drawn."
  }
}
