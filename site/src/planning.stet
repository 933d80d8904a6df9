// Tells the solver what is to become of each stroke.
import ./convergence { fits }
import ./following { Role }
import ./geometry { Vec, direction }
import ./holding { drawn_toward }
import ./perspective { Family, Perspective }
import ./seats { Seating, find_models, outline }
import ./shapes { Line, Shape }
import ./sketch { Sketch, Stroke }
import ./straighten { Aim, Plan }

pub fn plans_for(
  sketch: Sketch,
  shapes: [Shape],
  roles: [Role],
  perspective: Perspective,
) -> List<Plan> {
  seating = Seating.of(find_models(sketch, shapes, roles), perspective.level_families(), shapes)
  List.filled_by(shapes.size, s => match shapes[s] {
    :oval(oval) => {
      seat = seating?.seat_for(oval) else panic("some oval is a model")
      Plan.seat(outline(sketch.strokes[s], oval, seat))
    }
    :line(line) if perspective.family_of(s) is some(family) => Plan.aim(
      aim_of(sketch.strokes[s], line, perspective.families[family], perspective.is_pinned())
    )
    else => Plan.leave
  })
}

fn aim_of(stroke: Stroke, line: Line, family: Family, is_any_pinned: Bool) -> Aim {
  toward = drawn_toward(stroke.under_pins, family)

  // A line that misses the place it was drawn toward has been given to that point, or moved.
  misses = not fits(line, toward)
  Aim {
    point: family.point,
    drawn_toward: toward,
    as_if: if misses { way_along(line, toward) } else { none },
    // While points are pinned no line has to stand true, so these go as far as they have to.
    is_free: is_any_pinned and (misses or stroke.choice is some(:give(_))),
  }
}

// Toward the point or away from it, whichever is the shorter turn for the line.
fn way_along(line: Line, point: Vec) -> Vec {
  way = direction(line.middle, point)
  if way.dot(line.direction) < 0.0 { -way } else { way }
}
