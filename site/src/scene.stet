// Everything that the page works out from a sketch, and the pictures that it shows of it.
import ./geometry { Dot }
import ./inference { infer }
import ./leaning { drawn_toward }
import ./perspective { Perspective }
import ./seats { Seating, outline }
import ./shapes { Shape, shape_of }
import ./sketch { Mark, Picture, Sketch }
import ./straighten { Aim, Plan, straighten }
import ./weld { is_joined_up, weld }

// How much of the original wobble shows.
pub type Wobble = Int where 0 <= it <= 100

pub type Scene {
  pub readonly sketch: Sketch,
  pub readonly shapes: List<Shape>,
  pub readonly perspective: Perspective,
  pub readonly is_fixed: List<Bool>,
  straight: Picture,
}
  claim @shapes.size == @sketch.strokes.size and @is_fixed.size == @sketch.strokes.size
  // The fixed strokes are those that have no vanishing point and aren't seats.
  claim every s, is_fixed in @is_fixed {
    is_fixed
      == (@shapes[s] is not :oval(_)
        and every family in @perspective.families { not family.strokes.has(s) })
  }

pub fn Scene.of(take sketch: Sketch) -> Scene {
  claim result.sketch == sketch

  shapes = sketch.strokes.map(stroke => shape_of(stroke.dots))
  perspective = infer(sketch, shapes)
  is_fixed =
    List.filled_by(shapes.size, s => shapes[s] is not :oval(_) and perspective.family_of(s) is none)
  straight = straighten(sketch, plans_for(sketch, shapes, perspective))
  Scene { sketch, shapes, perspective, is_fixed, straight }
}

fn plans_for(sketch: Sketch, shapes: [Shape], perspective: Perspective) -> List<Plan> {
  seating = Seating.of(shapes.filter_map(shape => shape.as_oval()), perspective.level_families())
  List.filled_by(shapes.size, s => {
    if shapes[s] is :oval(oval) {
      return Plan.follow(outline(sketch.strokes[s], oval, seating.seat_for(oval)))
    }

    family = perspective.family_of(s) else return Plan.keep
    Plan.aim(Aim {
      point: perspective.families[family].point,
      drawn_toward: drawn_toward(sketch, perspective, family, s),
    })
  })
}

pub fn Scene.picture(self, wobble: Wobble) -> Picture {
  claim @sketch.matches(result)

  // A stroke that fits no vanishing point is left exactly as it was drawn.
  claim every s, stroke in @sketch.strokes {
    if @is_fixed[s] { result[s] == stroke.dots }
  }

  // Corners stay joined. With all the wobble back, a dot may be 20 pixels from its joint's hub.
  claim is_joined_up(@sketch, @is_fixed, result, 2 * wobble)

  // With no wobble, there's no gap at all where two straightened strokes meet.
  claim every a: Mark, b: Mark {
    if wobble == 0
        and @sketch.are_joined(a, b)
        and not @is_fixed[a.stroke]
        and not @is_fixed[b.stroke] {
      result[a.stroke][a.dot] == result[b.stroke][b.dot]
    }
  }

  weld(@sketch, @is_fixed, blend(@straight, @sketch.ink(), F64(wobble) / 100.0), 2 * wobble)
}

// The picture that's `share` of the way from one picture of a sketch to another.
pub fn blend(from: [List<Dot>], to: [List<Dot>], share: F64) -> Picture {
  List.filled_by(to.size, s => {
    List.filled_by(to[s].size, d => Dot.at(from[s][d].vec().mix(to[s][d].vec(), share)))
  })
}
