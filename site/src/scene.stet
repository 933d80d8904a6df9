// Everything that the page works out from a sketch, and the pictures that it shows of it.
import ./bending { bend }
import ./geometry { Dot, Vec }
import ./inference { infer, is_earned }
import ./leaning { drawn_toward }
import ./perspective { Perspective }
import ./seats { Seating, outline }
import ./shapes { Shape, shape_of }
import ./sketch { Mark, Picture, Sketch }
import ./straighten { Aim, Plan, straighten }
import ./weld { Slack, holds_together, is_joined_up, weld }

// How much of the original wobble shows.
pub type Wobble = Int where 0 <= it <= 100

fn slack_at(wobble: Wobble) -> Slack { 2 * wobble }

pub type Scene {
  pub readonly sketch: Sketch,
  pub readonly shapes: List<Shape>,
  pub readonly perspective: Perspective,
  pub readonly is_fixed: List<Bool>,
  straight: Picture,
  rough: Picture,
}
  claim @shapes.size == @sketch.strokes.size and @is_fixed.size == @sketch.strokes.size
  claim every family in @perspective.families { is_earned(family, @shapes) }
  // The fixed strokes are those that have no vanishing point and aren't seats.
  claim every s, is_fixed in @is_fixed {
    is_fixed
      == (@shapes[s] is not :oval(_)
        and every family in @perspective.families { not family.strokes.has(s) })
  }

pub fn Scene.of(take sketch: Sketch) -> Scene {
  claim result.sketch == sketch

  shapes = sketch.strokes.map(stroke => shape_of(stroke.dots))
  perspective = infer(sketch, shapes)
  is_fixed =
    List.filled_by(shapes.size, s => shapes[s] is not :oval(_) and perspective.family_of(s) is none)
  straight = straighten(sketch, plans_for(sketch, shapes, perspective))
  rough = roughen(sketch, is_fixed)
  Scene { sketch, shapes, perspective, is_fixed, straight, rough }
}

fn plans_for(sketch: Sketch, shapes: [Shape], perspective: Perspective) -> List<Plan> {
  seating = Seating.of(shapes.filter_map(shape => shape.as_oval()), perspective.level_families())
  List.filled_by(shapes.size, s => {
    if shapes[s] is :oval(oval) {
      return Plan.follow(outline(sketch.strokes[s], oval, seating.seat_for(oval)))
    }

    family = perspective.family_of(s) else return Plan.keep
    Plan.aim(Aim {
      point: perspective.families[family].point,
      drawn_toward: drawn_toward(sketch, perspective, family, s),
    })
  })
}

// The picture with all its wobble. That's the ink, except that a stroke which was joined to a
// corner after the corner had moved far is bent to follow it back.
fn roughen(sketch: Sketch, is_fixed: [Bool]) -> Picture {
  welded = weld(sketch, is_fixed, sketch.ink(), slack_at(100))
  List.filled_by(welded.size, s => {
    stroke = sketch.strokes[s]
    if welded[s] == stroke.dots { return stroke.dots }
    var pulls = List<(Size, Vec)>()
    for dot, joint in stroke.joints {
      if joint is not none { pulls.push((dot, welded[s][dot].vec())) }
    }

    bend(stroke.dots.map(dot => dot.vec()), pulls)
  })
}

pub fn Scene.picture(self, wobble: Wobble) -> Picture {
  claim @sketch.matches(result)

  // A stroke that fits no vanishing point is left exactly as it was drawn.
  claim every s, stroke in @sketch.strokes {
    if @is_fixed[s] { result[s] == stroke.dots }
  }

  // Corners stay joined. With all the wobble back, a dot may be 20 pixels from its joint's hub.
  claim is_joined_up(@sketch, @is_fixed, result, 2 * wobble)
  claim holds_together(@sketch, result)

  // With no wobble, there's no gap at all where two straightened strokes meet.
  claim every a: Mark, b: Mark {
    if wobble == 0
        and @sketch.are_joined(a, b)
        and not @is_fixed[a.stroke]
        and not @is_fixed[b.stroke] {
      result[a.stroke][a.dot] == result[b.stroke][b.dot]
    }
  }

  weld(@sketch, @is_fixed, blend(@straight, @rough, F64(wobble) / 100.0), slack_at(wobble))
}

// The picture that's `share` of the way from one picture of a sketch to another.
pub fn blend(from: [List<Dot>], to: [List<Dot>], share: F64) -> Picture {
  List.filled_by(to.size, s => {
    List.filled_by(to[s].size, d => Dot.at(from[s][d].vec().mix(to[s][d].vec(), share)))
  })
}
