// Everything that the page works out from a sketch, and the pictures that it shows of it.
import ./attempts { Attempt }
import ./following { Role, are_followers, enough_follow, is_drawn_on, keeps_gaps, keeps_shape }
import ./geometry { Dot }
import ./inference { find_pinned, is_earned, is_held, stay_given_up }
import ./perspective { Perspective }
import ./shading { is_shading }
import ./shapes { Shape }
import ./sketch { Mark, Picture, Sketch }
import ./standing { all_stand_true }
import ./weld { Slack, as_drawn, holds_together, is_joined_up, is_welded, keeps_close, weld }

// How much of the original wobble shows.
pub type Wobble = Int where 0 <= it <= 100

fn slack_at(wobble: Wobble) -> Slack { 2 * wobble }

pub type Scene {
  pub readonly sketch: Sketch,
  pub readonly shapes: List<Shape>,
  pub readonly perspective: Perspective,
  pub readonly roles: List<Role>,
  judged: List<Shape>,
  straight: Picture,
  rough: Picture,
}
  claim @shapes.size == @sketch.strokes.size and @roles.size == @sketch.strokes.size
  claim every s, shape in @shapes { identical(shape, @sketch.shape(s)) }
  // While a point is pinned, a moved line is judged where it was, so that it keeps its point.
  claim @judged.size == @shapes.size and every s, shape in @shapes {
    identical(@judged[s], shape)
      or (@perspective.is_pinned()
        and @sketch.strokes[s].under_pins.moved_from is not none
        and shape is :line(_)
        and @judged[s] is :line(_))
  }
  claim are_followers(@sketch, @roles, @perspective.given_up)
  claim enough_follow(@sketch, @roles)
  claim every family in @perspective.families {
    is_earned(family, @sketch, @judged) and is_held(family, @sketch)
  }
  claim stay_given_up(@perspective, @sketch)
  // No line is straightened between a joint and itself, which would leave only a dot.
  claim every family in @perspective.families {
    every s in family.strokes { not @sketch.is_tied_shut(s) }
  }
  // The fixed strokes are those that have no vanishing point and aren't seats.
  claim every s, role in @roles {
    role.is_fixed
      == (@shapes[s] is not :oval(_)
        and every family in @perspective.families { not family.strokes.has(s) })
  }
  // A stroke that's kept as drawn is one of them, whatever its shape.
  claim every s, stroke in @sketch.strokes {
    if stroke.choice is some(:keep) { @roles[s].is_fixed }
  }
  // So is shading. It isn't a line either, and only lines have a say in the points.
  claim every s, stroke in @sketch.strokes {
    if is_shading(stroke.dots.map(dot => dot.vec())) {
      @roles[s].is_fixed and @shapes[s] is :doodle
    }
  }
  // Lines that were given to one point never show with different ones.
  claim every i, family in @perspective.families {
    every j, other in @perspective.families {
      i == j or every a in family.strokes {
        every b in other.strokes {
          @sketch.given_to(a) is none or @sketch.given_to(a) != @sketch.given_to(b)
        }
      }
    }
  }
  claim is_welded(@sketch, @roles, @straight, 0)
  claim @perspective.is_pinned() or all_stand_true(@sketch, @roles, @perspective, @straight)

pub fn Scene.of(take sketch: Sketch) -> Scene {
  claim result.sketch == sketch

  shapes = sketch.shapes()
  unmoved = sketch.unmoved(shapes)
  pinned = find_pinned(sketch, unmoved)

  // Pins can outlast their points, and then the moves that were made under them no longer count.
  (judged, attempt) = if pinned.is_pinned() {
    (unmoved, Attempt.leaning(sketch, shapes, unmoved, pinned))
  } else {
    (shapes, Attempt.standing(sketch, shapes))
  }

  Attempt { perspective, roles, straight } = take attempt
  rough = as_drawn(sketch, roles)
  Scene { sketch, shapes, perspective, roles, judged, straight, rough }
}

pub fn Scene.is_fixed(self, stroke: Size) -> Bool { @roles[stroke].is_fixed }

// The stroke's shape, even if it's kept as drawn. Only then does that have to be worked out.
pub fn Scene.drawn_shape(self, stroke: Size) -> Shape {
  claim if @sketch.drawn_shape(stroke) returns shape { identical(result, shape) }

  if @sketch.strokes[stroke].choice is some(:keep) {
    @sketch.drawn_shape(stroke)
  } else {
    @shapes[stroke]
  }
}

pub fn Scene.picture(self, wobble: Wobble) -> Picture {
  claim @sketch.matches(result)

  // Until a point is dragged, a line only has one if it's straight, near its ink and aimed at it.
  claim if wobble == 0 and not @perspective.is_pinned() {
    all_stand_true(@sketch, @roles, @perspective, result)
  }

  // Unless it's a follower, a stroke that fits no vanishing point is left exactly as it was drawn,
  // and with all the wobble back so is every other.
  claim every s, role in @roles {
    if (role.is_fixed or wobble == 100) and not role.follows {
      result[s] == @sketch.strokes[s].dots
    }
  }

  // A follower that's joined to earlier strokes in one place is then only shifted.
  claim every s, role in @roles {
    if (role.is_fixed or wobble == 100) and role.follows { keeps_shape(@sketch, s, result[s]) }
  }

  // It goes wherever its corners go, with the very gaps that were left.
  claim every s, role in @roles {
    if (role.is_fixed or wobble == 100) and role.follows {
      keeps_gaps(@sketch, result, s, result[s])
    }
  }

  // A follower that's straightened closes those gaps, and never widens them.
  claim every s, role in @roles {
    if not role.is_fixed and wobble < 100 and role.follows {
      keeps_close(@sketch, @roles, result, s)
    }
  }

  // One that isn't straightened stays where it was drawn until something that it was drawn onto
  // moves.
  claim every s, role in @roles {
    if (role.is_fixed or wobble == 100) and is_drawn_on(@sketch, result, s) {
      result[s] == @sketch.strokes[s].dots
    }
  }

  // Corners stay joined. As the wobble returns, a dot may come to be 20 pixels from its hub.
  claim if wobble < 100 { is_joined_up(@sketch, @roles, result, slack_at(wobble)) }

  // No stroke hangs clear of its corner, wherever the slider is.
  claim holds_together(@sketch, result)

  // With no wobble, there's no gap at all where two straightened strokes meet.
  claim every a: Mark, b: Mark {
    if wobble == 0
        and @sketch.are_joined(a, b)
        and not @roles[a.stroke].is_fixed
        and not @roles[b.stroke].is_fixed {
      result[a.stroke][a.dot] == result[b.stroke][b.dot]
    }
  }

  if wobble == 0 { return @straight }
  if wobble == 100 { return as_drawn(@sketch, @roles) }
  weld(@sketch, @roles, blend(@straight, @rough, F64(wobble) / 100.0), slack_at(wobble))
}

// The picture that's `share` of the way from one picture of a sketch to another.
pub fn blend(from: [List<Dot>], to: [List<Dot>], share: F64) -> Picture {
  List.filled_by(to.size, s => {
    List.filled_by(to[s].size, d => Dot.at(from[s][d].vec().mix(to[s][d].vec(), share)))
  })
}
