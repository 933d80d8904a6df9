// Everything that the page works out from a sketch, and the pictures that it shows of it.
import ./convergence { fits }
import ./following {
  Role, are_followers, enough_follow, find_roles, find_strayed, is_drawn_on, keeps_gaps,
  keeps_shape,
}
import ./geometry { Dot, Vec, direction }
import ./giving_up { Search }
import ./holding { drawn_toward }
import ./inference { give_up, infer, is_earned, is_held, is_of, stay_given_up }
import ./perspective { Perspective }
import ./seats { Model, Seating, outline }
import ./shading { is_shading }
import ./shapes { Line, Shape }
import ./sketch { Mark, Picture, Sketch }
import ./standing { all_stand_true, find_faulty }
import ./straighten { Aim, Plan, straighten }
import ./weld { Slack, as_drawn, holds_together, is_joined_up, is_welded, keeps_close, weld }

// How much of the original wobble shows.
pub type Wobble = Int where 0 <= it <= 100

fn slack_at(wobble: Wobble) -> Slack { 2 * wobble }

pub type Scene {
  pub readonly sketch: Sketch,
  pub readonly shapes: List<Shape>,
  pub readonly perspective: Perspective,
  pub readonly roles: List<Role>,
  judged: List<Shape>,
  straight: Picture,
  rough: Picture,
}
  claim @shapes.size == @sketch.strokes.size and @roles.size == @sketch.strokes.size
  claim every s, shape in @shapes { identical(shape, @sketch.shape(s)) }
  // While a point is pinned, a moved line is judged where it was, so that it keeps its point.
  claim @judged.size == @shapes.size and every s, shape in @shapes {
    identical(@judged[s], shape)
      or (@perspective.is_pinned()
        and @sketch.strokes[s].under_pins.moved_from is not none
        and shape is :line(_)
        and @judged[s] is :line(_))
  }
  claim are_followers(@sketch, @roles, @perspective.given_up)
  claim enough_follow(@sketch, @roles)
  claim every family in @perspective.families {
    is_earned(family, @sketch, @judged) and is_held(family, @sketch)
  }
  claim stay_given_up(@perspective, @sketch)
  // No line is straightened between a joint and itself, which would leave only a dot.
  claim every family in @perspective.families {
    every s in family.strokes { not @sketch.is_tied_shut(s) }
  }
  // The fixed strokes are those that have no vanishing point and aren't seats.
  claim every s, role in @roles {
    role.is_fixed
      == (@shapes[s] is not :oval(_)
        and every family in @perspective.families { not family.strokes.has(s) })
  }
  // A stroke that's kept as drawn is one of them, whatever its shape.
  claim every s, stroke in @sketch.strokes {
    if stroke.choice is some(:keep) { @roles[s].is_fixed }
  }
  // So is shading. It isn't a line either, and only lines have a say in the points.
  claim every s, stroke in @sketch.strokes {
    if is_shading(stroke.dots.map(dot => dot.vec())) {
      @roles[s].is_fixed and @shapes[s] is :doodle
    }
  }
  // Lines that were given to one point never show with different ones.
  claim every i, family in @perspective.families {
    every j, other in @perspective.families {
      i == j or every a in family.strokes {
        every b in other.strokes {
          @sketch.given_to(a) is none or @sketch.given_to(a) != @sketch.given_to(b)
        }
      }
    }
  }
  claim is_welded(@sketch, @roles, @straight, 0)
  claim @perspective.is_pinned() or all_stand_true(@sketch, @roles, @perspective, @straight)

pub fn Scene.of(take sketch: Sketch) -> Scene {
  claim result.sketch == sketch

  shapes = sketch.shapes()
  var judged = sketch.unmoved(shapes)
  var has_moves = sketch.strokes.any(it => it.under_pins.moved_from is not none)
  var search = Search(), inferred = Inferred()
  loop {
    (perspective, roles) = sort_strokes(sketch, judged, search.given_up(), edit inferred)

    // The last pinned point has gone since the moves.
    if has_moves and not perspective.is_pinned() {
      (judged, has_moves, inferred) = (shapes, false, Inferred())
      continue
    }

    straight = straight_picture(sketch, shapes, perspective, roles)
    faulty = lines_in_trouble(sketch, perspective, roles, straight)
    if search.revise(sketch, roles, faulty) { continue }
    rough = as_drawn(sketch, roles)
    return Scene { sketch, shapes, perspective, roles, judged, straight, rough }
  }
}

pub fn Scene.is_fixed(self, stroke: Size) -> Bool { @roles[stroke].is_fixed }

// What `infer` gave for each set of silent strokes. It's slow, and most pictures share theirs.
type Inferred = Map<List<Bool>, Perspective>

// The vanishing points, which strokes are fixed, and which follow.
fn sort_strokes(
  sketch: Sketch,
  shapes: [Shape],
  given_up: [Size],
  edit inferred: Inferred,
) -> (Perspective, List<Role>) {
  require shapes.size == sketch.strokes.size
  proved require every _, found in inferred { is_of(found, sketch, shapes) }

  claim every _, found in inferred { is_of(found, sketch, shapes) }
  claim is_of(result.0, sketch, shapes)
  claim are_followers(sketch, result.1, result.0.given_up)
  claim enough_follow(sketch, result.1)
  claim every s, role in result.1 {
    role.is_fixed
      == (shapes[s] is not :oval(_)
        and every family in result.0.families { not family.strokes.has(s) })
  }

  // Followers have no say in where the points are. Which strokes are fixed isn't known yet, so
  // these are the ones that follow either way, and if more turn up the points are found again.
  var is_silent = find_roles(sketch, List.filled(shapes.size, false)).map(role => role.follows)
  loop {
    if not inferred.has(is_silent) { inferred[is_silent] = infer(sketch, shapes, is_silent) }
    found = inferred.get(is_silent) else panic("just added")
    perspective = give_up(found, given_up, sketch, shapes, is_silent)
    is_fixed = List.filled_by(
      shapes.size,
      s => shapes[s] is not :oval(_) and perspective.family_of(s) is none,
    )
    roles = find_roles(sketch, is_fixed, given_up: perspective.given_up)
    silenced =
      List.filled_by(shapes.size, s => is_silent[s] or (roles[s].follows and shapes[s] is :line(_)))
    if silenced == is_silent { return (perspective, roles) }
    is_silent = silenced
  }
}

fn straight_picture(
  sketch: Sketch,
  shapes: [Shape],
  perspective: Perspective,
  roles: [Role],
) -> Picture {
  proved require enough_follow(sketch, roles)

  proposed = straighten(sketch, plans_for(sketch, shapes, roles, perspective), roles)
  weld(sketch, roles, proposed, 0)
}

// The lines that don't stand true, or that take one which is given up away from its ink.
fn lines_in_trouble(
  sketch: Sketch,
  perspective: Perspective,
  roles: [Role],
  straight: [List<Dot>],
) -> List<Size> {
  claim if result.is_empty() {
    perspective.is_pinned() or all_stand_true(sketch, roles, perspective, straight)
  }

  if perspective.is_pinned() { return [] }
  var lines = find_faulty(sketch, roles, perspective, straight)
  for s in find_strayed(sketch, roles, perspective.given_up) {
    if perspective.family_of(s) is not none and not lines.has(s) { lines.push(s) }
  }

  lines
}

fn plans_for(
  sketch: Sketch,
  shapes: [Shape],
  roles: [Role],
  perspective: Perspective,
) -> List<Plan> {
  // A seat that follows takes its look from those that don't, or else from the first.
  ovals = sketch.strokes_where(s => shapes[s] is :oval(_))
  leading = ovals.filter(s => not roles[s].follows)
  models = if leading.is_empty() { ovals[..min(ovals.size, 1)] } else { leading[..] }
  seating = Seating.of(
    models.filter_map(s => some(Model {
      oval: try shapes[s].as_oval(),
      under_pins: sketch.strokes[s].under_pins,
    })),
    perspective.level_families(),
    shapes,
  )

  List.filled_by(shapes.size, s => {
    if shapes[s] is :oval(oval) {
      seat = seating?.seat_for(oval) else panic("some oval is a model")
      return Plan.seat(outline(sketch.strokes[s], oval, seat))
    }

    family = perspective.family_of(s) else return Plan.leave
    own = perspective.families[family]
    var aim = Aim {
      point: own.point,
      drawn_toward: drawn_toward(sketch.strokes[s].under_pins, own),
    }

    line = shapes[s].as_line() else panic("only a line has a point")

    // A line that misses the place it was drawn toward has been given to that point, or moved.
    misses = not fits(line, aim.drawn_toward)
    if misses or sketch.given_to(s) is not none {
      // While points are pinned, no line has to stand true, so this goes as far as it has to.
      aim.is_free = perspective.is_pinned()
      if misses { aim.as_if = way_along(line, aim.drawn_toward) }
    }

    Plan.aim(aim)
  })
}

// Toward the point or away from it, whichever is the shorter turn for the line.
fn way_along(line: Line, point: Vec) -> Vec {
  way = direction(line.middle, point)
  if way.dot(line.direction) < 0.0 { -way } else { way }
}

pub fn Scene.picture(self, wobble: Wobble) -> Picture {
  claim @sketch.matches(result)

  // Until a point is dragged, a line only has one if it's straight, near its ink and aimed at it.
  claim if wobble == 0 and not @perspective.is_pinned() {
    all_stand_true(@sketch, @roles, @perspective, result)
  }

  // Unless it's a follower, a stroke that fits no vanishing point is left exactly as it was drawn,
  // and with all the wobble back so is every other.
  claim every s, role in @roles {
    if (role.is_fixed or wobble == 100) and not role.follows {
      result[s] == @sketch.strokes[s].dots
    }
  }

  // A follower that's joined to earlier strokes in one place is then only shifted.
  claim every s, role in @roles {
    if (role.is_fixed or wobble == 100) and role.follows { keeps_shape(@sketch, s, result[s]) }
  }

  // It goes wherever its corners go, with the very gaps that were left.
  claim every s, role in @roles {
    if (role.is_fixed or wobble == 100) and role.follows {
      keeps_gaps(@sketch, result, s, result[s])
    }
  }

  // A follower that's straightened closes those gaps, and never widens them.
  claim every s, role in @roles {
    if not role.is_fixed and wobble < 100 and role.follows {
      keeps_close(@sketch, @roles, result, s)
    }
  }

  // One that isn't straightened stays where it was drawn until something that it was drawn onto
  // moves.
  claim every s, role in @roles {
    if (role.is_fixed or wobble == 100) and is_drawn_on(@sketch, result, s) {
      result[s] == @sketch.strokes[s].dots
    }
  }

  // Corners stay joined. As the wobble returns, a dot may come to be 20 pixels from its hub.
  claim if wobble < 100 { is_joined_up(@sketch, @roles, result, slack_at(wobble)) }

  // No stroke hangs clear of its corner, wherever the slider is.
  claim holds_together(@sketch, result)

  // With no wobble, there's no gap at all where two straightened strokes meet.
  claim every a: Mark, b: Mark {
    if wobble == 0
        and @sketch.are_joined(a, b)
        and not @roles[a.stroke].is_fixed
        and not @roles[b.stroke].is_fixed {
      result[a.stroke][a.dot] == result[b.stroke][b.dot]
    }
  }

  if wobble == 0 { return @straight }
  if wobble == 100 { return as_drawn(@sketch, @roles) }
  weld(@sketch, @roles, blend(@straight, @rough, F64(wobble) / 100.0), slack_at(wobble))
}

// The picture that's `share` of the way from one picture of a sketch to another.
pub fn blend(from: [List<Dot>], to: [List<Dot>], share: F64) -> Picture {
  List.filled_by(to.size, s => {
    List.filled_by(to[s].size, d => Dot.at(from[s][d].vec().mix(to[s][d].vec(), share)))
  })
}
