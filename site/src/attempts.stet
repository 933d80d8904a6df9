// Straightens a sketch. That can take several attempts, each without the lines that were given up
// after the one before.
import ./following { Role, are_followers, enough_follow, find_roles, find_strayed }
import ./giving_up { Search }
import ./inference { find_pinned, give_up, grows_from, infer, is_of }
import ./perspective { Perspective }
import ./planning { plans_for }
import ./shapes { Shape }
import ./sketch { Picture, Sketch }
import ./standing { all_stand_true, find_faulty }
import ./straighten { straighten }
import ./weld { is_welded, weld }

pub data Attempt { perspective: Perspective, roles: List<Role>, straight: Picture }

pub spec fn Attempt.is_sound(self, sketch: Sketch, judged: [Shape]) -> Bool {
  are_sorted(sketch, judged, @perspective, @roles) and is_welded(sketch, @roles, @straight, 0)
}

// While a point is pinned no line has to stand true, so one attempt is enough. The points go by
// the `unmoved` shapes, so that a moved line keeps its own.
pub fn Attempt.leaning(
  sketch: Sketch,
  shapes: [Shape],
  unmoved: [Shape],
  pinned: Perspective,
) -> Attempt {
  proved require is_of(pinned, sketch, unmoved) and pinned.is_pinned()

  claim result.is_sound(sketch, unmoved) and result.perspective.is_pinned()

  var inferred = Inferred()
  (perspective, roles) = sort_strokes(sketch, unmoved, pinned, [], edit inferred)
  Attempt.of(sketch, shapes, perspective, roles)
}

// Gives up lines until the rest stand true.
pub fn Attempt.standing(sketch: Sketch, shapes: [Shape]) -> Attempt {
  claim result.is_sound(sketch, shapes)
  claim all_stand_true(sketch, result.roles, result.perspective, result.straight)

  pinned = find_pinned(sketch, shapes)
  var search = Search(), inferred = Inferred()
  loop {
    (perspective, roles) = sort_strokes(sketch, shapes, pinned, search.given_up(), edit inferred)
    attempt = Attempt.of(sketch, shapes, perspective, roles)
    if not search.revise(sketch, attempt.roles, attempt.lines_in_trouble(sketch)) { return attempt }
  }
}

fn Attempt.of(
  sketch: Sketch,
  shapes: [Shape],
  take perspective: Perspective,
  take roles: List<Role>,
) -> Attempt {
  proved require enough_follow(sketch, roles)

  proposed = straighten(sketch, plans_for(sketch, shapes, roles, perspective), roles)
  straight = weld(sketch, roles, proposed, 0)
  Attempt { perspective, roles, straight }
}

// The lines that don't stand true, or that take one which is given up away from its ink.
fn Attempt.lines_in_trouble(self, sketch: Sketch) -> List<Size> {
  claim if result.is_empty() { all_stand_true(sketch, @roles, @perspective, @straight) }

  var lines = find_faulty(sketch, @roles, @perspective, @straight)
  for s in find_strayed(sketch, @roles, @perspective.given_up) {
    if @perspective.family_of(s) is not none and not lines.has(s) { lines.push(s) }
  }

  lines
}

// What `infer` gave for each set of silent strokes. It's slow, and most attempts share theirs.
type Inferred = Map<List<Bool>, Perspective>

// The vanishing points, and each stroke's role.
fn sort_strokes(
  sketch: Sketch,
  shapes: [Shape],
  pinned: Perspective,
  given_up: [Size],
  edit inferred: Inferred,
) -> (Perspective, List<Role>) {
  require shapes.size == sketch.strokes.size
  proved require is_of(pinned, sketch, shapes)
  proved require every _, found in inferred { grows_from(found, pinned, sketch, shapes) }

  claim every _, found in inferred { grows_from(found, pinned, sketch, shapes) }
  claim are_sorted(sketch, shapes, result.0, result.1)
  claim if pinned.is_pinned() and given_up.is_empty() { result.0.is_pinned() }

  // Followers have no say in where the points are. Which strokes are fixed isn't known yet, so
  // these are the ones that follow either way, and if more turn up the points are found again.
  var is_silent = find_roles(sketch, List.filled(shapes.size, false)).map(role => role.follows)
  loop {
    if not inferred.has(is_silent) {
      inferred[is_silent] = infer(pinned, sketch, shapes, is_silent)
    }

    found = inferred.get(is_silent) else panic("just added")
    perspective = give_up(found, given_up, sketch, shapes, is_silent)
    is_fixed = List.filled_by(
      shapes.size,
      s => shapes[s] is not :oval(_) and perspective.family_of(s) is none,
    )
    roles = find_roles(sketch, is_fixed, given_up: perspective.given_up)
    silenced =
      List.filled_by(shapes.size, s => is_silent[s] or (roles[s].follows and shapes[s] is :line(_)))
    if silenced == is_silent { return (perspective, roles) }
    is_silent = silenced
  }
}

spec fn are_sorted(
  sketch: Sketch,
  shapes: [Shape],
  perspective: Perspective,
  roles: [Role],
) -> Bool {
  is_of(perspective, sketch, shapes)
    and are_followers(sketch, roles, perspective.given_up)
    and enough_follow(sketch, roles)
    and every s, role in roles {
      role.is_fixed
        == (shapes[s] is not :oval(_)
          and every family in perspective.families { not family.strokes.has(s) })
    }
}
