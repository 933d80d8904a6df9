// Turns the pointer's path into strokes.
import ./contacts { Squared, may_join }
import ./following { find_roles, is_drawn_on }
import ./geometry { Dot, Vec, distance }
import ./shapes { shape_of }
import ./sketch { Gap, Mark, Picture, Sketch, Tie }

// Dots are never much farther apart than this, so that a joint can be made anywhere along a stroke.
const dot_spacing = 5.0

// How near an end has to come to another stroke to join it, in pixels on the screen.
pub const reach = 12.0

// Zoomed far out, that would gather up whole chairs, so on the paper it's never more than this.
pub const longest_reach = 20.0

// Carries a trace on to `point`. A move of less than `least` is only jitter.
pub fn extend(edit trace: List<Vec>, point: Vec, least: F64) {
  last = trace.last() else return trace.push(point)
  if distance(last, point) < least { return }
  count = (distance(last, point) / dot_spacing).ceil().to_int_clamped(1, 1000)
  for n in 1..=count { trace.push(last.mix(point, F64(n) / F64(count))) }
}

// Adds a trace to the sketch, joined to whatever it touches in `shown`, which gets it too.
pub fn commit(edit sketch: Sketch, edit shown: Picture, trace: [Vec], within: F64 = reach) {
  if trace.is_empty() { return }
  dots = trace.map(Dot.at)

  // allow(slow-guard): It only compares a size for each stroke, as the pen lifts.
  draw(edit sketch, shown, dots, contacts.squared(within))
  shown.push(dots)
}

fn draw(edit sketch: Sketch, shown: [List<Dot>], dots: [Dot], within: Squared) {
  require dots.size >= 1 and sketch.matches(shown)

  claim sketch.strokes.size == shown.size + 1 and sketch.strokes[shown.size].dots == dots

  // The gaps that are saved are those that were on the screen.
  claim is_drawn_on(sketch, shown, shown.size)

  // Each dot that has a contact is joined to something within reach.
  claim every (ours, _) in contacts.find(shown, dots, within) {
    any theirs: Mark {
      sketch.are_joined(ours, theirs) and may_join(shown, dots, within, ours, theirs)
    }
  }

  // Dots that were apart from the rest still are, if none of them may join the new stroke.
  claim every group: Set<Mark> {
    if (old sketch).keeps_apart(group) and every ours: Mark, theirs: Mark {
      not may_join(shown, dots, within, ours, theirs) or group.has(ours) == group.has(theirs)
    } {
      sketch.keeps_apart(group)
    }
  }

  by_gap = contacts.find(shown, dots, within).sorted_by(((ours, theirs)) => {
    distance(dots[ours.dot].vec(), shown[theirs.stroke][theirs.dot].vec())
  })

  nearest = nearest_corners(sketch, by_gap)
  joined = if nearest != by_gap and can_merge(sketch, dots, by_gap) { by_gap } else { nearest }
  prove every (ours, theirs) in joined { may_join(shown, dots, within, ours, theirs) }
  prove every (ours, _) in contacts.find(shown, dots, within) {
    any (kept, _) in joined { kept == ours }
  }

  ties = joined.map(((ours, theirs)) => Tie {
    dot: ours.dot,
    onto: theirs,
    gap: Gap.between(shown[theirs.stroke][theirs.dot], dots[ours.dot]) else panic("out of reach"),
  })

  sketch.add(dots, joined, ties: ties)
  prove every (ours, theirs) in joined { sketch.are_joined(ours, theirs) }
}

// Those of the contacts that join each dot to just one corner, which is the first that it meets.
fn nearest_corners(sketch: Sketch, contacts_by_gap: [(Mark, Mark)]) -> List<(Mark, Mark)> {
  claim every contact in result { contacts_by_gap.has(contact) }
  claim every (ours, _) in contacts_by_gap {
    any (kept, _) in result { kept.dot == ours.dot }
  }

  var first_met = Map<Size, Mark>(), kept = List<(Mark, Mark)>()
  for (ours, theirs) in contacts_by_gap {
    invariant every dot, _ in first_met {
      any (it, _) in kept { it.dot == dot }
    }

    first = first_met.get_or_insert(ours.dot, theirs)
    if first == theirs or sketch.are_joined(first, theirs) { kept.push((ours, theirs)) }
  }

  kept
}

// A dot that meets two corners makes them one. Where that would involve a follower, it would take
// an earlier stroke away from where it belongs. Nor may they be the two ends of one line.
fn can_merge(sketch: Sketch, dots: [Dot], found: [(Mark, Mark)]) -> Bool {
  var merged = sketch
  merged.add(dots, found)
  own = merged.strokes[sketch.strokes.size].joints.filter(joint => joint is not none)
  for s, role in find_roles(merged, List.filled(merged.strokes.size, true)) {
    if not merged.strokes[s].joints.any(joint => own.has(joint)) { continue }
    if role.follows or (merged.is_tied_shut(s) and shape_of(merged.strokes[s].dots) is :line(_)) {
      return false
    }
  }

  true
}

test "a quick move is filled in, and jitter is left out" {
  var trace = List<Vec>()
  for x in [0.0, 1.0, 12.0] { extend(edit trace, geometry.vec(x, 0.0), 2.0) }
  expect trace.map(point => point.x) == [0.0, 4.0, 8.0, 12.0]
}
