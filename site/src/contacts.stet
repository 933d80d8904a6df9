// Finds where a new stroke meets the others. It goes by where they're shown and not by their ink,
// since that's what the person was aiming at.
import ./geometry { Dot, Vec, distance_to_segment, dots_per_pixel }
import ./shapes { shape_of }
import ./sketch { Mark }

// The square of a distance in tenths of a pixel, which is exact where the distance wouldn't be.
pub type Squared = Size

// An end that touches a side between two dots is joined to the nearer, if that's within 20 pixels.
const widest_gap = 200 * 200

pub fn squared(pixels: F64) -> Squared {
  (pixels * F64(dots_per_pixel)).powi(2).to_int_clamped(0, 1 << 52)
}

// Pairs each end of the new stroke with the ends that it reaches, or else with the nearest side,
// and pairs the ends of the others with the new stroke's side.
pub fn find(shown: [List<Dot>], dots: [Dot], reach: Squared) -> List<(Mark, Mark)> {
  require dots.size >= 1

  // Strokes that are far apart, or that only cross, aren't joined.
  claim every (ours, theirs) in result { may_join(shown, dots, reach, ours, theirs) }

  // No corner is missed.
  claim every end in [0, dots.size - 1], other: Mark {
    if is_corner(shown, dots, end, other, reach) {
      result.has((Mark { stroke: shown.size, dot: end }, other))
    }
  }

  // A new end that touches a side is joined to that stroke, or to a dot that's at least as near.
  claim every end in [0, dots.size - 1], s in 0..shown.size {
    every dot in shown[s] {
      if is_end(dots, end) and touches(shown[s], dot, dots, dots[end], reach) {
        any (ours, theirs) in result {
          ours.dot == end
            and (theirs.stroke == s or is_within(shown, theirs, dots[end], gap(dot, dots[end])))
        }
      }
    }
  }

  // An older end that touches the new side is joined to it, there or just beside.
  claim every end: Mark {
    if rests_on(shown, end, dots, reach) {
      any (_, theirs) in result { is_beside(shown, theirs, end, reach) }
    }
  }

  corners = corners_at(shown, dots, 0, reach) + corners_at(shown, dots, dots.size - 1, reach)
  own = corners
    + side_at(shown, dots, 0, reach, corners)
    + side_at(shown, dots, dots.size - 1, reach, corners)
  own + ends_on_side(shown, dots, reach, own)
}

// `ours` is a dot of the new stroke and `theirs` is an older dot. One is an end, and it's within
// reach of the other, or of the other's stroke and not far from that dot.
pub spec fn may_join(
  shown: [List<Dot>],
  dots: [Dot],
  reach: Squared,
  ours: Mark,
  theirs: Mark,
) -> Bool {
  ours.stroke == shown.size
    and ours.dot < dots.size
    and place_of(shown, theirs) is some(place)
    and ((is_end(dots, ours.dot) and reaches(dots[ours.dot], shown[theirs.stroke], place, reach))
      or (is_end(shown[theirs.stroke], theirs.dot) and reaches(place, dots, dots[ours.dot], reach)))
}

// Whether `end` is within reach of this `dot` of a side, or of the side as it passes that dot.
spec fn reaches(end: Dot, side: [Dot], dot: Dot, reach: Squared) -> Bool {
  gap(dot, end) <= reach or (gap(dot, end) <= widest_gap and side_gap(side, end) <= reach)
}

spec fn touches(side: [Dot], dot: Dot, stroke: [Dot], end: Dot, reach: Squared) -> Bool {
  reaches(end, side, dot, side_reach(side, stroke, reach))
}

spec fn rests_on(shown: [List<Dot>], end: Mark, side: [Dot], reach: Squared) -> Bool {
  stroke = shown.get(end.stroke) else return false
  is_end(stroke, end.dot) and any dot in side { touches(side, dot, stroke, stroke[end.dot], reach) }
}

// Whether `mark` is on the same stroke as `end`, and within twice the reach of it.
fn is_beside(shown: [List<Dot>], mark: Mark, end: Mark, reach: Squared) -> Bool {
  mark.stroke == end.stroke
    and place_of(shown, mark) is some(a)
    and place_of(shown, end) is some(b)
    and gap(a, b) <= 4 * reach
}

fn is_within(shown: [List<Dot>], mark: Mark, dot: Dot, reach: Squared) -> Bool {
  place_of(shown, mark) is some(place) and gap(place, dot) <= reach
}

fn place_of(shown: [List<Dot>], mark: Mark) -> Dot? { (try shown.get(mark.stroke)).get(mark.dot) }

// An oval begins wherever the pen happened to land, so it has no ends.
fn is_end(dots: [Dot], dot: Size) -> Bool {
  dot < dots.size and (dot == 0 or dot == dots.size - 1) and shape_of(dots) is not :oval(_)
}

// Whether `other` is an end of its stroke, and within reach of this end of the new one.
fn is_corner(shown: [List<Dot>], dots: [Dot], end: Size, other: Mark, reach: Squared) -> Bool {
  require end < dots.size

  claim if shown.get(other.stroke) is some(theirs)
      and is_long(theirs, reach)
      and is_long(dots, reach) {
    result
      == (is_end(dots, end)
        and is_end(theirs, other.dot)
        and gap(theirs[other.dot], dots[end]) <= reach)
  }

  is_within(shown, other, dots[end], reach)
    and is_end(dots, end)
    and is_end(shown[other.stroke], other.dot)
    and is_within(shown, other, dots[end], reach_between(dots, shown[other.stroke], reach))
}

fn corners_at(shown: [List<Dot>], dots: [Dot], end: Size, reach: Squared) -> List<(Mark, Mark)> {
  require end < dots.size

  claim every (ours, theirs) in result { may_join(shown, dots, reach, ours, theirs) }
  claim every other: Mark {
    if is_corner(shown, dots, end, other, reach) {
      result.has((Mark { stroke: shown.size, dot: end }, other))
    }
  }

  ends = all_ends(shown)
  prove every other: Mark {
    if is_corner(shown, dots, end, other, reach) { ends.has(other) }
  }

  met = ends.filter(other => is_corner(shown, dots, end, other, reach))
  met.map(other => (Mark { stroke: shown.size, dot: end }, other))
}

// The nearest dot within reach, if any, among the strokes that the end doesn't meet at a corner.
fn side_at(
  shown: [List<Dot>],
  dots: [Dot],
  end: Size,
  reach: Squared,
  corners: [(Mark, Mark)],
) -> List<(Mark, Mark)> {
  claim every (ours, theirs) in result { may_join(shown, dots, reach, ours, theirs) }
  claim every s in 0..shown.size {
    every dot in shown[s] {
      if is_end(dots, end) and touches(shown[s], dot, dots, dots[end], reach) {
        meets(corners, end, s)
          or (result.size == 1
            and result[0].0.dot == end
            and is_within(shown, result[0].1, dots[end], gap(dot, dots[end])))
      }
    }
  }

  if not is_end(dots, end) { return [] }
  var found = List<Mark>()
  for stroke, other in shown {
    invariant every mark in found {
      place_of(shown, mark) is some(place) and reaches(dots[end], shown[mark.stroke], place, reach)
    }

    invariant every s in 0..stroke {
      every dot in shown[s] {
        if touches(shown[s], dot, dots, dots[end], reach) {
          meets(corners, end, s)
            or any mark in found { is_within(shown, mark, dots[end], gap(dot, dots[end])) }
        }
      }
    }

    if meets(corners, end, stroke) { continue }
    if touch(other, dots, dots[end], reach) is some(dot) { found.push(Mark { stroke, dot }) }
  }

  nearest = found.min_by(mark => gap(shown[mark.stroke][mark.dot], dots[end])) else return []
  [(Mark { stroke: shown.size, dot: end }, nearest)]
}

fn meets(contacts: [(Mark, Mark)], end: Size, stroke: Size) -> Bool {
  contacts.any(((ours, theirs)) => ours.dot == end and theirs.stroke == stroke)
}

// The older ends that rest on the new stroke's side. `own` has what its own ends have met, since
// two strokes only join once in one place.
fn ends_on_side(
  shown: [List<Dot>],
  dots: [Dot],
  reach: Squared,
  own: [(Mark, Mark)],
) -> List<(Mark, Mark)> {
  claim every (ours, theirs) in result { may_join(shown, dots, reach, ours, theirs) }
  claim every end: Mark {
    if rests_on(shown, end, dots, reach) {
      (any (_, theirs) in result { theirs == end })
        or any (_, theirs) in own { is_beside(shown, theirs, end, reach) }
    }
  }

  all_ends(shown).filter_map(end => {
    other = shown[end.stroke]
    dot = try touch(dots, other, other[end.dot], reach)
    within = reach_between(dots, other, reach)
    if own.any(((_, met)) => is_beside(shown, met, end, within)) or not is_end(other, end.dot) {
      return none
    }

    some((Mark { stroke: shown.size, dot }, end))
  })
}

fn all_ends(shown: [List<Dot>]) -> List<Mark> {
  claim every stroke, dots in shown {
    if dots.size > 0 {
      result.has(Mark { stroke, dot: 0 }) and result.has(Mark { stroke, dot: dots.size - 1 })
    }
  }

  var ends = List<Mark>()
  for stroke, dots in shown {
    if dots.size > 0 { ends.push(Mark { stroke, dot: 0 }) }
    if dots.size > 1 { ends.push(Mark { stroke, dot: dots.size - 1 }) }
  }

  ends
}

// The dot of `side` that `end`, which is an end of `stroke`, is touching.
fn touch(side: [Dot], stroke: [Dot], end: Dot, reach: Squared) -> Size? {
  claim match result {
    some(d) => d < side.size
      and reaches(end, side, side[d], reach)
      and every dot in side { gap(side[d], end) <= gap(dot, end) }
    none => every dot in side { not touches(side, dot, stroke, end, reach) }
  }

  nearest = try side.min_by(dot => gap(dot, end))
  to_dot = gap(nearest, end)
  least = if to_dot <= widest_gap { min(to_dot, side_gap(side, end)) } else { to_dot }
  if least > reach { return none }
  if least <= side_reach(side, stroke, reach) { side.find(nearest) } else { none }
}

// How near `end` is to the line through the dots. Zoomed in, the reach can fit between two of them.
fn side_gap(side: [Dot], end: Dot) -> Squared {
  gaps = List.filled_by(side.size, d => {
    squared(distance_to_segment(end.vec(), side[max(d - 1, 0)].vec(), side[d].vec()))
  })

  gaps.min() else panic("a side has dots")
}

// A stroke never reaches farther than it's long. A short one only reaches that far where it comes
// nearest to the other, so that both of its ends don't fall into one corner.
fn reach_between(a: [Dot], b: [Dot], reach: Squared) -> Squared {
  claim result <= reach
  claim if is_long(a, reach) and is_long(b, reach) { result == reach }

  shorter = min(extent(a), extent(b))
  min(reach, min(approach(a, b), approach(b, a)).clamp(shorter * 4 / 25, shorter))
}

// Whether the stroke gets two and a half times the reach away from its start.
spec fn is_long(dots: [Dot], reach: Squared) -> Bool {
  any dot in dots { 4 * gap(dots[0], dot) >= 25 * reach }
}

// How near an end of `stroke` comes to `side`.
fn approach(stroke: [Dot], side: [Dot]) -> Squared {
  if stroke.is_empty() { return 0 }
  side.map(dot => min(gap(dot, stroke[0]), gap(dot, stroke[stroke.size - 1]))).min() else 0
}

// A back leg often ends just beside a front one without meaning to join it. So lines that run side
// by side have to all but touch, and get a quarter of the reach.
fn side_reach(a: [Dot], b: [Dot], reach: Squared) -> Squared {
  claim result <= reach
  claim if is_long(a, reach) and is_long(b, reach) {
    result == if is_glancing(a, b) { reach / 16 } else { reach }
  }

  reach_between(a, b, if is_glancing(a, b) { reach / 16 } else { reach })
}

fn is_glancing(a: [Dot], b: [Dot]) -> Bool {
  course(a) is some(one) and course(b) is some(other) and one.cross(other).abs() < 0.25
}

fn course(dots: [Dot]) -> Vec? { shape_of(dots).as_line()?.direction }

fn extent(dots: [Dot]) -> Squared { dots.map(dot => gap(dots[0], dot)).max() else 0 }

fn gap(a: Dot, b: Dot) -> Squared { (a.x - b.x) * (a.x - b.x) + (a.y - b.y) * (a.y - b.y) }

expect squared(12.0) == gap(Dot { x: 0, y: 0 }, Dot { x: 72, y: -96 })
