// A stroke that was joined to a corner while that showed far from its ink is a follower. It goes
// wherever the corner goes, and the earlier strokes take no notice of it.
import ./bending { bend }
import ./geometry { Dot, Vec, are_within }
import ./sketch { Gap, Mark, Sketch, Tie }

// Ink that's joined counts as near within 20 pixels, across and down.
pub const near = 200

// What straightening does with a stroke. One that `is_fixed` has no vanishing point and isn't a
// seat, so it's left as drawn. Either kind may be a follower.
pub data Role { is_fixed: Bool, follows: Bool }

// Whether the stroke shows every dot just where it was drawn, and so holds its corners there.
pub fn Role.is_still(self) -> Bool { @is_fixed and not @follows }

// The dots of each joint.
pub data Corners { marks: Map<Int, List<Mark>> }

pub spec fn Corners.are_of(self, sketch: Sketch) -> Bool {
  (every joint, marks in @marks {
    every mark in marks { sketch.joint_at(mark) == joint }
  }) and every mark: Mark { is_listed(sketch, @marks, mark) }
}

spec fn is_listed(sketch: Sketch, corners: Map<Int, List<Mark>>, mark: Mark) -> Bool {
  joint = sketch.joint_at(mark) else return true
  corners.get(joint) is some(marks) and marks.has(mark)
}

pub fn Corners.of(sketch: Sketch) -> Corners {
  claim result.are_of(sketch)

  var marks = Map<Int, List<Mark>>()
  for s, stroke in sketch.strokes {
    for d, entry in stroke.joints {
      if entry is some(joint) {
        marks.get_or_insert(joint, []).push(Mark { stroke: s, dot: d })
      }
    }
  }

  Corners { marks }
}

// The dots of earlier strokes that `mark` is joined to.
pub fn Corners.before(self, sketch: Sketch, mark: Mark) -> List<Mark> {
  proved require @are_of(sketch)

  claim every other: Mark { result.has(other) == is_before(sketch, other, mark) }

  joint = sketch.joint_at(mark) else return []
  (@marks.get(joint) else panic("every joint is listed")).filter(it => it.stroke < mark.stroke)
}

pub spec fn is_before(sketch: Sketch, other: Mark, mark: Mark) -> Bool {
  sketch.are_joined(other, mark) and other.stroke < mark.stroke
}

pub fn is_near(sketch: Sketch, a: Mark, b: Mark) -> Bool {
  are_within(sketch.ink_at(a), sketch.ink_at(b), near)
}

pub spec fn are_followers(sketch: Sketch, roles: [Role], given_up: [Size]) -> Bool {
  roles.size == sketch.strokes.size
    and every s in 0..roles.size { is_decided(sketch, roles, given_up, s) }
}

spec fn is_decided(sketch: Sketch, roles: [Role], given_up: [Size], s: Int) -> Bool {
  roles[s].follows == any mark: Mark {
    mark.stroke == s and is_led(sketch, roles, mark, given_up.has(mark.stroke))
  }
}

// Every stroke follows that would have to, even if it were given up. That keeps corners together.
pub spec fn enough_follow(sketch: Sketch, roles: [Role]) -> Bool {
  roles.size == sketch.strokes.size and every mark: Mark {
    if sketch.has(mark) and is_led(sketch, roles, mark, true) { roles[mark.stroke].follows }
  }
}

// A dot makes its stroke a follower if a follower began its corner, or if it's near none of the ink
// that the others have there. A fixed stroke would hold the corner, so it has to be near all of it.
// One that's given up should keep its dots, so it only has to be near one that's fixed, if any is.
spec fn is_led(sketch: Sketch, roles: [Role], mark: Mark, is_given_up: Bool) -> Bool {
  any other: Mark {
    is_before(sketch, other, mark)
      and if roles[other.stroke].follows {
        every older: Mark { not is_before(sketch, older, other) }
      } else if roles[mark.stroke].is_fixed and not is_given_up {
        not is_near(sketch, other, mark)
      } else {
        every it: Mark {
          not is_before(sketch, it, mark)
            or roles[it.stroke].follows
            or not is_near(sketch, it, mark)
            or (roles[mark.stroke].is_fixed
              and roles[other.stroke].is_fixed
              and not roles[it.stroke].is_fixed)
        }
      }
  }
}

// Each stroke's role, once it's known which are fixed.
pub fn find_roles(sketch: Sketch, is_fixed: [Bool], given_up: [Size] = []) -> List<Role> {
  require is_fixed.size == sketch.strokes.size

  claim are_followers(sketch, result, given_up) and enough_follow(sketch, result)
  claim every s, role in result { role.is_fixed == is_fixed[s] }

  corners = Corners.of(sketch)
  var roles = is_fixed.map(it => Role { is_fixed: it, follows: false })
  for s, stroke in sketch.strokes {
    invariant roles.size == is_fixed.size
      and every t, role in roles { role.is_fixed == is_fixed[t] }

    // Whether a stroke follows depends only on those before it, so each is decided once.
    invariant every t in 0..s { is_decided(sketch, roles, given_up, t) }

    is_given_up = given_up.has(s)
    var is_follower = false
    for dot in 0..stroke.dots.size {
      invariant is_follower == any mark: Mark {
        mark.stroke == s and mark.dot < dot and is_led(sketch, roles, mark, is_given_up)
      }

      if stroke.joints[dot] is none { continue }
      if must_follow(sketch, corners, roles, Mark { stroke: s, dot }, is_given_up) {
        is_follower = true
      }
    }

    spec before = roles
    roles[s].follows = is_follower
    prove every mark: Mark, either: Bool {
      if mark.stroke <= s {
        is_led(sketch, roles, mark, either) == is_led(sketch, before, mark, either)
      }
    }
  }

  roles
}

fn must_follow(
  sketch: Sketch,
  corners: Corners,
  roles: [Role],
  mark: Mark,
  is_given_up: Bool,
) -> Bool {
  proved require corners.are_of(sketch) and mark.stroke < roles.size

  claim result == is_led(sketch, roles, mark, is_given_up)

  earlier = corners.before(sketch, mark)
  oldest = earlier.min_by(it => it.stroke) else return false
  if roles[oldest.stroke].follows { return true }
  leaders = earlier.filter(it => not roles[it.stroke].follows)
  if roles[mark.stroke].is_fixed and not is_given_up {
    leaders.any(it => not is_near(sketch, it, mark))
  } else if roles[mark.stroke].is_fixed and leaders.any(it => roles[it.stroke].is_fixed) {
    leaders.all(it => not roles[it.stroke].is_fixed or not is_near(sketch, it, mark))
  } else {
    leaders.all(it => not is_near(sketch, it, mark))
  }
}

// The strokes that a given-up line has to follow, though it's near their ink, because they go to a
// fixed stroke that's far from it. It would stay put if they did.
pub fn find_strayed(sketch: Sketch, roles: [Role], given_up: [Size]) -> List<Size> {
  corners = Corners.of(sketch)
  var strayed = List<Size>()
  for line in given_up.filter(s => roles[s].follows) {
    for dot in 0..sketch.strokes[line].dots.size {
      mark = Mark { stroke: line, dot }
      if not must_follow(sketch, corners, roles, mark, true) { continue }
      for other in corners.before(sketch, mark) {
        if not roles[other.stroke].follows and is_near(sketch, other, mark) {
          strayed.push(other.stroke)
        }
      }
    }
  }

  strayed
}

// If a stroke joins earlier ones with just one dot, `shown` is its ink, shifted as that dot is.
pub spec fn keeps_shape(sketch: Sketch, stroke: Size, shown: [Dot]) -> Bool {
  ink = sketch.strokes[stroke].dots
  every dot in 0..ink.size {
    if every mark: Mark, other: Mark {
      mark.stroke != stroke or mark.dot == dot or not is_before(sketch, other, mark)
    } {
      is_shifted(ink, shown, dot)
    }
  }
}

spec fn is_shifted(ink: [Dot], shown: [Dot], dot: Int) -> Bool {
  every d in 0..ink.size { shown[d] == ink[d].moved_as(ink[dot], shown[dot]) }
}

// If `mark` joins earlier strokes, `place` is near to where `picture` has one of them.
pub spec fn hangs_on(sketch: Sketch, picture: [List<Dot>], mark: Mark, place: Dot) -> Bool {
  (every other: Mark { not is_before(sketch, other, mark) }) or any lead: Mark {
    is_before(sketch, lead, mark) and are_within(place, picture[lead.stroke][lead.dot], near)
  }
}

// Each dot of `shown` that was drawn onto earlier strokes has the very gap that was left from the
// first of them, wherever `picture` has that one.
pub spec fn keeps_gaps(sketch: Sketch, picture: [List<Dot>], stroke: Size, shown: [Dot]) -> Bool {
  ties = sketch.strokes[stroke].ties else return true
  every i, tie in ties {
    if is_first_tie(sketch, stroke, ties, i) {
      shown[tie.dot] == picture[tie.onto.stroke][tie.onto.dot].shifted(tie.gap.x, tie.gap.y)
    }
  }
}

spec fn is_first_tie(sketch: Sketch, stroke: Size, ties: [Tie], i: Int) -> Bool {
  is_before(sketch, ties[i].onto, Mark { stroke, dot: ties[i].dot })
    and every j in 0..i { ties[j].dot != ties[i].dot }
}

// Whether `picture` has all that the stroke was drawn onto just where it showed at the time.
pub spec fn is_drawn_on(sketch: Sketch, picture: [List<Dot>], stroke: Size) -> Bool {
  own = sketch.strokes[stroke]
  ties = own.ties else return false
  (every tie in ties {
    is_before(sketch, tie.onto, Mark { stroke, dot: tie.dot })
      and own.dots[tie.dot] == picture[tie.onto.stroke][tie.onto.dot].shifted(tie.gap.x, tie.gap.y)
  })
    and every dot, joint in own.joints {
      joint is none or any tie in ties { tie.dot == dot }
    }
}

// The stroke's ink, taken along to where `picture` has the corners of the earlier strokes.
pub fn follow(sketch: Sketch, corners: Corners, picture: [List<Dot>], stroke: Size) -> List<Dot> {
  proved require corners.are_of(sketch) and stroke < sketch.strokes.size
  require stroke <= picture.size
  require every s in 0..stroke { picture[s].size == sketch.strokes[s].dots.size }

  claim result.size == sketch.strokes[stroke].dots.size and keeps_shape(sketch, stroke, result)
  claim every dot, place in result { hangs_on(sketch, picture, Mark { stroke, dot }, place) }
  claim keeps_gaps(sketch, picture, stroke, result)
  claim if is_drawn_on(sketch, picture, stroke) { result == sketch.strokes[stroke].dots }

  dots = sketch.strokes[stroke].dots
  carry(dots, List.filled_by(dots.size, dot => {
    mark = Mark { stroke, dot }
    (lead, gap) = try lead_of(sketch, mark, corners.before(sketch, mark))
    some(picture[lead.stroke][lead.dot].shifted(gap.x, gap.y))
  }))
}

// The dot that `mark` was drawn onto, and the gap that was left. This leaves out one that's fixed
// and shares its corner, since a straightened stroke may have to leave that for the hub.
pub fn tie_to_keep(sketch: Sketch, corners: Corners, roles: [Role], mark: Mark) -> Tie? {
  proved require corners.are_of(sketch)
  require mark.stroke < sketch.strokes.size == roles.size

  claim every tie: Tie { (result == tie) == must_keep(sketch, roles, mark, tie) }

  tie = try (try sketch.strokes[mark.stroke].ties).first_where(it => it.dot == mark.dot)
  earlier = corners.before(sketch, mark)
  if not earlier.has(tie.onto) { return none }
  if not roles[tie.onto.stroke].is_fixed or earlier.all(it => it == tie.onto) { tie } else { none }
}

pub spec fn must_keep(sketch: Sketch, roles: [Role], mark: Mark, tie: Tie) -> Bool {
  is_before(sketch, tie.onto, mark)
    and sketch.strokes[mark.stroke].ties is some(ties)
    and ties.first_where(it => it.dot == mark.dot) == tie
    and (not roles[tie.onto.stroke].is_fixed
      or every other: Mark { other == tie.onto or not is_before(sketch, other, mark) })
}

// Which of the `earlier` dots a dot goes along with, and the gap that it keeps from that one.
fn lead_of(sketch: Sketch, mark: Mark, earlier: [Mark]) -> (Mark, Gap)? {
  require mark.stroke < sketch.strokes.size

  claim match result {
    some((lead, _)) => earlier.has(lead)
    none => earlier.is_empty()
  }

  claim if sketch.strokes[mark.stroke].ties is some(ties)
      and ties.first_where(tie => tie.dot == mark.dot and earlier.has(tie.onto)) is some(first) {
    result == some((first.onto, first.gap))
  }

  if earlier.is_empty() { return none }
  if sketch.strokes[mark.stroke].ties is some(ties) {
    first = ties.first_where(tie => tie.dot == mark.dot and earlier.has(tie.onto))
    if first is some(tie) { return (tie.onto, tie.gap) }
  } else {
    for lead in earlier {
      if Gap.between(sketch.ink_at(lead), sketch.ink_at(mark)) is some(gap) { return (lead, gap) }
    }
  }

  // Nothing tells what gap was left, as when the stroke that it was drawn on has been erased.
  (earlier[0], Gap { x: 0, y: 0 })
}

// Takes each dot that has a place to it. That only bends the stroke if shifting it isn't enough.
fn carry(dots: [Dot], places: [Dot?]) -> List<Dot> {
  require places.size == dots.size

  claim result.size == dots.size
  claim every d, place in places { place is none or place == result[d] }
  claim if every d, place in places { place is none or place == dots[d] } { result == dots }
  claim every dot in 0..dots.size {
    if every d, place in places { d == dot or place is none } { is_shifted(dots, result, dot) }
  }

  first = places.find_where(place => place is not none) else return dots
  to = places[first] else panic("it has a place")
  shifted = dots.map(dot => dot.moved_as(dots[first], to))
  if List.filled_by(dots.size, d => places[d] else shifted[d]) == shifted { return shifted }

  var pulls = List<(Size, Vec)>()
  for d, place in places {
    if place is some(it) { pulls.push((d, it.vec())) }
  }

  bent = bend(dots.map(dot => dot.vec()), pulls, is_taut: true)
  List.filled_by(dots.size, d => places[d] else bent[d])
}
