// The vanishing points of a sketch, and which strokes belong to each.
import ./bearing { Bearing }
import ./geometry { Vec }

pub const fewest_strokes = 3
pub const most_points = 6

// The strokes that run toward one vanishing point. That's at `home`, unless it has been moved,
// and then `pin` is its number among the sketch's pins. If lines have been given to it, `landmark`
// is its number among the sketch's landmarks.
pub data Family {
  point: Vec,
  home: Vec,
  bearing: Bearing,
  strokes: List<Size>,
  pin: Size? = none,
  landmark: Size? = none,
}

// The lines that are `given_up` can't have a point, however well they fit one.
pub type Perspective {
  pub readonly families: List<Family> = [],
  pub readonly given_up: List<Size> = [],
}
  // No vanishing point has fewer than three strokes, and no stroke is counted twice.
  claim every family in @families { family.strokes.size >= 3 and are_distinct(family.strokes) }
  // No stroke belongs to two vanishing points.
  claim every i, family in @families {
    every j, other in @families {
      i == j or every stroke in family.strokes { not other.strokes.has(stroke) }
    }
  }
  claim every family in @families {
    every stroke in family.strokes { not @given_up.has(stroke) }
  }
  // No landmark is two points at once.
  claim every i, family in @families {
    every j, other in @families {
      i == j or family.landmark is none or family.landmark != other.landmark
    }
  }
  claim @families.size <= 6

spec fn are_distinct(strokes: [Size]) -> Bool {
  every later in 0..strokes.size {
    every earlier in 0..later { strokes[earlier] != strokes[later] }
  }
}

pub spec fn is_part_of(part: Family, whole: Family) -> Bool {
  identical(part.point, whole.point)
    and part.pin == whole.pin
    and part.landmark == whole.landmark
    and every stroke in part.strokes { whole.strokes.has(stroke) }
}

pub fn Perspective.new() -> Perspective { Perspective {} }

pub fn Perspective.family_of(self, stroke: Size) -> Size? {
  claim match result {
    some(i) => i < @families.size and @families[i].strokes.has(stroke)
    none => every family in @families { not family.strokes.has(stroke) }
  }

  @families.find_where(family => family.strokes.has(stroke))
}

pub fn Perspective.has_landmark(self, landmark: Size) -> Bool {
  @families.any(family => family.landmark == landmark)
}

// Whether a drag has pinned any of the points that there are.
pub fn Perspective.is_pinned(self) -> Bool { @families.any(family => family.pin is not none) }

// The families of level lines, whose points belong on the horizon.
pub fn Perspective.level_families(self) -> List<Family> {
  @families.filter(family => family.bearing != :upright)
}

pub fn Perspective.is_free(self, stroke: Size) -> Bool {
  @family_of(stroke) is none and not @given_up.has(stroke)
}

// Adds a family of those proposed strokes that are free, if there are enough of them and it has
// room.
pub fn Perspective.admit(edit self, proposed: Family) {
  claim @given_up == old @given_up
  claim every family in @families {
    (old @families).any(it => identical(it, family)) or is_part_of(family, proposed)
  }

  if @families.size == most_points { return }
  if proposed.landmark is some(landmark) and @has_landmark(landmark) { return }
  var strokes = List<Size>()
  for stroke in proposed.strokes {
    invariant are_distinct(strokes)
    invariant every kept in strokes { proposed.strokes.has(kept) }

    if @is_free(stroke) and not strokes.has(stroke) { strokes.push(stroke) }
  }

  if strokes.size >= fewest_strokes { @families.push(Family { ..proposed, strokes }) }
}

// Frees the strokes of a landmark's point.
pub fn Perspective.withdraw(edit self, landmark: Size) {
  claim @given_up == old @given_up
  claim every family in @families { (old @families).any(it => identical(it, family)) }

  if @families.find_where(family => family.landmark == landmark) is some(i) {
    _ = @families.remove(i)
  }
}

// The points stay where they are, but one that's left with too few strokes goes.
pub fn Perspective.without(take self, lines: [Size]) -> Perspective {
  claim result.given_up == @given_up + lines
  claim every family in result.families { @families.any(whole => is_part_of(family, whole)) }

  var rest = Perspective { given_up: @given_up + lines }
  for family in @families { rest.admit(family) }
  rest
}

test "a family is admitted with three strokes of its own, and not with fewer" {
  point = geometry.vec(0.0, 0.0)
  var perspective = Perspective()
  perspective.admit(Family { point, home: point, bearing: :left, strokes: [0, 1, 1] })
  perspective.admit(Family { point, home: point, bearing: :left, strokes: [0, 1, 2] })
  perspective.admit(Family { point, home: point, bearing: :left, strokes: [2, 3, 4] })
  perspective.admit(Family { point, home: point, bearing: :left, strokes: [2, 3, 4, 5] })
  expect perspective.families.map(family => family.strokes) == [[0, 1, 2], [3, 4, 5]]
}
