// Groups lines by the points that they aim at.
import ./convergence { crossing, fits, meeting_point, miss, total_miss, weight, widest_miss }
import ./geometry { Vec, distance }
import ./perspective { fewest_strokes, most_points }
import ./shapes { Line }

// Only the crossings of this many of the longest lines are tried as vanishing points.
const most_voters = 32

const most_refits = 24

// A box has three directions. Any more need more strokes, so that a few strays don't make one up.
pub const usual_points = 3
const fewest_for_extra_point = 5

// Finds the vanishing points, best supported first. `known` is how many the sketch already has,
// and `unusual` is how many of those leave room for the usual three.
pub fn find_points(lines: [Line], known: Int = 0, unusual: Int = 0) -> List<Vec> {
  var points = List<Vec>(), rest: List<Line> = lines
  while known + points.size < most_points {
    fewest = if known - unusual + points.size < usual_points {
      fewest_strokes
    } else {
      fewest_for_extra_point
    }

    point = strongest_point(rest, fewest) else break
    points.push(point)
    rest.retain(line => not fits(line, point))
  }

  // The first point took every line that it could, so let each line choose again.
  for _ in 0..2 { points = refit(lines, points) }
  points
}

// A point that every one of the lines fits. The `known` points are tried if no better one turns up.
pub fn common_point(lines: [Line], known: [Vec]) -> Vec? {
  claim if result is some(point) {
    every line in lines { fits(line, point) }
  }

  guesses = (crossings(lines) + known).sorted_by(point => total_miss(lines, point))
  var point = try guesses.first(), weighted: List<Line> = lines

  // The best point on the whole can be too far from some line, so those count again and again.
  for _ in 0..most_refits {
    point = meeting_point(weighted, point)
    if lines.all(line => fits(line, point)) { return point }
    weighted += lines.filter(line => not fits(line, point))
  }

  guesses.first_where(guess => lines.all(line => fits(line, guess)))
}

// The point that the line aims at most nearly, among those that it fits.
pub fn best_point(line: Line, points: [Vec]) -> Size? {
  claim match result {
    some(i) => i < points.size and fits(line, points[i])
    none => every point in points { not fits(line, point) }
  }

  claim every point in points {
    not (result is some(i) and fits(line, point) and miss(line, point) < miss(line, points[i]))
  }

  var best: Size? = none
  for i, point in points {
    invariant every j in 0..i {
      not (best is some(b)
        and fits(line, points[j])
        and miss(line, points[j]) < miss(line, points[b]))
    }

    invariant match best {
      some(b) => b < i and fits(line, points[b])
      none => every j in 0..i { not fits(line, points[j]) }
    }

    if not fits(line, point) { continue }
    if best is some(b) and miss(line, points[b]) <= miss(line, point) { continue }
    best = i
  }

  best
}

pub fn lines_of(point: Int, lines: [Line], points: [Vec]) -> List<Line> {
  lines.filter(line => best_point(line, points) == point)
}

fn refit(lines: [Line], points: [Vec]) -> List<Vec> {
  var refitted = List<Vec>()
  for i, point in points {
    members = lines_of(i, lines, points)
    if members.size >= fewest_strokes { refitted.push(improve(members, point)) }
  }

  refitted
}

// Keeps the guess if the better fit on the whole would leave too few lines with the point.
fn improve(members: [Line], guess: Vec) -> Vec {
  point = meeting_point(members, guess)
  if members.count(line => fits(line, point)) >= fewest_strokes { point } else { guess }
}

fn crossings(lines: [Line]) -> List<Vec> {
  var voters = lines.sorted_by(line => -line.length), points = List<Vec>()
  voters.truncate(most_voters)
  for i, a in voters {
    for b in voters[..i] { points.push(crossing(a, b)) }
  }

  points
}

fn strongest_point(lines: [Line], fewest: Int) -> Vec? {
  var best: Vec? = none, best_support = 0.0
  for point in crossings(lines) {
    votes = support(lines, point)
    if votes > best_support and lines.count(line => fits(line, point)) >= fewest {
      (best, best_support) = (point, votes)
    }
  }

  guess = try best
  improve(lines.filter(line => fits(line, guess)), guess)
}

// A point in the thick of the drawing lines up with strokes by chance, so near ones count for less.
fn support(lines: [Line], point: Vec) -> F64 {
  lines.sum(line => {
    if not fits(line, point) { return 0.0 }
    away = distance(line.middle, point)
    closeness = 1.0 - (miss(line, point) / widest_miss).powi(2)
    weight(line) * closeness * away / (away + 1.5 * line.length)
  })
}
