// What people nearly always mean, even when their strokes don't quite say it: legs are plumb, and
// level edges vanish on one level horizon. Strokes that clearly say otherwise get their way.
import ./bearing { Bearing }
import ./convergence { center, far, fits, meeting_point_at_height, total_miss, weight }
import ./geometry { Vec, average, vec }
import ./grouping { lines_of }
import ./perspective { fewest_strokes }
import ./shapes { Line }

// A tidier answer may cost this many strokes' worth of the hand's usual miss.
const benefit_of_doubt = 9.0

// The squared miss of an ordinary hand, which is a little under 2 degrees.
const usual_shakiness = 0.001

// Lines that typically lean less than this, which is 3 degrees, are meant to be plumb.
const slight_lean = 0.052

// How far above furniture the horizon usually is, in pixels.
const usual_rise = 380.0

data Group { lines: List<Line>, point: Vec, is_upright: Bool }

pub fn tidy(lines: [Line], points: [Vec]) -> List<Vec> {
  var groups = List.filled_by(points.size, i => {
    members = lines_of(i, lines, points)
    Group {
      lines: members,
      point: points[i],
      is_upright: Bearing.of(members, points[i]) == :upright,
    }
  })

  // Fitting a point uses up two of its strokes, and the rest show how shaky the hand is.
  freedom = groups.sum(group => max(group.lines.size - 2, 1))
  shakiness = groups.sum(group => total_miss(group.lines, group.point)) / F64(max(freedom, 1))
  level_horizon(edit groups, shakiness)
  for edit group in groups { square_up(edit group, shakiness) }
  groups.map(group => group.point)
}

// Makes a group exactly plumb or exactly level, if it nearly is. Legs get the most benefit.
fn square_up(edit group: Group, shakiness: F64) {
  way = if group.is_upright { vec(0.0, -far) } else { vec(far, 0.0) }
  point = center(group.lines) + way
  cost = total_miss(group.lines, point)
  doubt = benefit_of_doubt * shakiness * (if group.is_upright { 4.0 } else { 1.0 })
  is_in_doubt = cost - total_miss(group.lines, group.point) <= doubt
  is_slight = cost <= group.lines.sum(weight) * slight_lean * slight_lean
  if is_in_doubt or (is_slight and group.is_upright) { group.move_to(point) }
}

// Tidying a point mustn't cost it so many strokes that it's lost.
fn Group.move_to(edit self, point: Vec) {
  if @lines.count(line => fits(line, point)) >= fewest_strokes { @point = point }
}

fn level_horizon(edit groups: List<Group>, shakiness: F64) {
  level = groups.filter(group => not group.is_upright)
  if level.is_empty() { return }

  middle = average(level.map(group => center(group.lines))).y
  heights =
    level.map(group => group.point.y) + List.filled_by(60, i => middle - 40.0 * 1.08.powi(i))
  height = heights.min_by(height => cost_at(level, height) + shakiness * oddness(middle - height))
    else return

  free_cost = level.sum(group => total_miss(group.lines, group.point))

  // A few strokes can agree by luck, and make an ordinary hand look ten times steadier than it is.
  doubt = benefit_of_doubt * usual_shakiness.clamp(shakiness, 10.0 * shakiness)
  if cost_at(level, height) - free_cost > doubt { return }
  for edit group in groups {
    if not group.is_upright { group.move_to(meeting_point_at_height(group.lines, height)) }
  }
}

fn cost_at(groups: [Group], height: F64) -> F64 {
  groups.sum(group => total_miss(group.lines, meeting_point_at_height(group.lines, height)))
}

// How unusual it is for the horizon to be this far above the furniture. It's seldom below it.
fn oddness(rise: F64) -> F64 {
  (if rise < 0.0 { 6.0 } else { 0.0 }) + 2.0 * (max(rise.abs(), 100.0) / usual_rise).ln().powi(2)
}
