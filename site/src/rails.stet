// A line that's held in two places can only run one way, if it's to stay straight. That's its rail.
import ./frame { Knot, Node }
import ./geometry { Vec, direction }

pub data Rail { through: Vec, way: Vec }

pub fn Rail.nearest(self, point: Vec) -> Vec { @through + @way * (point - @through).dot(@way) }

// A line that has to stay straight.
pub data Rod { knots: List<Knot>, rail: Rail? = none }

// Those of the lines that can be straight. One that's held in three places has to bend, and so do
// lines that lie along each other and are held in three places between them.
pub fn find_rods(nodes: [Node], all_lines: [List<Knot>]) -> List<Rod> {
  if all_lines.sum(knots => knots.count(knot => nodes[knot.node].is_anchored)) < 2 {
    return all_lines.map(knots => Rod { knots })
  }

  lines = all_lines.filter(knots => anchors_among(nodes, Set.of(knots.map(it => it.node))).size < 3)
  var lines_at = Map<Size, Set<Size>>()
  for line, knots in lines {
    for knot in knots { lines_at.get_or_insert(knot.node, Set()).add(line) }
  }

  var rods = List<Rod>(), is_done = List.filled(lines.size, false)
  for first in 0..lines.size {
    if is_done[first] { continue }
    run = run_of(lines, lines_at, first)
    anchors = anchors_among(nodes, run.nodes)
    rail = rail_through(anchors, run.lines.map(line => lines[line]))
    for line in run.lines {
      if anchors.size < 3 and not is_done[line] { rods.push(Rod { knots: lines[line], rail }) }
      is_done[line] = true
    }
  }

  without_clashes(nodes, rods)
}

// Another rail is a third hold too, since the two may only cross far away.
fn without_clashes(nodes: [Node], rods: [Rod]) -> List<Rod> {
  var rail_at = Map<Size, Rail>(), clashes = Set<Size>()
  for rod in rods {
    rail = rod.rail else continue
    for knot in rod.knots {
      if nodes[knot.node].is_anchored { continue }
      if rail_at.get_or_insert(knot.node, rail) != rail { clashes.add(knot.node) }
    }
  }

  rods.filter(rod => rod.rail is none or not rod.knots.any(knot => clashes.has(knot.node)))
}

fn anchors_among(nodes: [Node], chosen: Set<Size>) -> List<Vec> {
  chosen.keys().filter(node => nodes[node].is_anchored).sorted().map(node => nodes[node].drawn)
}

// There's none if a line was drawn more across it than along it. That line's two nodes on the rail
// can close up, which is better than swinging it round.
fn rail_through(anchors: [Vec], lines: [List<Knot>]) -> Rail? {
  [from, to] = anchors else return none
  way = direction(from, to)
  is_along =
    lines.all(knots => direction(knots[0].drawn, knots[knots.size - 1].drawn).dot(way).abs() > 0.7)
  if is_along { Rail { through: from, way } } else { none }
}

// Lines that share two nodes have to lie along each other, and make one run.
data Run { lines: List<Size> = [], nodes: Set<Size> = Set() }

fn run_of(lines: [List<Knot>], lines_at: Map<Size, Set<Size>>, first: Size) -> Run {
  var run = Run {}, shared = Map<Size, Int>(), waiting = lines[first].map(knot => knot.node)
  while waiting.pop() is some(node) {
    if run.nodes.has(node) { continue }
    run.nodes.add(node)
    for line in lines_at.get(node) else panic("every node is listed") {
      shared.get_or_insert(line, 0) += 1
      if shared.get(line) != 2 { continue }
      run.lines.push(line)
      waiting.extend(lines[line].map(knot => knot.node))
    }
  }

  run
}
