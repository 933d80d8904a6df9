// Finds the flat tops of chairs and tables, so that they can be given a wash of color.
import ./scene { Scene }
import ./sketch { Mark }

// A level stroke, which runs from one joint to another.
data Side { family: Size, from: Int, to: Int, start: Mark }

// A top is a loop of four level strokes that are joined end to end, and that run to two vanishing
// points by turns. Each is given as its four corners, in order.
pub fn find_tops(scene: Scene) -> List<List<Mark>> {
  sides = level_sides(scene)
  var leaving = Map<Int, List<Side>>()
  for side in sides { leaving.get_or_insert(side.from, []).push(side) }

  var tops = List<List<Mark>>(), seen = Set<List<Int>>()
  for first in sides {
    for path in extended(extended(extended([[first]], leaving), leaving), leaving) {
      joints = path.map(side => side.from).sorted()
      is_loop = path[3].to == first.from and Set.of(joints).size == 4
      is_flat = path[2].family == first.family and path[3].family == path[1].family
      if is_loop and is_flat and not seen.has(joints) {
        seen.add(joints)
        tops.push(path.map(side => side.start))
      }
    }
  }

  tops
}

// Each path, with each way of turning a corner at its end.
fn extended(paths: [List<Side>], leaving: Map<Int, List<Side>>) -> List<List<Side>> {
  paths.flat_map(path => {
    last = path[path.size - 1]
    turns = (leaving.get(last.to) else []).filter(side => side.family != last.family)
    turns.map(side => path + [side])
  })
}

// Each stroke is listed in both directions. One that has been gone over again is listed only once.
fn level_sides(scene: Scene) -> List<Side> {
  var sides = List<Side>(), seen = Set<(Int, Int)>()
  for family, members in scene.perspective.families {
    if members.bearing == :upright { continue }
    for stroke in members.strokes {
      ends = [0, scene.sketch.strokes[stroke].dots.size - 1].map(dot => Mark { stroke, dot })
      for (start, end) in [(ends[0], ends[1]), (ends[1], ends[0])] {
        from = scene.sketch.joint_at(start) else continue
        to = scene.sketch.joint_at(end) else continue
        if seen.has((from, to)) { continue }
        seen.add((from, to))
        sides.push(Side { family, from, to, start })
      }
    }
  }

  sides
}
