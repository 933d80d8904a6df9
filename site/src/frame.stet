// A sketch as a frame of nodes, one for each joint and each loose end, which the solver can move.
import ./geometry { Vec }
import ./sketch { Sketch }
import ./weld { find_hubs }

// A node is pinned if a fixed stroke is joined there.
pub data Node { drawn: Vec, is_pinned: Bool = false }

// A dot of a stroke that sits on a node.
pub data Knot { dot: Size, node: Size, drawn: Vec }

// `knots` has a list for each stroke, in the order of its dots. A fixed stroke's is empty.
pub data Frame { nodes: List<Node>, knots: List<List<Knot>>, pieces: List<List<Size>> }

pub fn Frame.of(sketch: Sketch, is_fixed: [Bool]) -> Frame {
  (hubs, pieces) = (find_hubs(sketch, is_fixed), find_pieces(sketch))
  var frame = Frame { nodes: [], knots: List.filled(is_fixed.size, []), pieces }
  var node_of_joint = Map<Int, Size>()
  for s in pieces.flat_map(piece => piece) {
    if is_fixed[s] { continue }
    stroke = sketch.strokes[s]
    for dot, place in stroke.dots {
      var node = Node { drawn: place.vec() }, number = frame.nodes.size
      if stroke.joints[dot] is some(joint) and hubs.get(joint) is some(hub) {
        node = Node {
          drawn: sketch.strokes[hub.stroke].dots[hub.dot].vec(),
          is_pinned: is_fixed[hub.stroke],
        }

        number = node_of_joint.get_or_insert(joint, number)
      } else if 0 < dot < stroke.dots.size - 1 {
        continue
      }

      if number == frame.nodes.size { frame.nodes.push(node) }
      frame.knots[s].push(Knot { dot, node: number, drawn: place.vec() })
    }
  }

  frame
}

// A piece is all the strokes that are joined together, listed as they spread out from the oldest.
// Nodes that are linked then get numbers that are close, whatever order they were drawn in, which
// keeps the solver quick.
fn find_pieces(sketch: Sketch) -> List<List<Size>> {
  joints = sketch.strokes.map(stroke => stroke.joints.filter_map(joint => joint))
  var strokes_at = Map<Int, List<Size>>()
  for s, own in joints {
    for joint in own { strokes_at.get_or_insert(joint, []).push(s) }
  }

  var pieces = List<List<Size>>(), is_seen = List.filled(joints.size, false)
  for start in 0..joints.size {
    if is_seen[start] { continue }
    is_seen[start] = true
    var piece: List<Size> = [start], next = 0
    while next < piece.size {
      for s in joints[piece[next]].flat_map(joint => strokes_at.swap_remove(joint) else []) {
        if not is_seen[s] { piece.push(s) }
        is_seen[s] = true
      }

      next += 1
    }

    pieces.push(piece)
  }

  pieces
}
