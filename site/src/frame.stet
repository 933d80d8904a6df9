// A sketch as a frame of nodes, one for each joint and each loose end, which the solver can move.
import ./geometry { Dot, Vec }
import ./sketch { Sketch }
import ./weld { find_hubs }

// A stroke waits for its turn, is free for the solver to move, and is then placed. The solver takes
// no notice of one that's waiting.
pub type Stage = waiting | free | placed

// A node is anchored if a placed stroke is joined there.
pub data Node { drawn: Vec, is_anchored: Bool = false }

// A dot of a stroke that sits on a node.
pub data Knot { dot: Size, node: Size, drawn: Vec }

// `knots` has a list for each stroke, in the order of its dots. Only free strokes have any.
pub data Frame { nodes: List<Node>, knots: List<List<Knot>>, pieces: List<List<Size>> }

// `picture` has where the strokes start from. If the free strokes `are_followers`, their pieces end
// at the corners that they follow, so that one which is added elsewhere makes no difference to
// them.
pub fn Frame.of(
  sketch: Sketch,
  picture: [List<Dot>],
  stages: [Stage],
  are_followers: Bool,
) -> Frame {
  joints = List.filled_by(stages.size, s => {
    if stages[s] == :waiting { [] } else { sketch.strokes[s].joints.filter_map(joint => joint) }
  })

  var dots_at = Map<Int, Int>()
  for joint in joints.flat_map(own => own) { dots_at.get_or_insert(joint, 0) += 1 }

  hubs = find_hubs(sketch, stages.map(stage => stage == :placed))
  pieces = find_pieces(joints.map(own => own.filter(joint => {
    not are_followers or (hubs.get(joint) is some(hub) and stages[hub.stroke] != :placed)
  })))

  var frame = Frame { nodes: [], knots: List.filled(stages.size, []), pieces }
  var node_of_joint = Map<Int, Size>()
  for s in pieces.flat_map(piece => piece) {
    if stages[s] != :free { continue }
    for dot, place in picture[s] {
      var node = Node { drawn: place.vec() }, number = frame.nodes.size
      if sketch.strokes[s].joints[dot] is some(joint)
          and dots_at.get(joint) != 1
          and hubs.get(joint) is some(hub) {
        node = Node {
          drawn: picture[hub.stroke][hub.dot].vec(),
          is_anchored: stages[hub.stroke] == :placed,
        }

        number = node_of_joint.get_or_insert(joint, number)
      } else if 0 < dot < picture[s].size - 1 {
        continue
      }

      if number == frame.nodes.size { frame.nodes.push(node) }
      frame.knots[s].push(Knot { dot, node: number, drawn: place.vec() })
    }
  }

  frame
}

// A piece is all the strokes that are joined together, listed as they spread out from the oldest.
// Nodes that are linked then get numbers that are close, whatever order they were drawn in, which
// keeps the solver quick.
pub fn find_pieces(joints: [List<Int>]) -> List<List<Size>> {
  var strokes_at = Map<Int, List<Size>>()
  for s, own in joints {
    for joint in own { strokes_at.get_or_insert(joint, []).push(s) }
  }

  var pieces = List<List<Size>>(), is_seen = List.filled(joints.size, false)
  for start in 0..joints.size {
    if is_seen[start] { continue }
    is_seen[start] = true
    var piece: List<Size> = [start], next = 0
    while next < piece.size {
      for s in joints[piece[next]].flat_map(joint => strokes_at.swap_remove(joint) else []) {
        if not is_seen[s] { piece.push(s) }
        is_seen[s] = true
      }

      next += 1
    }

    pieces.push(piece)
  }

  pieces
}
