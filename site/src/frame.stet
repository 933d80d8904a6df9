// A sketch as a frame of nodes, one for each joint and each loose end, which the solver can move.
import ./geometry { Vec }
import ./sketch { Sketch }
import ./weld { find_hubs }

// A node is pinned if a fixed stroke is joined there.
pub data Node { drawn: Vec, is_pinned: Bool = false }

// A dot of a stroke that sits on a node.
pub data Knot { dot: Size, node: Size, drawn: Vec }

// `knots` has a list for each stroke, in the order of its dots. A fixed stroke's is empty.
pub data Frame { nodes: List<Node>, knots: List<List<Knot>> }

pub fn Frame.of(sketch: Sketch, is_fixed: [Bool]) -> Frame {
  hubs = find_hubs(sketch, is_fixed)
  var frame = Frame { nodes: [], knots: [] }, node_of_joint = Map<Int, Size>()
  for s, stroke in sketch.strokes {
    var knots = List<Knot>()
    for dot in 0..(if is_fixed[s] { 0 } else { stroke.dots.size }) {
      drawn = stroke.dots[dot].vec()
      if stroke.joints[dot] is some(joint) and hubs.get(joint) is some(hub) {
        if not node_of_joint.has(joint) {
          place = sketch.strokes[hub.stroke].dots[hub.dot].vec()
          node_of_joint[joint] = frame.add(Node { drawn: place, is_pinned: is_fixed[hub.stroke] })
        }

        knots.push(Knot { dot, node: node_of_joint.get(joint) else panic("just added"), drawn })
      } else if dot == 0 or dot == stroke.dots.size - 1 {
        knots.push(Knot { dot, node: frame.add(Node { drawn }), drawn })
      }
    }

    frame.knots.push(knots)
  }

  frame
}

fn Frame.add(edit self, node: Node) -> Size {
  @nodes.push(node)
  @nodes.size - 1
}
