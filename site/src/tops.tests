import ./examples { Example }
import ./geometry { vec }
import ./helpers { box_edges, ruled, sketch_of }

test "a box has one top, even if an edge is gone over twice, and its walls aren't tops" {
  edges = box_edges().map(((a, b)) => ruled(a.x, a.y, b.x, b.y))
  scene = Scene.of(sketch_of(edges + [edges[3]]))
  [top] = find_tops(scene) else panic("not one top")
  corners = top.map(mark => scene.sketch.strokes[mark.stroke].dots[mark.dot].vec())
  expect corners.sorted_by(corner => (corner.y, corner.x))
    == [vec(400.0, 210.0), vec(300.0, 240.0), vec(500.0, 240.0), vec(400.0, 280.0)]
}

test "the café has five square seats and a square table" {
  expect find_tops(Scene.of(Example.cafe.sketch())).size == 6
}
