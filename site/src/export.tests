import ./examples { Example }
import ./sketch { Sketch }

test "the café's file washes its six tops and nine ovals, and has every stroke" {
  scene = Scene.of(Example.cafe.sketch())
  groups = (svg_file(scene, scene.picture(0)) else "").split_text("<g ").list()[1..]
  counts = groups.map(group => group.split_text("<path").list().size - 1)
  expect counts == [15, scene.sketch.strokes.size]
}

test "a blank sheet has no file" { expect svg_file(Scene.of(Sketch()), []) is none }
