import ./choosing { keep_as_drawn }
import ./geometry { heading, vec }
import ./helpers { legs, ruled, ruled_between, sketch_of }
import ./leaning { drag_point }

test "each stroke's point is named, or else the reason that it has none" {
  oval = List.filled_by(25, i => vec(900.0, 400.0) + heading(F64(i) * 0.26) * vec(60.0, 22.0))
  hook =
    List.filled_by(17, i => vec(105.0, 315.0) + vec(-5.0, -15.0).rotate(heading(F64(i) * 0.196)))
  others = [ruled(600.0, 300.0, 700.0, 400.0), oval, hook, ruled(100.0, 300.0, 100.0, 450.0)]
  scene = Scene.of(sketch_of(legs.map(ruled_between) + others))
  expect [2, 3, 4, 5, 6].map(s => describe(scene, [s])) == [
    "This line's point is Upright.",
    "This line fits no point, so it's left as drawn.",
    "This is an oval, and isn't a straight line, so it has no point.",
    "This isn't a straight line, so it has no point.",
    "This line's joints don't let it stand true, so it's left as drawn.",
  ]

  expect describe(Scene.of(keep_as_drawn(scene, [4])), [4]).starts_with("You chose to keep")
  pinned = drag_point(scene, 0, vec(300.0, 0.0))
  expect describe(Scene.of(pinned), [3]).contains("when the points were pinned")
}
