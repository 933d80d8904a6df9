import ./easel { Easel }
import ./examples { room_angle }
import ./furniture
import ./scene { Scene }

fn chair_scene(seed: Int) -> Scene {
  var easel = Easel(seed, room_angle)
  easel.place(F64(seed % 41 - 20) / 10.0, 2.2 + F64(seed % 7) * 0.2, facing: seed % 4)
  furniture.chair_with_rungs(edit easel)
  Scene.of(easel.sketch)
}

fn span(dots: [Dot]) -> F64 { distance(dots[0].vec(), dots[dots.size - 1].vec()) }

// Some of these chairs are seen almost edge on, so that their legs touch and join by accident.
test "no chair is crushed, wherever it stands" {
  for seed in 0..300 {
    scene = chair_scene(seed)
    for s, dots in scene.picture(0) { expect span(dots) > 0.6 * span(scene.sketch.strokes[s].dots) }
  }
}
