// Sketches to start from.
import math { pi }
import ./easel { Easel }
import ./furniture {
  cat, chair, chair_with_rungs, cup, lamp, plant, round_table, square_table, stool, window,
}
import ./sketch { Sketch }

pub table Example | label: Str {
  cafe            | "The café"
  hall            | "A dining hall"
  chair           | "One chair"
}

pub const room_angle = pi / 4.0

pub fn Example.sketch(self) -> Sketch {
  var easel = Easel(14, if self == :hall { 0.0 } else { room_angle })
  match self {
    :cafe => draw_cafe(edit easel)
    :hall => draw_hall(edit easel)
    :chair => {
      easel.place(0.55, 1.9, facing: 3)
      chair_with_rungs(edit easel)
    }
  }

  easel.sketch
}

fn draw_cafe(edit easel: Easel) {
  for (right, away, facing) in [
    (-1.95, 3.0, 0), (0.95, 2.7, 3), (1.9, 3.05, 3), (-2.6, 5.9, 0), (-0.95, 5.6, 3),
  ] {
    easel.place(right, away, facing: facing)
    chair(edit easel)
  }

  easel.place(-0.95, 2.75)
  square_table(edit easel)
  easel.place(-1.75, 5.6)
  round_table(edit easel)
  easel.place(0.1, 2.95)
  round_table(edit easel)
  cup(edit easel)
  for (right, away) in [(0.6, 6.0), (1.2, 6.2), (1.8, 6.4)] {
    easel.place(right, away)
    stool(edit easel)
  }

  easel.place(-2.7, 6.0)
  window(edit easel, 2.0, 1.4, 2.95)
  easel.place(2.7, 6.0, facing: 1)
  window(edit easel, 2.0, 1.4, 2.95)
  for right in [-0.65, 0.65] {
    easel.place(right, 4.7)
    lamp(edit easel)
  }

  easel.place(2.85, 5.7)
  plant(edit easel)
  easel.place(1.3, 2.33)
  cat(edit easel)
}

fn draw_hall(edit easel: Easel) {
  easel.place(0.0, 3.0)
  square_table(edit easel, length: 1.0)
  for (right, away) in [(1.35, 2.5), (1.15, 3.7)] {
    easel.place(-right, away, facing: 1)
    chair(edit easel)
    easel.place(right, away, facing: 3)
    chair(edit easel)
  }

  for right in [-2.3, 2.3] {
    easel.place(right, 4.2, facing: 1)
    window(edit easel, 1.4, 1.4, 2.8)
  }

  for right in [-0.8, 0.8] {
    easel.place(right, 4.4)
    lamp(edit easel)
  }
}
