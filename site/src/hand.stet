// A beginner's hand, which draws the examples and the tests' sketches. A seed repeats its wobble.
import math { pi }
import random
import ./geometry { Vec, direction, distance, vec }
import ./ovals { Oval }

const step = 4.0

// With a `shake` of 0 the hand is perfect, and with 1 it's a beginner's.
pub type Hand { rng: random.Rng, shake: F64 }

pub fn Hand.new(seed: Int, shake: F64 = 1.0) -> Hand { Hand { rng: random.new(seed), shake } }

// A number between -most and most, for a beginner.
pub fn Hand.slip(edit self, most: F64) -> F64 { (@rng.float() * 2.0 - 1.0) * most * @shake }

pub fn Hand.near(edit self, point: Vec, most: F64) -> Vec { point + vec(@slip(most), @slip(most)) }

pub fn Hand.line(edit self, from: Vec, to: Vec) -> List<Vec> {
  length = distance(from, to)
  sideways = direction(from, to).perpendicular()
  bow = @slip(min(0.055 * length, 7.0))
  wave = @slip(min(0.03 * length, 3.5))
  tremor = @slip(0.9)
  count = (length / step).to_int_clamped(2, 1000)

  List.filled_by(count + 1, i => {
    share = F64(i) / F64(count)
    swell = (share * pi).sin()
    stray = bow + wave * (share * 2.6 * pi).cos() + tremor * (share * length / 4.5).sin()
    from.mix(to, share) + sideways * (swell * stray)
  })
}

pub fn Hand.oval(edit self, aim: Oval) -> List<Vec> {
  oval = Oval { ..aim, openness: aim.openness * (1.0 + @slip(0.3)), tilt: aim.tilt + @slip(0.14) }
  start = -1.9 + @slip(0.4)
  sweep = 2.0 * pi + @shake * 0.25 + @slip(0.2)
  (lump, phase, drift) = (@slip(0.07), @slip(pi), @slip(0.1))
  count = (oval.radius * 6.0 / step).to_int_clamped(24, 1000)

  List.filled_by(count + 1, i => {
    share = F64(i) / F64(count)
    angle = start + sweep * share
    swell = 1.0 + lump * (3.0 * angle + phase).sin() + drift * (share - 0.5)
    oval.center.mix(oval.point_at(angle), swell)
  })
}

// A smooth curve through the points (a Catmull-Rom spline).
pub fn curve(through: [Vec]) -> List<Vec> {
  var points = List<Vec>()
  for i in 1..through.size {
    (from, to) = (through[i - 1], through[i])
    leaving = from + (to - through[max(i - 2, 0)]) / 6.0
    arriving = to - (through[min(i + 1, through.size - 1)] - from) / 6.0
    count = (distance(from, to) / step).to_int_clamped(2, 1000)
    for n in 0..count {
      t = F64(n) / F64(count)
      between = leaving.mix(arriving, t)
      points.push(from.mix(leaving, t).mix(between, t).mix(between.mix(arriving.mix(to, t), t), t))
    }
  }

  if through.last() is some(last) { points.push(last) }
  points
}
