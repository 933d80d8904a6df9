// Sketches furniture from its measurements, as a beginner would. The page is only given the
// strokes, and has to work out the perspective again like anyone else's.
import math { pi }
import ./geometry { Vec, heading, vec }
import ./hand { Hand, curve }
import ./ovals { Oval }
import ./pen
import ./sketch { Picture, Sketch }

// The eye is this many meters up and looks straight ahead, so the horizon is at y = 0.
const eye_height = 2.0
pub const focal_length = 620.0

// A point of a piece of furniture, in meters: across it, along it and up from the floor.
pub type Corner = (F64, F64, F64)

// `angle` is how the room is turned, and `spot` and `facing` are where the current piece stands.
pub type Easel {
  hand: Hand,
  angle: F64,
  spot: Vec = vec(0.0, 3.0),
  facing: Int = 0,
  phases: Vec = vec(0.0, 0.0),
  pub readonly sketch: Sketch = Sketch(),
  ink: Picture = [],
}

pub fn Easel.new(seed: Int, angle: F64) -> Easel { Easel { hand: Hand(seed), angle } }

// Begins a piece this many meters to the right and away, after some quarter turns.
pub fn Easel.place(edit self, right: F64, away: F64, facing: Int = 0) {
  (@spot, @facing) = (vec(right, away), facing)
  @phases = vec(@hand.slip(pi), @hand.slip(pi))
}

pub fn Easel.line(edit self, from: Vec, to: Vec) {
  (start, end) = (@hand.near(from, 1.8), @hand.near(to, 1.8))
  trace = @hand.line(start, end)
  @add(trace)
}

pub fn Easel.edge(edit self, from: Corner, to: Corner) { @line(@lopsided(from), @lopsided(to)) }

// An edge from each corner to the next, and back to the first.
pub fn Easel.panel(edit self, corners: [Corner]) {
  for i, corner in corners { @edge(corner, corners[(i + 1) % corners.size]) }
}

// How a level circle round the middle of the piece looks.
pub fn Easel.circle(self, height: F64, radius: F64) -> Oval {
  Oval {
    center: @project((0.0, 0.0, height)),
    radius: radius * @scale(),
    openness: (eye_height - height).abs() / @spot.y,
    tilt: 0.0,
  }
}

// Returns the rough oval that was drawn.
pub fn Easel.oval(edit self, oval: Oval) -> ignorable List<Vec> {
  trace = @hand.oval(oval)
  @add(trace)
  trace
}

// A curve that faces the viewer, in centimeters right and up from the piece's middle at `height`.
pub fn Easel.doodle(edit self, height: F64, through: [(Int, Int)]) {
  (origin, scale) = (@project((0.0, 0.0, height)), @scale() / 100.0)
  @add(curve(through.map(((x, y)) => origin + vec(F64(x), F64(-y)) * scale)))
}

// The distant pieces are small, and would be drawn zoomed in, where the pen has a shorter reach.
fn Easel.add(edit self, trace: [Vec]) {
  pen.commit(edit @sketch, edit @ink, trace, within: (@scale() / 17.0).clamp(8.0, 16.0))
}

// How many pixels a meter of the current piece takes.
fn Easel.scale(self) -> F64 { focal_length / @spot.y }

fn Easel.project(self, corner: Corner) -> Vec {
  floor = @spot + vec(corner.0, corner.1).rotate(heading(@angle + F64(@facing) * pi / 2.0))
  vec(floor.x, eye_height - corner.2) * (focal_length / floor.y)
}

// The whole piece is warped, and not each stroke apart, so that its corners still meet.
pub fn Easel.lopsided(self, corner: Corner) -> Vec {
  point = @project(corner)
  meters = point / @scale()
  sway = (meters.y * 5.5 + meters.x * 4.0 + @phases.x).sin()
  sag = (meters.x * 6.5 + @phases.y).sin()
  point + vec(sway * 0.024, sag * 0.015) * @scale()
}
