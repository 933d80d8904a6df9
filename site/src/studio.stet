// The sketch that's being worked on, and the picture of it that shows.
import ./easing
import ./examples { Example }
import ./geometry { Vec }
import ./leaning
import ./legend { Hue }
import ./pen
import ./scene { Scene }
import ./sketch { Sketch }

var kept = Example.cafe.sketch()

// The sketch as it would be if the point that's being dragged were let go.
var draft: Sketch? = none

pub var shows_guides = true

pub live scene = Scene.of(@draft else @kept)
pub live shown = easing.toward(@scene.picture(easing.wobble))
pub live entries = legend.entries(@scene.perspective)
pub live is_moving = @draft is not none
pub live is_leaning = @scene.perspective.families.any(family => family.pin is not none)

pub fn hue_of(stroke: Size) -> Hue? { @entries.get(try @scene.perspective.family_of(stroke))?.hue }

pub fn toggle_guides() { @shows_guides = not @shows_guides }

task introduce { easing.glide() }

fn keep(take sketch: Sketch) {
  easing.stop()
  @draft = none
  @kept = sketch
}

pub fn open(take sketch: Sketch) {
  if sketch.strokes.is_empty() { easing.set_wobble(0) } else { easing.glide() }
  keep(sketch)
}

pub fn draw(trace: [Vec]) {
  var sketch = @scene.sketch, picture = copy @shown
  pen.commit(edit sketch, edit picture, trace)
  leaning.hold_new_strokes(edit sketch, @scene.perspective, @scene.sketch.strokes.size)
  keep(sketch)
  easing.start(picture)
}

pub fn move_point(family: Size, to: Vec) {
  // Near "As drawn", the furniture would hardly follow.
  if easing.wobble > 60 { easing.set_wobble(0) }
  easing.stop()
  var sketch = @scene.sketch
  leaning.move_point(edit sketch, @scene.perspective, family, to)
  @draft = sketch
}

pub fn finish_move() {
  if @draft is some(draft) { keep(draft) }
}

pub fn cancel_move() { @draft = none }

pub fn reset_points() {
  var sketch = @scene.sketch
  picture = @shown
  leaning.release(edit sketch)
  keep(sketch)
  easing.start(picture)
}
