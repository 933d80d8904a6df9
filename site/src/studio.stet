// The sketch that's being worked on, and the picture of it that shows.
import ./examples { Example }
import ./geometry { Vec }
import ./legend { Hue }
import ./pen
import ./scene { Scene, Wobble }
import ./sketch { Sketch }

var sketch = Example.cafe.sketch()
pub var wobble: Wobble = 0
pub var shows_guides = true

pub live scene = Scene.of(@sketch)
pub live shown = @scene.picture(@wobble)
pub live entries = legend.entries(@scene.perspective)

pub fn hue_of(stroke: Size) -> Hue? { @entries.get(try @scene.perspective.family_of(stroke))?.hue }

pub fn toggle_guides() { @shows_guides = not @shows_guides }

pub fn set_wobble(amount: Wobble) { @wobble = amount }

pub fn open(take other: Sketch) { @sketch = other }

pub fn draw(trace: [Vec]) {
  var picture = copy @shown
  pen.commit(edit @sketch, edit picture, trace)
}
