// The strokes that are selected. They're no part of the sketch.
import ./geometry { Vec, distance }
import ./selecting { stroke_at, strokes_inside }
import ./studio

// The strokes' numbers are those of one revision of the ink, and mean nothing in another. The
// `cursor` is the stroke that the keyboard has come to.
data Selection { strokes: List<Size> = [], cursor: Size? = none, ink_revision: Int = 0 }

var selection = Selection {}

live current = if @selection.ink_revision == studio.ink_revision {
  @selection
} else {
  Selection {}
}

pub live strokes = @current.strokes
pub live cursor = @current.cursor

// Why the latest choice couldn't be made. It's shown until the selection or the sketch changes.
data Refusal { text: Text, revision: Int }

var refused: Refusal? = none

pub live refusal = if @refused?.revision == studio.revision { @refused?.text } else { none }

pub fn refuse(text: Str) { @refused = Refusal { text, revision: studio.revision } }

fn replace_with(take strokes: List<Size>, cursor: Size? = none) {
  @refused = none
  @selection = Selection { strokes, cursor, ink_revision: studio.ink_revision }
}

pub fn clear() { replace_with([]) }

fn toggled(stroke: Size) -> List<Size> {
  if @strokes.has(stroke) { @strokes.filter(s => s != stroke) } else { @strokes + [stroke] }
}

// Moves the cursor on by 1 or back by -1, in the order that the strokes were drawn.
pub fn step(way: Int) {
  count = studio.shown.size
  if count == 0 { return }
  next = @cursor.map(it => it + way) else min(way, 0)
  replace_with(@strokes, cursor: Size(next.floor_mod(count)))
}

pub fn toggle_at_cursor() {
  if @cursor is some(stroke) { replace_with(toggled(stroke), cursor: stroke) }
}

// A pointer that stayed within `reach` of where it landed has clicked, and any other drew a box.
pub fn sweep(trace: [Vec], reach: F64) {
  (from, to) = (trace[0], trace[trace.size - 1])
  if trace.any(point => distance(point, from) > reach) {
    replace_with(@strokes + strokes_inside(studio.shown, from, to).filter(s => not @strokes.has(s)))
  } else if stroke_at(studio.shown, from, reach) is some(stroke) {
    replace_with(toggled(stroke))
  } else {
    clear()
  }
}
