// The strokes that are selected. They're no part of the sketch.
import ./geometry { Vec, distance }
import ./selecting { stroke_at, strokes_inside }
import ./studio

// The strokes' numbers are those of one revision of the ink, and mean nothing in another.
data Selection { strokes: List<Size> = [], ink_revision: Int = 0 }

var selection = Selection {}

pub live strokes = if @selection.ink_revision == studio.ink_revision {
  @selection.strokes
} else {
  List<Size>()
}

// Why the latest choice couldn't be made. It's shown until the selection or the sketch changes.
data Refusal { text: Text, revision: Int }

var refused: Refusal? = none

pub live refusal = if @refused?.revision == studio.revision { @refused?.text } else { none }

pub fn refuse(text: Str) { @refused = Refusal { text, revision: studio.revision } }

fn replace_with(take strokes: List<Size>) {
  @refused = none
  @selection = Selection { strokes, ink_revision: studio.ink_revision }
}

pub fn clear() { replace_with([]) }

fn toggle(stroke: Size) {
  replace_with(
    if @strokes.has(stroke) { @strokes.filter(s => s != stroke) } else { @strokes + [stroke] }
  )
}

// A pointer that stayed within `reach` of where it landed has clicked, and any other drew a box.
pub fn sweep(trace: [Vec], reach: F64) {
  (from, to) = (trace[0], trace[trace.size - 1])
  if trace.any(point => distance(point, from) > reach) {
    replace_with(@strokes + strokes_inside(studio.shown, from, to).filter(s => not @strokes.has(s)))
  } else if stroke_at(studio.shown, from, reach) is some(stroke) {
    toggle(stroke)
  } else {
    clear()
  }
}
