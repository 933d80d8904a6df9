// The strokes that are selected. They're no part of the sketch.
import ./geometry { Shift, Vec }
import ./moving
import ./reasons
import ./selecting { is_drag, stroke_at, strokes_inside }
import ./studio

// The strokes' numbers are those of one numbering of the sketch, and mean nothing in another. The
// `cursor` is the stroke that the keyboard has come to.
data Selection { strokes: List<Size> = [], cursor: Size? = none, numbering: Int = 0 }

var selection = Selection {}

live current = if @selection.numbering == studio.numbering { @selection } else { Selection {} }

pub live strokes = @current.strokes
pub live cursor = @current.cursor

// Why the latest choice couldn't be made, or what else a move took along. It's shown until the
// selection or the sketch changes.
data Notice { text: Text, revision: Int }

var told: Notice? = none

pub live notice = if @told?.revision == studio.revision { @told?.text } else { none }

pub fn tell(text: Str) { @told = Notice { text, revision: studio.revision } }

fn replace_with(take strokes: List<Size>, cursor: Size? = none) {
  @told = none
  @selection = Selection { strokes, cursor, numbering: studio.numbering }
}

pub fn clear() { replace_with([]) }

fn toggled(stroke: Size) -> List<Size> {
  if @strokes.has(stroke) { @strokes.filter(s => s != stroke) } else { @strokes + [stroke] }
}

// Moves the cursor on by 1 or back by -1, in the order that the strokes were drawn.
pub fn step(way: Int) {
  count = studio.shown.size
  if count == 0 { return }
  next = @cursor.map(it => it + way) else min(way, 0)
  replace_with(@strokes, cursor: Size(next.floor_mod(count)))
}

pub fn toggle_at_cursor() {
  if @cursor is some(stroke) { replace_with(toggled(stroke), cursor: stroke) }
}

// A pointer that stayed within `reach` of where it landed has clicked, and any other drew a box.
pub fn sweep(trace: [Vec], reach: F64) {
  (from, to) = (trace[0], trace[trace.size - 1])
  if is_drag(trace, reach) {
    replace_with(@strokes + strokes_inside(studio.shown, from, to).filter(s => not @strokes.has(s)))
  } else if stroke_at(studio.shown, from, reach) is some(stroke) {
    replace_with(toggled(stroke))
  } else {
    clear()
  }
}

// Whether a selected stroke is within reach, even if another lies over it.
pub fn is_at(point: Vec, reach: F64) -> Bool {
  stroke_at(@strokes.map(s => studio.shown[s]), point, reach) is not none
}

pub fn move(by: Shift, goes_on: Bool = false) {
  revision = studio.revision
  studio.move_strokes(@strokes, by, goes_on: goes_on)
  others = moving.with_joined(studio.scene.sketch, @strokes).size - @strokes.size
  if studio.revision != revision and others > 0 {
    joined = others.with_noun("joined stroke", "joined strokes")
    tell("{reasons.describe(studio.scene, @strokes)} {joined} came along.")
  }
}
