// The paper, and what the pointer does on it.
import ./camera
import ./easing
import ./eraser
import ./geometry { Vec, vec }
import ./handles { Handles }
import ./layers { Guides, Strokes, Trace }
import ./pen
import ./studio

pub type Tool = pencil | eraser

// `pointer` is the id of the pointer that's down, and `rubbed` has the strokes that will be erased.
data Gesture { pointer: Int, tool: Tool, trace: List<Vec>, rubbed: List<Size> = [] }

pub var tool = Tool.pencil
var gesture: Gesture? = none

task drop_stale_gesture {
  restart on studio.revision

  cancel()
}

task hold_still {
  restart on @gesture is none

  easing.set_paused(@gesture is not none)
}

pub fn pick_up(tool: Tool) { @tool = tool }

pub fn cancel() { @gesture = none }

fn on_paper(event: PointerEvent) -> Vec { camera.viewport.to_paper(vec(event.x, event.y)) }

// How long a length on the screen is on the paper.
fn unzoomed(pixels: F64) -> F64 { pixels / camera.viewport.place.scale }

fn press(event: PointerEvent) {
  if event.button != 0 or @gesture is not none { return }
  @gesture = Gesture { pointer: event.id, tool: @tool, trace: [on_paper(event)] }
  move(event)
}

fn move(event: PointerEvent) {
  if @gesture?.pointer != event.id { return }
  (point, shown) = (on_paper(event), studio.shown)
  (jitter, within) = (unzoomed(2.0), unzoomed(eraser.radius))
  if edit @gesture is some(gesture) {
    if gesture.tool == :eraser {
      for stroke in eraser.strokes_under(shown, gesture.trace.last() else point, point, within) {
        if not gesture.rubbed.has(stroke) { gesture.rubbed.push(stroke) }
      }
    }

    pen.extend(edit gesture.trace, point, jitter)
  }
}

fn lift(event: PointerEvent) {
  if @gesture is some(gesture) and gesture.pointer == event.id {
    match gesture.tool {
      :pencil => studio.add_trace(gesture.trace, unzoomed(pen.reach))
      :eraser => studio.erase(gesture.rubbed)
    }

    @gesture = none
  }
}

pub view Paper() {
  <div class="paper">
    <svg
      id="paper"
      class.erasing={@tool == :eraser}
      role="img"
      aria-label="Your sketch"
      on.pointerdown={press(event)}
      on.pointermove={move(event)}
      on.pointerup={lift(event)}
      on.pointercancel={cancel()}
    >
      if studio.shows_guides { <Guides/> }
      place = camera.viewport.place
      <g transform="translate({place.x} {place.y}) scale({place.scale})">
        <Strokes rubbed={@gesture?.rubbed else []}/>
        if @gesture is some(gesture) and gesture.tool == :pencil { <Trace points={gesture.trace}/> }
      </g>
    </svg>
    if studio.shows_guides { <Handles/> }
  </div>
}
