// The paper, and what the pointer does on it.
import ./camera
import ./easing
import ./geometry { Vec, vec }
import ./handles { Handles }
import ./layers { Guides, Strokes, Trace }
import ./pen
import ./studio

// `pointer` is the id of the pointer that's drawing.
data Drawing { pointer: Int, trace: List<Vec> }

var drawing: Drawing? = none

task drop_stale_gesture {
  restart on studio.revision

  cancel()
}

task hold_still {
  restart on @drawing is none

  easing.set_paused(@drawing is not none)
}

pub fn cancel() { @drawing = none }

fn on_paper(event: PointerEvent) -> Vec { camera.viewport.to_paper(vec(event.x, event.y)) }

fn press(event: PointerEvent) {
  if event.button != 0 or @drawing is not none { return }
  @drawing = Drawing { pointer: event.id, trace: [on_paper(event)] }
}

fn move(event: PointerEvent) {
  if edit @drawing is some(drawing) and drawing.pointer == event.id {
    pen.extend(edit drawing.trace, on_paper(event), 2.0)
  }
}

fn lift(event: PointerEvent) {
  if @drawing is some(drawing) and drawing.pointer == event.id {
    studio.add_trace(drawing.trace)
    @drawing = none
  }
}

pub view Paper() {
  <div class="paper">
    <svg
      id="paper"
      role="img"
      aria-label="Your sketch"
      on.pointerdown={press(event)}
      on.pointermove={move(event)}
      on.pointerup={lift(event)}
      on.pointercancel={cancel()}
    >
      if studio.shows_guides { <Guides/> }
      place = camera.viewport.place
      <g transform="translate({place.x} {place.y}) scale({place.scale})">
        <Strokes/>
        if @drawing is some(drawing) { <Trace points={drawing.trace}/> }
      </g>
    </svg>
    if studio.shows_guides { <Handles/> }
  </div>
}
