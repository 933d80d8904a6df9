// The paper, and what the pointer does on it.
import extra/gestures
import extra/zoomable/buttons
import ./camera
import ./easing
import ./eraser
import ./geometry { Shift, Vec, vec }
import ./handles { Handles }
import ./layers { Badges, Guides, Halos, SelectionBox, Sights, Strokes, Tops, Trace }
import ./pen
import ./pointing { Pointing }
import ./selecting
import ./selection
import ./studio
import ./viewport { least_zoom, most_zoom }

pub type Tool = pencil | eraser | select

// `rubbed` has the strokes that will be erased. A drag that begins on the selection moves that.
data Gesture { tool: Tool, trace: List<Vec>, rubbed: List<Size> = [], is_on_selection: Bool }

pub var tool = Tool.pencil
var gesture: Gesture? = none
var pointers = Pointing()

pub live is_in_use = @gesture is not none

// Where a mouse or a stylus is hovering on the paper.
var hover: Vec? = none
live pencil_at = if @gesture is some(gesture) { gesture.trace.first() } else { @hover }

task drop_stale_gesture {
  restart on studio.revision

  cancel()
}

task hold_still {
  restart on @is_in_use

  easing.set_paused(@is_in_use)
}

pub fn pick_up(tool: Tool) {
  @tool = tool
  if tool == :select { return }
  selection.clear()
  if @gesture?.tool is some(:select) { cancel() }
}

pub fn cancel() {
  @pointers.drop_tool()
  @gesture = none
  studio.put_back()
}

fn on_paper(event: PointerEvent) -> Vec { camera.viewport.to_paper(vec(event.x, event.y)) }

// How long a length on the screen is on the paper.
fn unzoomed(pixels: F64) -> F64 { pixels / camera.viewport.place.scale }

fn reach_of(event: PointerEvent) -> F64 { unzoomed(selecting.reach(event.touch)) }

// How far this pointer has dragged the selection. It's none for a box, or what may yet be a click.
fn travel_of(event: PointerEvent) -> Shift? {
  Gesture { trace, is_on_selection, .. } = try @gesture
  if not is_on_selection or not selecting.is_drag(trace, reach_of(event)) { return none }
  Shift.of(on_paper(event) - trace[0])
}

fn press(event: PointerEvent) {
  // A stylus takes over from a hand that has landed on a handle, and nothing else does.
  claim if event.pen { handles.cancel called } else { handles.cancel never called }

  if event.pen { handles.cancel() }
  if handles.is_dragging { return }
  if @pointers.press(event) {
    studio.put_back()
    is_on_selection = selection.is_at(on_paper(event), reach_of(event))
    @gesture = Gesture { tool: @tool, trace: [on_paper(event)], is_on_selection }
    use_tool(event)
  } else if @pointers.holder is none {
    cancel()
  }
}

fn move(event: PointerEvent) {
  @hover = if event.touch { none } else { on_paper(event) }
  if @pointers.move(event) is some(motion) { camera.follow(motion) }
  use_tool(event)
}

fn use_tool(event: PointerEvent) {
  if not @pointers.has_tool(event) { return }
  (point, shown) = (on_paper(event), studio.shown)
  (jitter, within) = (unzoomed(2.0), unzoomed(eraser.radius))
  if edit @gesture is some(gesture) {
    if gesture.tool == :eraser {
      for stroke in eraser.strokes_under(shown, gesture.trace.last() else point, point, within) {
        if not gesture.rubbed.has(stroke) { gesture.rubbed.push(stroke) }
      }
    }

    pen.extend(edit gesture.trace, point, jitter)
  }

  if travel_of(event) is some(by) { studio.carry(selection.strokes, by) }
}

fn lift(event: PointerEvent) {
  if @pointers.release(event) and @gesture is some(gesture) {
    match gesture.tool {
      :pencil => studio.add_trace(gesture.trace, min(unzoomed(pen.reach), pen.longest_reach))
      :eraser => studio.erase(gesture.rubbed)
      :select if travel_of(event) is some(by) => {
        studio.put_back()
        selection.move(by)
      }
      :select => selection.sweep(gesture.trace, reach_of(event))
    }

    @gesture = none
  }
}

fn interrupt(event: PointerEvent) {
  if @pointers.release(event) { cancel() }
}

fn scroll(event: PointerEvent) {
  event.prevent_default()
  camera.follow(gestures.wheel(event))
}

// The keys that zoom are among the page's commands, and so are the arrows if there's a selection.
fn pan(event: KeyEvent) {
  if not selection.strokes.is_empty() { return }
  size = camera.viewport.size
  if event.key.starts_with("Arrow") and gestures.key(event, size.x, size.y) is some(motion) {
    event.prevent_default()
    camera.follow(motion)
  }
}

pub view Paper() {
  movable = if selection.strokes.is_empty() { "paper" } else { "selection" }

  <div class="paper" style.--nib="{(2.5 * camera.viewport.place.scale.sqrt()).round_to(2)}px">
    <svg
      id="paper"
      class.erasing={@tool == :eraser}
      class.selecting={@tool == :select}
      role="img"
      aria-label="Your sketch"
      aria-description="The arrow keys move the {movable}."
      tabindex="0"
      on.keydown={pan(event)}
      on.pointerdown={press(event)}
      on.pointermove={move(event)}
      on.pointerup={lift(event)}
      // The click that follows a tap would land on any choice that has just appeared there. Without
      // it, a handle or the slider would keep the focus, and the arrow keys.
      on.touchend={
        if @tool != :select { return }
        event.prevent_default()
        Window.focus("paper")
      }
      on.pointercancel={interrupt(event)}
      on.pointerleave={@hover = none}
      on.wheel={scroll(event)}
    >
      if studio.shows_guides { <Guides/> }
      if studio.shows_guides and @tool == :pencil and @pencil_at is some(point) {
        <Sights from={point}/>
      }
      place = camera.viewport.place
      <g transform="translate({place.x} {place.y}) scale({place.scale})">
        <Tops/>
        <Halos/>
        <Strokes rubbed={@gesture?.rubbed else []}/>
        if @tool == :select { <Badges/> }
        if @gesture is some(gesture) and gesture.tool == :pencil { <Trace points={gesture.trace}/> }
        if @gesture is some(gesture) and gesture.tool == :select and not gesture.is_on_selection {
          <SelectionBox trace={gesture.trace}/>
        }
      </g>
    </svg>
    <ZoomButtons/>
    if studio.shows_guides { <Handles/> }
  </div>
}

view ZoomButtons() {
  scale = camera.viewport.place.scale

  <buttons.Buttons
    can_zoom_in={scale < most_zoom}
    can_zoom_out={scale > least_zoom}
    on.zoom={if value == 0.0 { camera.show_all() } else { camera.zoom(value) }}
  />
}
