// A handle for each vanishing point.
import icons { Icon }
import ./arrows
import ./camera
import ./geometry { Vec, vec }
import ./legend { Entry }
import ./paper
import ./studio

// The family whose handle is under the pointer, or has just been given the focus.
pub var highlighted: Size? = none

// `grabbed` is where the pointer went down in the window, and `from` is where the point was then.
// `aside` is how far its handle had moved to be clear of the others.
data Drag { pointer: Int, family: Size, grabbed: Vec, from: Vec, aside: Vec }

var drag: Drag? = none

pub live is_dragging = @drag is not none

// The handle may have gone, and then it never hears the pointer lift.
task drop_stale_drag {
  restart on studio.revision, studio.shows_guides

  cancel()
}

fn grab(event: PointerEvent, family: Size, from: Vec, aside: Vec) {
  // A stylus takes over from a hand that has landed on the paper, and nothing else does.
  claim if event.pen and event.button == 0 and not old @is_dragging { paper.cancel called }
  claim event.pen or paper.cancel never called

  if event.button != 0 or @is_dragging { return }
  if event.pen { paper.cancel() }
  if paper.is_in_use { return }
  @drag = Drag {
    pointer: event.id,
    family,
    grabbed: vec(event.client_x, event.client_y),
    from,
    aside,
  }
}

fn pull(event: PointerEvent) {
  if @drag is some(drag) and drag.pointer == event.id {
    travel = vec(event.client_x, event.client_y) - drag.grabbed
    if travel.length() < 2.0 and not studio.is_dragging_point { return }
    studio.drag_point(drag.family, camera.viewport.drag(drag.from, travel))
  }
}

fn let_go(event: PointerEvent) {
  if @drag?.pointer != event.id { return }
  @drag = none
  studio.finish_point_drag()
}

// Puts back the point that's being dragged, if there is one.
pub fn cancel() {
  @drag = none
  studio.cancel_point_drag()
}

fn nudge(event: KeyEvent, family: Size, from: Vec) {
  way = arrows.way_of(event) else return
  event.prevent_default()
  arrows.withhold(event)
  if @is_dragging or paper.is_in_use { return }
  studio.drag_point(
    family,
    camera.viewport.drag(from, way * (if event.shift { 50.0 } else { 10.0 })),
  )
  studio.finish_point_drag()
}

pub view Handles() {
  points = studio.scene.perspective.families.map(family => family.point)
  places = camera.viewport.handles_for(points)

  for entry in studio.entries key entry.family {
    clear_place = places.get(entry.family) else continue
    <Handle entry={entry} clear_place={clear_place}/>
  }
}

view Handle(entry: Entry, clear_place: Vec) {
  family = studio.scene.perspective.families.get(entry.family) else return
  viewport = camera.viewport
  spot = viewport.handle_for(family.point)
  way = spot - viewport.size / 2.0

  // A handle stays under the pointer until it's let go, even as it passes another.
  place = if @drag is some(drag) and drag.family == entry.family {
    spot + drag.aside
  } else {
    clear_place
  }

  <button
    class="plain handle hue-{entry.hue.name}"
    class.label-above={place.y > viewport.size.y - 60.0}
    class.at-left={place.x < 36.0}
    class.at-right={place.x > viewport.size.x - 36.0}
    style.left="{place.x.round_to(1)}px"
    style.top="{place.y.round_to(1)}px"
    aria-label="{entry.name} vanishing point"
    aria-description="Drag it, or use the arrow keys."
    on.pointerdown={grab(event, entry.family, family.point, place - spot)}
    on.pointermove={pull(event)}
    on.pointerup={let_go(event)}
    on.pointercancel={cancel()}
    on.keydown={nudge(event, entry.family, family.point)}
    on.pointerenter={@highlighted = entry.family}
    on.pointerleave={@highlighted = none}
    on.focus={@highlighted = entry.family}
    on.blur={@highlighted = none}
  >
    <span class="knob">
      if not viewport.shows(family.point) {
        <span class="arrow" style.rotate="{way.y.atan2(way.x).to_degrees().round()}deg">
          <Icon name={icons.arrow_right}/>
        </span>
      }
    </span>
    <span class="name">{entry.name}</span>
  </button>
}
