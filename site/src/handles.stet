// A handle for each vanishing point.
import icons { Icon }
import ./camera
import ./legend { Entry }
import ./studio

// The family whose handle has the pointer or the focus.
pub var highlighted: Size? = none

pub view Handles() {
  for entry in studio.entries key entry.family { <Handle entry={entry}/> }
}

view Handle(entry: Entry) {
  family = studio.scene.perspective.families.get(entry.family) else return
  viewport = camera.viewport
  place = viewport.handle_for(family.point)
  way = place - viewport.size / 2.0

  <button
    class="plain handle hue-{entry.hue.name}"
    class.label-above={way.y > viewport.size.y / 2.0 - 60.0}
    style.left="{place.x.round_to(1)}px"
    style.top="{place.y.round_to(1)}px"
    aria-label="{entry.name} vanishing point"
    on.pointerenter={@highlighted = entry.family}
    on.pointerleave={@highlighted = none}
  >
    <span class="knob">
      if not viewport.shows(family.point) {
        <span class="arrow" style.rotate="{way.y.atan2(way.x).to_degrees().round()}deg">
          <Icon name={icons.arrow_right}/>
        </span>
      }
    </span>
    <span class="name">{entry.name}</span>
  </button>
}
