// What's drawn on the paper.
import ./camera
import ./geometry { Dot, Vec, vec }
import ./guides { eye_level, rays, sight }
import ./handles
import ./paths { path_round, path_through, segment }
import ./selection
import ./studio

pub view Guides() {
  perspective = studio.scene.perspective

  <g class="guides">
    for entry in studio.entries key entry.family {
      family = perspective.families.get(entry.family) else continue
      <path
        class="rays hue-{entry.hue.name}"
        class.upright={family.bearing == :upright}
        class.highlighted={handles.highlighted == entry.family}
        d={rays(family, studio.shown, camera.viewport)}
      />
    }
    if eye_level(perspective, camera.viewport) is some((left, right)) {
      label = left.mix(right, 0.43)
      <path class="horizon" d={segment(left, right)}/>
      <text x={label.x} y={label.y - 7.0}>"eye level"</text>
    }
  </g>
}

// Lines from the pencil to each vanishing point, to aim a new stroke along.
pub view Sights(from: Vec) {
  viewport = camera.viewport

  for entry in studio.entries key entry.family {
    family = studio.scene.perspective.families.get(entry.family) else continue
    <path
      class="sight hue-{entry.hue.name}"
      d={sight(viewport.to_screen(from), viewport.to_screen(family.point))}
    />
  }
}

pub view Tops() {
  <g>
    for i, top in studio.tops key i { <path class="top" d={path_round(top, studio.shown)}/> }
  </g>
}

// A glow behind each selected stroke, and a wider one behind the one that the keyboard is on.
pub view Halos() {
  <g>
    if selection.cursor is some(s) and studio.shown.get(s) is some(dots) {
      <path class="cursor" d={path_through(dots)}/>
    }
    for s in selection.strokes {
      dots = studio.shown.get(s) else continue
      <path class="halo" d={path_through(dots)}/>
    }
  </g>
}

// A square on each stroke that's kept as drawn, and a spot on each line that was given to a point.
pub view Badges() {
  <g>
    for s, stroke in studio.scene.sketch.strokes key s {
      choice = stroke.choice else continue
      dots = studio.shown.get(s) else continue
      <path
        class="hue-{studio.hue_of(s)?.name else "ink"}"
        class.badge-kept={choice is :keep}
        class.badge-given={choice is :give(_)}
        d={path_through([dots[dots.size / 2]])}
      />
    }
  </g>
}

pub view SelectionBox(trace: [Vec]) {
  [from, .., to] = trace else return
  corners = [from, vec(to.x, from.y), to, vec(from.x, to.y)]

  <path class="box" d="{path_through(corners.map(Dot.at))}z"/>
}

// Those that are `rubbed` are about to be erased.
pub view Strokes(rubbed: [Size]) {
  <g class="strokes" class.tinted={studio.shows_guides}>
    for s, dots in studio.shown key s {
      <path
        class="stroke hue-{studio.hue_of(s)?.name else "ink"}"
        class.seat={studio.scene.shapes.get(s) is some(:oval(_))}
        class.selected={selection.strokes.has(s)}
        class.rubbed={rubbed.has(s)}
        d={path_through(dots)}
      />
    }
  </g>
}

// The stroke that's still being drawn.
pub view Trace(points: [Vec]) { <path class="trace" d={path_through(points.map(Dot.at))}/> }
