import test_tabs { BrowserTab }
import ./geometry { Vec, distance_to_segment, vec }
import ./helpers { legs }
import ./page_helpers { drag_by, draw, legend, open_with, reload, shown_stroke }

// It goes to and fro from `start`, and ends each pass lower by `pitch`.
fn zigzag(start: Vec, passes: Int, length: F64, pitch: F64) -> List<Vec> {
  List.filled_by(passes + 1, i => start + vec(length * F64(i % 2), pitch * F64(i)))
}

fn shows_zigzag(tab: BrowserTab, stroke: Int, tips: [Vec]) -> Bool {
  shown = shown_stroke(tab, stroke)
  tips.all(tip => shown.has(tip)) and shown.all(point => {
    List
      .filled_by(tips.size - 1, i => distance_to_segment(point, tips[i], tips[i + 1]))
      .any(off => off < 0.1)
  })
}

test "three patches of shading make no point, and keep their ink" with test_tabs {
  tab = open_with([])
  patches = [200.0, 300.0, 400.0].map(y => zigzag(vec(300.0, y), 5, 300.0, 6.0))
  for patch in patches { draw(tab, patch) }
  expect legend(tab) == ["3 left as drawn"]
  for s, patch in patches { expect shows_zigzag(tab, s, patch) }
}

test "a shadow beside the legs is one stroke, and outlasts a drag and a reload" with test_tabs {
  set_time_limit(2m)
  (tab, shadow) = (open_with(legs), zigzag(vec(650.0, 520.0), 9, 200.0, 4.0))
  draw(tab, shadow)
  expect legend(tab) == ["Upright 3 strokes", "1 left as drawn"]
  drag_by(tab, "Upright", 200.0, 0.0)
  expect tab.is_enabled("Reset points") and shows_zigzag(tab, 3, shadow)
  reload(tab)
  expect legend(tab) == ["Upright 3 strokes", "1 left as drawn"] and shows_zigzag(tab, 3, shadow)
}

test "a retraced leg is a leg, and a W is four strokes" with test_tabs {
  set_time_limit(2m)
  tab = open_with(legs)
  draw(tab, zigzag(vec(300.0, 600.0), 5, 200.0, 1.0).map(it => vec(it.y, it.x)))
  expect legend(tab) == ["Upright 4 strokes"]
  page_helpers.choose(tab, "Blank sheet")
  draw(tab, zigzag(vec(500.0, 300.0), 4, -200.0, 50.0).map(it => vec(it.y, it.x)))
  expect page_helpers.shown_strokes(tab).size == 4
}
