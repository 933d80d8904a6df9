import test_tabs { BrowserTab, css }
import ./geometry { vec }
import ./page_helpers { draw, open_blank_sheet }

fn view_of(tab: BrowserTab) -> Text {
  tab.attribute(css("#paper > g[transform]"), "transform") else panic("no paper")
}

test "the plus key zooms in, where it's typed with Shift" with test_tabs {
  tab = open_blank_sheet()
  tab.press("shift++")
  expect view_of(tab).ends_with("scale(1.4)")
}

test "the keys work as a US keyboard or a number pad types them" with test_tabs {
  tab = open_blank_sheet()
  for (key, scale) in [("shift++", "1.4"), ("-", "1"), ("+", "1.4"), ("0", "1")] {
    tab.press(key)
    expect view_of(tab).ends_with("scale({scale})")
  }

  for (key, button, is_on) in [
    ("e", "Eraser", true), ("p", "Pencil", true), ("g", "Guides", false),
  ] {
    tab.press(key)
    expect tab.attribute(button, "aria-pressed") == "{is_on}"
  }

  draw(tab, [vec(100.0, 100.0), vec(200.0, 100.0)])
  for (key, strokes) in [("ctrl+z", 0), ("ctrl+shift+z", 1)] {
    tab.press(key)
    expect tab.count(css(".stroke")) == strokes
  }

  tab.press("ctrl+s")
  expect tab.downloads().size == 1
  tab.press("shift+?")
  expect tab.is_visible("Back to the sketch")
}
