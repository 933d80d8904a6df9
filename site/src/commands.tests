import test_tabs { BrowserTab, css }
import ./page_helpers { open_blank_sheet }

fn view_of(tab: BrowserTab) -> Text {
  tab.attribute(css("#paper > g[transform]"), "transform") else panic("no paper")
}

test "the plus key zooms in, where it's typed with Shift" with test_tabs {
  tab = open_blank_sheet()
  tab.press("shift++")
  expect view_of(tab).ends_with("scale(1.4)")
}
