import test_tabs { open_blank_tab, open_tab, wait }
import ./geometry { vec }
import ./page_helpers { begin_stroke, bow, bowed, draw, open_blank_sheet, settle, shown_stroke }

with test_tabs

test "the café opens as it was drawn, and then straightens" {
  tab = open_tab("/")
  expect tab.value("Wobble") == "100" and bow(shown_stroke(tab, 4)) > 1.0
  wait(3s)
  expect tab.value("Wobble") == "0" and bow(shown_stroke(tab, 4)) < 0.2
}

test "taking hold of the slider ends the opening glide" {
  tab = open_tab("/")
  tab.type("Wobble", "70")
  wait(3s)
  expect tab.value("Wobble") == "70"
}

test "there's no glide for someone who asks for less motion" {
  tab = open_blank_tab()
  tab.set_reduced_motion(true)
  tab.visit("/")
  expect tab.value("Wobble") == "0"
}

test "a stroke eases into line, and holds still while the next one is drawn" {
  tab = open_blank_sheet()
  for x in [300.0, 400.0] { draw(tab, bowed(vec(x, 200.0), vec(x, 320.0))) }
  begin_stroke(tab, bowed(vec(500.0, 200.0), vec(500.0, 320.0)))
  tab.pointer_up()
  wait(150ms)
  begin_stroke(tab, [vec(700.0, 300.0), vec(800.0, 300.0)])
  midway = bow(shown_stroke(tab, 0))
  expect 0.3 < midway < 3.9
  settle()
  expect bow(shown_stroke(tab, 0)) == midway

  tab.pointer_up()
  settle()
  expect bow(shown_stroke(tab, 0)) < 0.1
}
