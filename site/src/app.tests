import test_tabs { css, open_blank_tab, open_tab }
import ./steps { show, word }

with test_tabs

test "on a phone, words are picked by a tap, and every screen fits" {
  tab = open_blank_tab()
  tab.add_touch_screen()
  tab.resize(360, 740)
  tab.visit("/")
  tab.tap(word(1, "stamp"))
  box = tab.bounding_box(css("#pen-box"))
  expect box.x >= 0.0 and box.x + box.width <= 360.0
  tab.tap(css("#pen-box button", text: "Prop"))
  expect tab.texts(css("#scene-0 .speech mark")) == ["stamp"]
  for screen in Screen.all {
    show(tab, screen.label)
    expect not tab.overflows_horizontally(css("html"))
  }
}

test "clicking and typing at random breaks nothing" {
  set_time_limit(5m)
  tab = open_tab("/")
  show(tab, each("Script", "Continuity", "Filming"))
  tab.run_random_steps(60)
}
