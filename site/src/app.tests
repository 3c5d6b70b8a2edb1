import test_tabs { css, open_blank_tab, open_tab }
import ./steps { highlight, mark_change, show, word }

with test_tabs

test "README.md's example works as it's shown" {
  tab = open_tab("/")
  tab.click("Paste your screenplay")
  tab.paste(
    "Screenplay text",
    """
      INT. HUT - DAY

      Ana buttons her coat.

      EXT. WOODS - DAY

      A branch rips the coat.

      INT. CAFE - NIGHT

      Ana hangs up the coat.
      """,
  )
  tab.click("Split into scenes")
  highlight(tab, 1, "Ana", "Cast")
  highlight(tab, 1, "coat", "Costume")
  mark_change(tab, 2, "rips")
  show(tab, "Filming")
  tab.drag(css(".strip-number", text: "2"), css(".strip-number", text: "1"))
  expect tab.is_visible("1 spare needed")
  show(tab, "Sheets")
  expect tab.texts(css("#sheet-0 .cast .need")) == ["ANA"]
  expect tab.texts(css("#sheet-0 .costume .need > *"))
    == ["Coat intact Spare 1", "Original is already torn, from scene 2."]
  expect tab.texts(css("#sheet-1 .costume .need p")) == ["Coat intact → torn Original"]
  expect tab.texts(css("#sheet-2 .costume .need p")) == ["Coat torn Original"]
  expect tab.is_visible("SPARES TO ORDER: 1")
}

test "on a phone, words are picked by a tap, and every screen fits" {
  tab = open_blank_tab()
  tab.add_touch_screen()
  tab.resize(360, 740)
  tab.visit("/")
  tab.tap(word(1, "stamp"))
  box = tab.bounding_box(css("#pen-box"))
  expect box.x >= 0.0 and box.x + box.width <= 360.0
  tab.tap(css("#pen-box button", text: "Prop"))
  expect tab.texts(css("#scene-0 .speech mark")) == ["stamp"]
  for screen in Screen.all {
    show(tab, screen.label)
    expect not tab.overflows_horizontally(css("html"))
  }
}

test "clicking and typing at random breaks nothing" {
  set_time_limit(5m)
  tab = open_tab("/")
  show(tab, each("Script", "Continuity", "Filming"))
  tab.run_random_steps(60)
}
