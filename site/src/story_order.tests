import test_tabs { css, open_tab }
import ./steps { move_up, open_marked_thaw, show }

with test_tabs

test "a scene that's moved to the start of the story gets the coat back intact, as a spare" {
  tab = open_marked_thaw()
  show(tab, "Continuity")
  tab.click("Place flashbacks")
  move_up(tab, "dialog", "INT. HUT - NIGHT", 3)
  tab.click("Done")
  show(tab, "Sheets")
  expect tab.texts(css("#sheet-3 .need p")) == ["Coat intact Spare 1"]
  expect tab.texts(css("#sheet-3 .place")) == ["4 of 4"]
}

test "the page points out a flashback that hasn't been placed" {
  tab = open_tab("/")
  show(tab, "Continuity")
  expect tab.count(css(".notice")) == 0
  tab.click("Place flashbacks")
  tab.click("As written")
  tab.click("Done")
  expect tab.has_text(css(".notice"), "Scene 5 is a flashback.")
}
