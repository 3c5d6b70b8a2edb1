import test_tabs { css, open_tab }
import ./steps { move_up, open_marked_thaw, open_thaw, show }

with test_tabs

test "filming the tear first calls for a spare, and going back to the story's order doesn't" {
  tab = open_marked_thaw()
  show(tab, "Filming")
  move_up(tab, "main", "EXT. WOODS - NIGHT", 2)
  expect tab.texts(css(".strip")) == [
    "3 EXT. WOODS - NIGHT Coat soaked → torn, soaked",
    "1 INT. HUT - DAY Coat intact Spare 1",
    "2 EXT. LAKE - DAY Coat intact → soaked Spare 1",
    "4 INT. HUT - NIGHT Coat torn, soaked",
  ]
  expect tab.is_visible("1 spare needed")
  tab.click("As the story goes")
  expect tab.is_visible("No spares needed") and tab.count(css(".spare-tag")) == 0
  expect tab.is_visible("Nothing is ruined before you've finished with it.")
}

// The sample is filmed in the order 2, 7, 3, 6, 4, 1, 8, 5. The raincoat is torn in 2, the lantern
// is broken in 4, and the letter is destroyed in 6. Scene 5 is a flashback to before all that.
test "the sample's spares are counted, drawn and explained" {
  tab = open_tab("/")
  show(tab, "Filming")
  expect tab.is_visible("4 spares needed")
    and tab.texts(css("[role=tab] .spare-tag")) == ["4 spares"]
  expect tab.texts(css(".spare-card header")) == [
    "Letter 1 spare 2 in all",
    "Storm lantern 2 spares 3 in all",
    "Yellow raincoat 1 spare 2 in all",
  ]
  lantern = ".spare-card:nth-of-type(2)"
  expect tab.texts(css("{lantern} .rail")) == ["Original 2 7 8", "Spare 1 3 4", "Spare 2 1 5"]
  expect tab.texts(css("{lantern} b.damaged")) == ["7", "8"]
  expect tab.texts(css("{lantern} .stop:has(i.damaged)")) == ["4"]
  expect tab.texts(css("{lantern} .reasons li")) == [
    "Scene 3 needs it intact, after it's filmed broken in 7.",
    "Scene 4 needs it intact, after it's filmed broken in 7.",
    "Scene 1 needs it intact, after it's filmed broken in 4.",
    "Scene 5 needs it intact, after it's filmed broken in 4.",
  ]
}

test "a strip is dragged to a new place, unless Escape calls the drag off" {
  tab = open_thaw()
  show(tab, "Filming")
  expect tab.is_visible("No permanent change is marked in the script yet.")
  (first, last) = (css(".strip-number", text: "1"), css(".strip-number", text: "4"))
  tab.hover(last)
  tab.pointer_down()
  tab.hover(first)
  tab.press("escape")
  tab.pointer_up()
  expect tab.texts(css(".strip-number")) == ["1", "2", "3", "4"]
  tab.drag(last, first)
  expect tab.texts(css(".strip-number")) == ["4", "1", "2", "3"]
}

test "grouping by location brings the hut's scenes together, at the cost of a spare" {
  tab = open_marked_thaw()
  show(tab, "Filming")
  tab.click("By location")
  expect tab.texts(css(".strip-number")) == ["1", "4", "2", "3"]
    and tab.is_visible("1 spare needed")
}

test "as the story goes, the flashback is filmed first, and each strip keeps its color" {
  tab = open_tab("/")
  show(tab, "Filming")
  tab.click("As the story goes")
  expect tab.texts(css(".strip-number")) == ["5", "1", "2", "3", "4", "6", "7", "8"]
  expect tab.is_visible("No spares needed")
  expect tab.texts(css(".night .strip-number")) == ["5", "3", "4", "6"]
  expect tab.texts(css(".exterior .strip-number")) == ["2", "3", "7"]
}
