import test_tabs { css, open_tab }
import ./steps { highlight, open_marked_thaw, paste_screenplay, word }

with test_tabs

test "the list counts each item's scenes, but not one that only talks of it" {
  tab = open_marked_thaw()
  expect tab.texts(css(".item-row")) == ["ANA 2 scenes", "Coat 4 scenes"]
  tab.click(word(4, "coat"))
  tab.click("Needed in this scene")
  expect tab.texts(css(".item-row")) == ["ANA 2 scenes", "Coat 3 scenes"]
  expect tab.count(css("mark.left-out")) == 1
}

test "an item can be typed in, unless its name is taken" {
  tab = open_marked_thaw()
  tab.type("New item's name", "Parka")
  expect tab.is_disabled("Add item") and tab.is_visible("That's already a name for Coat.")
  tab.type("New item's name", "ice")
  tab.type("New item's category", "Effect")
  tab.click("Add item")
  expect tab.texts(css("mark.effect")) == ["ice"] and tab.value("New item's name") == ""
}

test "the speaking parts that aren't highlighted yet are added in one click" {
  tab = open_tab("/")
  paste_screenplay(tab, "INT. HUT\nANA\nHo.\n\nBEN (O.S.)\nHi.\n\nCY\nOh.\n\nBEN\nAh.\n\nTHE END")
  highlight(tab, 1, "ANA", "Cast")
  expect tab.texts(css(".speakers strong")) == ["BEN, CY"]
  tab.click("Add them to the cast")
  expect tab.texts(css("mark.cast")) == ["ANA", "BEN", "CY", "BEN"]
    and tab.count(css(".speakers")) == 0
}
