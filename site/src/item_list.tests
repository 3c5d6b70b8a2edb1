import test_tabs { css }
import ./steps { open_marked_thaw, word }

with test_tabs

test "the list counts each item's scenes, but not one that only talks of it" {
  tab = open_marked_thaw()
  expect tab.texts(css(".item-row")) == ["ANA 2 scenes", "Coat 4 scenes"]
  tab.click(word(4, "coat"))
  tab.click("Needed in this scene")
  expect tab.texts(css(".item-row")) == ["ANA 2 scenes", "Coat 3 scenes"]
  expect tab.count(css("mark.left-out")) == 1
}

test "an item can be typed in, unless its name is taken" {
  tab = open_marked_thaw()
  tab.type("New item's name", "Parka")
  expect tab.is_disabled("Add item") and tab.is_visible("That's already a name for Coat.")
  tab.type("New item's name", "ice")
  tab.type("New item's category", "Effect")
  tab.click("Add item")
  expect tab.texts(css("mark.effect")) == ["ice"] and tab.value("New item's name") == ""
}
