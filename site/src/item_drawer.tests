import test_tabs { css, open_tab }
import ./steps { highlight, mark_change, open_item, open_marked_thaw, open_thaw, pick_item, word }

with test_tabs

test "two items are joined into one, with the scenes and changes of both" {
  tab = open_thaw()
  highlight(tab, 3, "coat", "Costume")
  highlight(tab, 2, "parka", "Prop")
  mark_change(tab, 2, "drenches")
  mark_change(tab, 3, "rips")
  open_item(tab, "Coat")
  pick_item(tab, "Join with an item that's the same thing…", "parka")
  expect tab.texts(css(".journey li")) == [
    "1 HUT intact",
    "2 LAKE intact → soaked",
    "3 WOODS soaked → torn, soaked",
    "4 HUT torn, soaked",
  ]
  tab.click("Close")
  expect tab.texts(css(".item-row")) == ["Coat 4 scenes"]
  tab.click("Undo")
  expect tab.texts(css(".item-row")) == ["Parka 1 scene", "Coat 3 scenes"]
}

test "a join keeps a soaking that only the other item had as permanent" {
  tab = open_thaw()
  highlight(tab, 3, "coat", "Costume")
  highlight(tab, 2, "parka", "Costume")
  for label in ["Coat", "Parka"] {
    tab.click(word(2, "drenches"))
    tab.type("Item that changes", label)
    if label == "Parka" { tab.click("Permanent: can't be undone on set") }
    tab.click("Mark it")
  }

  open_item(tab, "Coat")
  pick_item(tab, "Join with an item that's the same thing…", "parka")
  tab.click("Close")
  expect tab.texts(css(".note")) == ["Coat soaked for good"]
}

test "an item can be added to scenes that don't name it" {
  tab = open_marked_thaw()
  open_item(tab, "ANA")
  pick_item(tab, "Add it to every scene that has…", "coat")
  tab.click("Needed in scene 4")
  expect tab.texts(css(".journey li:has(:checked) b")) == ["1", "2", "3"]
}

test "an item is renamed, but not to nothing, and can't take another's name" {
  tab = open_marked_thaw()
  open_item(tab, "Coat")
  for label in ["Hero coat", " "] {
    tab.type("Name on the sheets", label)
    tab.press("enter")
  }

  tab.type("Category", "Prop")
  expect tab.value("Name on the sheets") == "Hero coat"
  tab.type("Names in the screenplay", "ana,buttons,")
  expect tab.has_text(css(".toast"), "“ana” is already a name for ANA.")
  tab.click("Close")
  expect tab.texts(css("#scene-0 mark.prop")) == ["buttons", "coat", "coat"]
}

test "a deleted item takes its marks with it, and Undo brings them back" {
  tab = open_marked_thaw()
  open_item(tab, "Coat")
  tab.click("Delete this item")
  expect tab.count(css("mark.costume, .note, dialog")) == 0
  tab.click("Undo")
  expect tab.count(css(".note")) == 2 and tab.count(css("dialog")) == 0
}

// The letter is only talked of in scene 8, and the fog is in 2 and 7. Scene 5 is a flashback.
test "a join doesn't bring back a scene that was left out" {
  tab = open_tab("/")
  open_item(tab, "Letter")
  pick_item(tab, "Join with an item that's the same thing…", "fog")
  expect tab.texts(css(".journey li:has(:checked) b")) == ["5", "1", "2", "3", "4", "6", "7"]
}

test "a name that's still being typed is kept when the drawer is closed" {
  tab = open_marked_thaw()
  open_item(tab, "Coat")
  tab.type("Names in the screenplay", "branch")
  tab.click("Close")
  expect tab.texts(css("#scene-2 mark")) == ["branch", "coat"]
}
