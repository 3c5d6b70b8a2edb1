import test_tabs { BrowserTab, css, open_tab }
import ./rules/coat_story { coat_story, with_the_coat_worn }
import ./steps {
  add_stretch, choose_stretch, highlight, open_item, open_saved, open_thaw, pick_item, rewrite,
}

with test_tabs

fn stretches(tab: BrowserTab) -> List<Text> { tab.texts(css(".stretch span")) }

fn ticked(tab: BrowserTab) -> Text { tab.texts(css(".journey li:has(:checked) b")).join(" ") }

test "an item's list of scenes has its stretches, and shows which scenes they bring" {
  tab = open_saved(with_the_coat_worn())
  add_stretch(tab, "Coat", "BEN", "6 KITCHEN", "the end")
  open_item(tab, "Coat")
  tab.click("Needed in scene 2")
  tab.click("Needed in scene 3")
  expect stretches(tab) == ["Worn by ANA from scene 1 to 5", "Worn by BEN from scene 6 to the end"]
  expect tab.texts(css(".journey li")) == [
    "1 HUT Worn by ANA intact",
    "2 LAKE",
    "3 ROAD intact",
    "4 WOODS Worn by ANA intact → torn",
    "5 CAFE Worn by ANA torn",
    "6 KITCHEN Worn by BEN torn",
    "7 STATION Worn by BEN torn",
  ]
}

test "changing all of a stretch is one step for Undo, and so is removing it" {
  tab = open_saved(with_the_coat_worn())
  open_item(tab, "Coat")
  tab.click("Change “Worn by ANA from scene 1 to 5”")
  choose_stretch(tab, "BEN", "6 KITCHEN", "3 ROAD")
  tab.click("Save")
  expect ticked(tab) == "1 3 4 5 6"
  tab.click("Remove “Worn by BEN from scene 6 to 3”")
  expect stretches(tab) == [] and ticked(tab) == "1 4"
  for expected in ["Worn by BEN from scene 6 to 3", "Worn by ANA from scene 1 to 5"] {
    tab.click("Close")
    tab.click("Undo")
    open_item(tab, "Coat")
    expect stretches(tab) == [expected]
  }
}

test "the keyboard adds, changes and removes a stretch, and the focus is never lost" {
  tab = open_saved(coat_story())
  open_item(tab, "Letter")
  tab.press_in("Add a stretch", "enter")
  expect tab.is_focused("Carried by")
  for key in ["down", "tab", "down", "tab", "tab", "tab", "enter"] { tab.press(key) }
  expect stretches(tab) == ["Carried by BEN from scene 2 to the end"]
    and tab.is_focused("Add a stretch")

  // Escape calls a change off, and leaves the drawer open.
  for key in ["shift+tab", "shift+tab", "enter", "up", "escape"] { tab.press(key) }
  expect tab.is_focused("Change “Carried by BEN from scene 2 to the end”")
  for key in ["enter", "tab", "tab", "up", "tab", "tab", "enter"] { tab.press(key) }
  expect tab.is_focused("Change “Carried by BEN from scene 2 to 7”")
  for key in ["tab", "enter"] { tab.press(key) }
  expect stretches(tab) == [] and tab.is_focused("Add a stretch")
}

test "only a costume or a prop is offered a stretch, and only once there's a cast" {
  tab = open_thaw()
  highlight(tab, 3, "coat", "Costume")
  open_item(tab, "Coat")
  expect tab.texts(css(".stretches"))
    == ["Highlight one of the cast, and you can say who wears or carries it."]
  tab.type("Category", each("Cast", "Effect"))
  expect tab.count(css(".stretches")) == 0
}

test "adding an item to every scene that has someone ticks them, even inside a stretch" {
  tab = open_saved(with_the_coat_worn())
  open_item(tab, "Coat")
  pick_item(tab, "Add it to every scene that has…", "Ana")
  tab.click("Remove “Worn by ANA from scene 1 to 5”")
  expect ticked(tab) == "1 2 4 5 7" and stretches(tab) == []
}

test "a form that's open can't give an item to a person or a scene that another tab has removed" {
  tab = open_saved(with_the_coat_worn())
  open_item(tab, "Coat")
  tab.click("Add a stretch")
  choose_stretch(tab, "BEN", "7 STATION", "the end")
  other = open_tab("/")
  open_item(other, "BEN")
  other.click("Delete this item")
  expect tab.is_disabled("Add")
  rewrite(other, "7 EXT. STATION - DAY\n\nAna and Ben board a train.", "")
  expect tab.is_visible("Add a stretch") and stretches(tab) == ["Worn by ANA from scene 1 to 5"]
}
