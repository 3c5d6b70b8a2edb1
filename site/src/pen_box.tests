import test_tabs { css, open_tab }
import ./steps { highlight, open_thaw, paste_screenplay, pick_item, word }

with test_tabs

test "a word that's highlighted once is highlighted everywhere, until it's erased" {
  tab = open_thaw()
  highlight(tab, 3, "coat", "Costume")
  expect tab.texts(css("mark.costume")) == ["coat", "coat", "coat", "coat"]
  tab.click(word(4, "coat"))
  tab.click("Erase this name")
  expect tab.count(css("mark, #pen-box")) == 0
}

test "several words can be picked by dragging, or one at a time" {
  tab = open_thaw()
  tab.drag(word(1, "red"), word(1, "buttons"))
  expect tab.texts(css(".picked")) == ["buttons", "her", "red"]
  tab.click("Close")
  tab.click(word(1, "red"))
  tab.click("Add the word after")
  tab.click("Add the word before")
  tab.click(css("#pen-box button", text: "Prop"))
  expect tab.texts(css("mark.prop")) == ["her red coat"]
}

test "a stroke that strays keeps to its paragraph, and ends wherever it's let go" {
  tab = open_thaw()
  tab.hover(word(3, "rips"))
  tab.pointer_down()
  for target in [word(3, "coat"), word(4, "Whose"), css("h1")] { tab.hover(target) }
  expect tab.count(css("#pen-box")) == 0
  tab.pointer_up()
  tab.hover(word(3, "branch"))
  expect tab.texts(css("#pen-box header strong")) == ["rips the coat"]
}

test "a word can be another name for an item" {
  tab = open_thaw()
  highlight(tab, 1, "Ana", "Cast")
  highlight(tab, 3, "coat", "Costume")
  tab.click(word(2, "parka"))
  pick_item(tab, "Or as another name for…", "co")
  expect tab.texts(css("#scene-1 mark.costume")) == ["parka"]
  tab.click(word(2, "parka"))
  expect tab.texts(css("#pen-box .item-name")) == ["Coat"]
}

test "the keyboard opens the box at a highlight, and Escape goes back there" {
  tab = open_thaw()
  highlight(tab, 3, "branch", "Prop")
  tab.press_in(css("mark"), "enter")
  expect tab.is_visible("Erase this name")
  tab.press("escape")
  expect tab.count(css("#pen-box")) == 0 and tab.is_focused(css("mark"))
}

test "the box closes at a click elsewhere, and if its script is undone" {
  tab = open_thaw()
  tab.click(word(2, "parka"))
  tab.click(css("h1"))
  expect tab.count(css("#pen-box, .picked")) == 0
  tab.click(word(4, "this"))
  tab.press("ctrl+z")
  expect tab.texts(css("h1")) == ["THE LAST FERRY"] and tab.count(css("#pen-box, .picked")) == 0
}

test "the arrow keys reach every word that can be clicked, and stop at the scene's ends" {
  tab = open_tab("/")
  paste_screenplay(tab, "INT. HUT\nA coat.\n\n...\n\nANA\n(softly)\nOh.\nEXT. LAKE")
  highlight(tab, 1, "coat", "Costume")
  all = tab.texts(css("#scene-0 .word"))
  tab.press_in("Pick a word in scene 1", "enter")
  for (key, route) in [("right", all), ("left", all.reversed())] {
    for text in route {
      expect tab.texts(css(".picked")) == [text]
      tab.press(key)
    }
  }

  for key in ["down", "down", "down", "up"] { tab.press(key) }
  expect tab.texts(css(".picked")) == ["ANA"]

  // A field keeps its own arrows, and Escape leaves the focus where the word is.
  tab.press_in("Or as another name for…", "left")
  expect tab.texts(css(".picked")) == ["ANA"]
  tab.press_in("Close", "escape")
  expect tab.is_focused(css(".cue > p"))
}
