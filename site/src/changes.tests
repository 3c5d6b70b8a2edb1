import test_tabs { BrowserTab, css, open_tab }
import ./steps {
  highlight, mark_change, move_up, open_item, open_marked_thaw, open_thaw, open_with, show, word,
}

with test_tabs

const permanent = "Permanent: can't be undone on set"

test "a change is noted in the margin, once, until it's unmarked" {
  tab = open_marked_thaw()
  mark_change(tab, 3, "rips")
  expect tab.texts(css(".note")) == ["Coat soaked", "Coat torn for good"]
  tab.click("Unmark Coat soaked")
  expect tab.texts(css(".note")) == ["Coat torn for good"]
  expect tab.texts(css(".marked")) == ["rips"]
    and tab.texts(css(".hint:not(.marked)")) == ["drenches"]
}

test "the form's guesses can be overruled, but destruction is always permanent" {
  tab = open_marked_thaw()
  tab.click(word(1, "buttons"))
  tab.type("What happens to it", "destroyed")
  expect tab.is_checked(permanent) and tab.is_disabled(permanent)
  tab.type("Item that changes", "ANA")
  tab.type("What happens to it", "burnt")
  expect not tab.is_checked(permanent)
  tab.click(permanent)
  tab.click("Mark it")
  expect tab.texts(css("#scene-0 .note")) == ["ANA burnt for good"]
}

test "a half-filled form marks nothing, and isn't carried to the next word" {
  tab = open_marked_thaw()
  tab.click(word(1, "buttons"))
  tab.type("What happens to it", "destroyed")
  tab.click(word(1, "HUT"))
  expect tab.value("What happens to it") == "torn" and tab.count(css(".note")) == 2
}

test "in a scene that names no item, one has to be chosen" {
  tab = open_thaw()
  highlight(tab, 3, "branch", "Prop")
  tab.click(word(2, "drenches"))
  expect tab.is_disabled("Mark it")
  tab.type("Item that changes", "Branch")
  tab.click("Mark it")
  expect tab.texts(css("#scene-1 .note")) == ["Branch soaked"]
}

test "the keyboard can mark a change in a scene that has no highlight" {
  tab = open_thaw()
  highlight(tab, 3, "coat", "Costume")
  tab.press_in("Pick a word in scene 2", "enter")
  for key in ["down", "right", "right", "right", "right"] { tab.press(key) }
  tab.type("Item that changes", "Coat")
  tab.press_in("Mark it", "enter")
  expect tab.texts(css(".marked, .note")) == ["drenches", "Coat soaked"]
}

test "a change can't be marked for an item that Undo has just taken away" {
  tab = open_marked_thaw()
  highlight(tab, 3, "branch", "Prop")
  tab.click(word(3, "A"))
  tab.press("ctrl+z")
  expect tab.is_disabled("Mark it")
}

test "whichever item another tab removes under the form, a mark that's offered is made" {
  set_time_limit(120s)
  tab = open_marked_thaw()
  tab.click(word(1, "fine"))
  (other, removed) = (open_tab("/"), each("ANA", "Coat"))
  open_item(other, removed)
  other.click("Delete this item")
  expect tab.is_disabled("Mark it") == (removed == "Coat")
  if removed == "Coat" { tab.type("Item that changes", "ANA") }
  tab.click("Mark it")
  expect tab.texts(css("#scene-0 .marked")) == ["fine"]
}

fn open_bloodied_shirt() -> BrowserTab {
  tab = open_with("""
    EXT. ALLEY - NIGHT

    Ana bleeds on her shirt.

    EXT. RIVER - NIGHT

    The river soaks the shirt.

    INT. HUT - NIGHT

    The shirt dries by the fire.

    INT. POLICE STATION - DAY

    The sergeant stares at the shirt.
    """)
  highlight(tab, 1, "shirt", "Costume")
  mark_change(tab, 1, "bleeds")
  tab
}

test "a shirt that dries is still bloodied" {
  tab = open_bloodied_shirt()
  mark_change(tab, 2, "soaks")
  mark_change(tab, 3, "dries")
  show(tab, "Sheets")
  expect tab.texts(css("#sheet-3 .need")) == ["Shirt bloodied"]
  expect tab.texts(css("#sheet-2 .need > *"))
    == ["Shirt soaked, bloodied → bloodied", "Gets dried off in this scene."]
  show(tab, "Filming")
  move_up(tab, "main", "INT. POLICE STATION - DAY", 3)
  expect tab.is_visible("No spares needed")
}

test "a cleaning does take the blood, and a drying doesn't end a soaking that's permanent" {
  (is_permanent, remedy, left) =
    each((false, "dry and clean", "intact"), (true, "dried off", "soaked for good, bloodied"))
  tab = open_bloodied_shirt()
  tab.click(word(2, "soaks"))
  if is_permanent { tab.click(permanent) }
  tab.click("Mark it")
  tab.click(word(3, "dries"))
  tab.type("What happens to it", remedy)
  expect tab.is_disabled(permanent) and not tab.is_checked(permanent)
  tab.click("Mark it")
  show(tab, "Sheets")
  expect tab.texts(css("#sheet-3 .need")) == ["Shirt {left}"]
}
