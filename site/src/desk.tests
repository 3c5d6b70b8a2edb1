import test_tabs { css, open_tab }
import ./steps { open_thaw, paste_screenplay, show }

with test_tabs

test "Undo and Redo go back and forth, and a reload keeps the result" {
  tab = open_thaw()
  tab.press("ctrl+z")
  expect tab.texts(css("h1")) == ["THE LAST FERRY"] and tab.is_disabled("Undo")
  tab.click("Redo")
  tab.reload()
  expect tab.texts(css("h1")) == ["THAW"]
}

test "a tab shows another's work, and can't undo it" {
  first = open_thaw()
  paste_screenplay(open_tab("/"), "FROST\nINT. CAVE")
  expect first.texts(css("h1")) == ["FROST"] and first.is_disabled("Undo")
}

test "the page says so if what was saved can't be read" {
  tab = open_tab("/")
  tab.store(:unsent, "breakdown", "nonsense")
  tab.reload()
  expect tab.is_visible("The breakdown that was saved here can't be read.")
}

const old_work: Str = embed "saved_in_version_1/church.json"

test "work that version 1 left in the browser opens with its marks and its orders" {
  tab = open_tab("/")
  tab.store(:unsent, "breakdown", old_work)
  tab.reload()
  expect tab.texts(css(".marked")) == ["explodes", "burns", "cracks"]
  show(tab, "Filming")
  expect tab.texts(css(".strip-heading")).map(heading => heading.split_text(" - ")[0].text())
    == ["DREAM: INT. HALL", "INT. TAXI", "EXT. CHURCH", "FLASHBACK"]
}
