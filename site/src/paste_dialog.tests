import test_tabs { css, open_tab }
import ./steps { open_thaw, paste_screenplay, show, thaw }

with test_tabs

test "a pasted screenplay is split at its headings" {
  tab = open_thaw()
  expect tab.texts(css("h1")) == ["THAW"]
  expect tab.texts(css(".heading > p"))
    == ["INT. HUT - DAY", "EXT. LAKE - DAY", "EXT. WOODS - NIGHT", "INT. HUT - NIGHT"]
  expect tab.count(css("mark")) == 0 and not tab.is_visible("Paste your screenplay")

  tab.click("Screenplay menu")
  tab.click("New screenplay…")
  expect tab.value("Screenplay text") == ""
  expect tab.has_text(css("dialog"), "This takes the place of “THAW” and all its marks.")
}

test "a new screenplay is shown from its start, with any lines that are in no scene" {
  tab = open_tab("/")
  show(tab, each("Continuity", "Filming", "Sheets"))
  paste_screenplay(tab, "FROST\nOVER BLACK, a wolf.\nINT. CAVE")
  expect tab.texts(css(".front p")) == ["OVER BLACK, a wolf."]
}

test "text with no headings is refused, and is still there after an Escape" {
  tab = open_tab("/")
  tab.click("Paste your screenplay")
  tab.paste("Screenplay text", "Once upon a time")
  expect tab.is_disabled("Split into scenes") and tab.has_text(css(".found"), "No scenes yet.")
  tab.press("escape")
  tab.click("Paste your screenplay")
  expect tab.value("Screenplay text") == "Once upon a time"
}

test "a text file can be dropped in, but not a PDF" {
  tab = open_tab("/")
  tab.add_file("thaw.pdf", "application/pdf", "%PDF-1.7".bytes)
  tab.add_file("thaw.txt", "text/plain", thaw.bytes)
  tab.click("Paste your screenplay")
  tab.drop_files("Screenplay text", ["thaw.pdf"])
  expect tab.has_text(css(".found"), "That file isn't plain text.")
  tab.drop_files("Screenplay text", ["thaw.txt"])
  expect tab.texts(css(".found")) == ["Found 4 scenes."]
}

test "the browser asks before a reload, just if that would throw away some text" {
  (errand, has_typed) = (each("Revise the text…", "New screenplay…"), each(true, false))
  tab = open_thaw()
  tab.click("Screenplay menu")
  tab.click(errand)
  if has_typed { tab.type("Screenplay text", "INT. CAR") }
  tab.reload()
  expect tab.browser_messages() == if has_typed { ["Leave site?"] } else { [] }
}
