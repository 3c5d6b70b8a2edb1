import test_tabs { css, open_tab }
import ./steps {
  begin_draft, highlight, mark_change, open_marked_thaw, open_thaw, paste_screenplay, redraft,
  rewrite, show, thaw,
}

with test_tabs

test "a pasted screenplay is split at its headings" {
  tab = open_thaw()
  expect tab.texts(css("h1")) == ["THAW"]
  expect tab.texts(css(".heading > p"))
    == ["INT. HUT - DAY", "EXT. LAKE - DAY", "EXT. WOODS - NIGHT", "INT. HUT - NIGHT"]
  expect tab.count(css("mark")) == 0 and not tab.is_visible("Paste your screenplay")

  tab.click("Screenplay menu")
  tab.click("New screenplay…")
  expect tab.value("Screenplay text") == ""
  expect tab.has_text(css("dialog"), "This takes the place of “THAW” and all its marks.")
}

test "a new screenplay is shown from its start, with any lines that are in no scene" {
  tab = open_tab("/")
  show(tab, each("Continuity", "Filming", "Sheets"))
  paste_screenplay(tab, "FROST\nOVER BLACK, a wolf.\nINT. CAVE")
  expect tab.texts(css(".front p")) == ["OVER BLACK, a wolf."]
}

test "text with no headings is refused, and is still there after an Escape" {
  tab = open_tab("/")
  tab.click("Paste your screenplay")
  tab.paste("Screenplay text", "Once upon a time")
  expect tab.is_disabled("Split into scenes") and tab.has_text(css(".found"), "No scenes yet.")
  tab.press("escape")
  tab.click("Paste your screenplay")
  expect tab.value("Screenplay text") == "Once upon a time"
}

test "a text file can be dropped in, but not a PDF" {
  tab = open_tab("/")
  tab.add_file("thaw.pdf", "application/pdf", "%PDF-1.7".bytes)
  tab.add_file("thaw.txt", "text/plain", thaw.bytes)
  tab.click("Paste your screenplay")
  tab.drop_files("Screenplay text", ["thaw.pdf"])
  expect tab.has_text(css(".found"), "That file isn't plain text.")
  tab.drop_files("Screenplay text", ["thaw.txt"])
  expect tab.texts(css(".found")) == ["Found 4 scenes."]
}

test "a new draft keeps the marks that it can, and names the others" {
  tab = open_marked_thaw()
  redraft(tab, [("THAW", "INT. CAR"), ("drenches", "spares")])
  expect tab.texts(css("#scene-3 .note")) == ["Coat torn for good"] and tab.count(css(".note")) == 1
  expect tab.has_text(css(".toast"), "These marks went with their words: Coat soaked in scene 2.")
}

test "edits aren't thrown away without asking" {
  tab = open_thaw()
  begin_draft(tab)
  tab.type("Screenplay text", "INT. CAR")
  tab.press("escape")
  tab.click("Keep editing")
  expect tab.value("Screenplay text") == "INT. CAR"
  tab.click("Cancel")
  tab.click("Discard")
  expect tab.count(css("dialog")) == 0 and tab.count(css(".scene")) == 4
}

test "a tear that stays on the coat when the ripping is written out is named, to be checked" {
  tab = open_thaw()
  highlight(tab, 3, "coat", "Costume")
  mark_change(tab, 3, "coat")
  rewrite(tab, "A branch rips the coat.", "Ben folds a coat.")
  expect tab.texts(css(".note")) == ["Coat torn for good"]
  expect tab.screen()
    .contains("Check these marks, whose sentences have changed: Coat torn in scene 3.")
}

test "the browser asks before a reload, just if that would throw away some text" {
  (errand, has_typed) = (each("Revise the text…", "New screenplay…"), each(true, false))
  tab = open_thaw()
  tab.click("Screenplay menu")
  tab.click(errand)
  if has_typed { tab.type("Screenplay text", "INT. CAR") }
  tab.reload()
  expect tab.browser_messages() == if has_typed { ["Leave site?"] } else { [] }
}

const outdated = "The screenplay has been changed in another tab. This draft would take its place."

test "a draft that was begun before another tab's new screenplay warns that it would replace it" {
  tab = open_thaw()
  begin_draft(tab)
  paste_screenplay(open_tab("/"), "FROST\nINT. CAVE")
  expect tab.is_visible(outdated)
}

test "whatever another tab does while a draft is open, the draft keeps it or warns first" {
  tab = open_thaw()
  begin_draft(tab)
  other = open_tab("/")
  match each("highlight", "schedule", "revise") {
    "highlight" => highlight(other, 3, "coat", "Costume")
    "schedule" => {
      show(other, "Filming")
      other.click("By location")
    }
    else => rewrite(other, "ice", "bridge")
  }

  (theirs, has_warned) = (other.stored(:unsent, "breakdown"), tab.is_visible(outdated))
  tab.click("Use this draft")
  expect has_warned == (other.stored(:unsent, "breakdown") != theirs)
}
