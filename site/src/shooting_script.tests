// What the page makes of the things that a numbered shooting script has.
import test_tabs { BrowserTab, css, open_tab }
import ./steps {
  begin_draft, highlight, mark_change, move_up, open_item, open_with, paste_screenplay, show, thaw,
}

with test_tabs

test "a flashback has its own sheet, and a spare for the cake that's been destroyed" {
  tab = open_with(
    "1 EXT. CHURCH - DAY 1\n\nThe cake explodes.\n\n2 FLASHBACK - INT. BAKERY - NIGHT 2\n\nWill ices the cake."
  )
  expect tab.texts(css(".heading > p")) == ["EXT. CHURCH - DAY", "FLASHBACK - INT. BAKERY - NIGHT"]
  expect tab.has_text(css(".notice"), "Scene 2 is a flashback.")
  highlight(tab, 1, "cake", "Prop")
  mark_change(tab, 1, "explodes")
  tab.click("Place flashbacks")
  move_up(tab, "dialog", "FLASHBACK - INT. BAKERY - NIGHT", 1)
  expect tab.texts(css(".strip.interior.night .strip-number")) == ["2"]
  tab.click("Done")
  show(tab, "Sheets")
  expect tab.texts(css(".slate")) == ["Scene 1", "Scene 2"]
  expect tab.texts(css("#sheet-1 .need p")) == ["Cake intact Spare 1"]
}

fn add_item(tab: BrowserTab, name: Str, category: Str) {
  tab.type("New item's name", name)
  tab.type("New item's category", category)
  tab.click("Add item")
}

test "revision stars hide no item, and are still there when the text is revised" {
  text = "4   INT. TAXI - DAY   4 *\n   *\nNadia gathers up the wedding   *\ndress. It is *very* long.   *"
  tab = open_with(text)
  add_item(tab, "wedding dress", "Costume")
  show(tab, "Sheets")
  expect tab.texts(css(".need")) == ["Wedding dress"]
  expect tab.texts(css(".slate, .paper h3, .opening"))
    == ["Scene 4", "INT. TAXI - DAY", "Nadia gathers up the wedding dress. It is *very* long."]
  begin_draft(tab)
  expect tab.value("Screenplay text") == text
}

test "with a star on every line, every screen shows just what it did without them" {
  text = thaw.replace("THAW", "\nTHAW\nby Ana") + "\n"
  tab = open_tab("/")
  screens = [text, text.replace("\n", "   *\n")].map(draft => {
    paste_screenplay(tab, draft)
    add_item(tab, "coat", "Costume")
    ["Script", "Continuity", "Filming", "Sheets"].map(screen => {
      show(tab, screen)
      tab.screen()
    })
  })

  expect screens[1] == screens[0]
}

test "a scene with no number gets a letter, and the others keep their numbers on every screen" {
  (given, shown) = each(("1,2,,3,10", "1,2,2A,3,10"), (",10,,10A,11,11", "A10,10,10B,10A,11,11A"))
  tab = open_with(given.split_text(",").map(number => "{number} INT. HUT\nA coat.\n").join(""))
  add_item(tab, "coat", "Costume")
  expect tab.texts(css(".scene-number")).join(",") == shown
  show(tab, "Continuity")
  expect tab.texts(css("thead th")).filter_map(it => it.strip_prefix("Scene ")?.text()).join(",")
    == shown
  show(tab, "Filming")
  expect tab.texts(css(".strip-number")).join(",") == shown
  show(tab, "Sheets")
  expect tab.texts(css(".slate")).join(",").replace("Scene ", "") == shown
}

test "two who speak together are added separately, and an insert is nobody" {
  tab = open_with("INT. TAXI - DAY\n\nNADIA & WILL\nFaster!\n\nINSERT - THE RINGS\nThey roll away.")
  add_item(tab, "rings", "Prop")
  expect tab.texts(css(".speakers strong")) == ["NADIA, WILL"]
  if each(false, true) {
    highlight(tab, 1, "NADIA", "Cast")
    expect tab.texts(css(".speakers strong")) == ["WILL"]
  }

  tab.click("Add them to the cast")
  show(tab, "Sheets")
  expect tab.texts(css(".cast .need")) == ["NADIA", "WILL"]
  expect tab.texts(css(".prop .need")) == ["Rings"]
}

test "a character's entrance is action, and opens the sheet" {
  tab = open_with(
    "INT. FLAT - DAY\n\nNADIA (30) steps into a wedding dress. Her brother\ndrops a cake.\n\nNADIA (V.O.) (cont'd)\nOh."
  )
  entrance = "NADIA (30) steps into a wedding dress. Her brother drops a cake."
  expect tab.texts(css(".action > p")) == [entrance]
  expect tab.texts(css(".cue > p")) == ["NADIA (V.O.) (cont'd)"]
  expect tab.texts(css(".speech > p")) == ["Oh."]
  show(tab, "Sheets")
  expect tab.texts(css(".opening")) == [entrance]
}

test "each common form of heading starts a scene, and a line that only looks like one doesn't" {
  lines = [
    "SCENE 1 - INT. HUT - DAY", "Ana waits.", "SCENE 2: EXT. LAKE - DAY", "Ice.",
    "3) INT. HALL - DAY", "A vase.", "3a FLASHBACK - INT. STAIRS - DAY *", "Steps.",
    "INT—CELLAR - NIGHT", "Dark.", "EST. TOWN - DAY", "A sign reads:", "EST. 1920",
    "SCENE 4 is her favorite.",
  ]
  tab = open_with(lines.join("\n\n"))
  expect tab.texts(css(".scene-number")) == ["1", "2", "3", "3A", "3B", "3C"]
  add_item(tab, "vase", "Prop")
  open_item(tab, "Vase")
  expect tab.texts(css(".journey label > span"))
    == ["HUT", "LAKE", "HALL", "STAIRS", "CELLAR", "TOWN"]
  tab.click("Close")
  show(tab, "Filming")
  expect tab.texts(css(".strip.interior.night .strip-number")) == ["3B"]
  expect tab.texts(css(".strip.exterior:not(.night) .strip-number")) == ["2", "3C"]
}
