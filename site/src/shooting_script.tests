// What the page makes of the things that a numbered shooting script has.
import test_tabs { BrowserTab, css, open_tab }
import ./steps { highlight, mark_change, move_up, paste_screenplay, show }

with test_tabs

fn open_with(text: Str) -> BrowserTab {
  tab = open_tab("/")
  paste_screenplay(tab, text)
  tab
}

test "a flashback has its own sheet, and a spare for the cake that's been destroyed" {
  tab = open_with(
    "1 EXT. CHURCH - DAY 1\n\nThe cake explodes.\n\n2 FLASHBACK - INT. BAKERY - NIGHT 2\n\nWill ices the cake."
  )
  expect tab.texts(css(".heading > p")) == ["EXT. CHURCH - DAY", "FLASHBACK - INT. BAKERY - NIGHT"]
  expect tab.has_text(css(".notice"), "Scene 2 is a flashback.")
  highlight(tab, 1, "cake", "Prop")
  mark_change(tab, 1, "explodes")
  tab.click("Place flashbacks")
  move_up(tab, "dialog", "FLASHBACK - INT. BAKERY - NIGHT", 1)
  expect tab.texts(css(".strip.interior.night .strip-number")) == ["2"]
  tab.click("Done")
  show(tab, "Sheets")
  expect tab.texts(css(".slate")) == ["Scene 1", "Scene 2"]
  expect tab.texts(css("#sheet-1 .need p")) == ["Cake intact Spare 1"]
}
