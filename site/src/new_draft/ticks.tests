// What a new draft does with ticks and unticks.
import test_tabs { BrowserTab, css }
import ../steps {
  add_stretch, all_sheets, highlight, mark_change, move_up, open_item, open_shoot_with_cast,
  open_with, rewrite, show, toggle_needed, warnings,
}

with test_tabs

test "a coat that was unticked while it was only talked of is back on the sheet once it's worn" {
  tab = open_with(
    "INT. HUT - DAY\n\nAna buttons her coat.\n\nINT. CAFE - DAY\n\nAna sits with Ben.\n\nBEN\nWhere is your coat?"
  )
  highlight(tab, 1, "coat", "Costume")
  toggle_needed(tab, "Coat", 2)
  show(tab, "Sheets")
  rewrite(tab, "sits", "eats")
  expect tab.count(css("#sheet-1 .need")) == 0 and tab.count(css(".toast")) == 0

  rewrite(tab, "with Ben.", "with Ben, in her coat.")
  expect tab.texts(css("#sheet-1 .need")) == ["Coat"]
  expect tab.has_text(
    css(".toast"),
    "Check these items, which were unticked but are named in new sentences: Coat in scene 2.",
  )

  tab.click("Undo")
  expect tab.count(css("#sheet-1 .need")) == 0
  expect tab.texts(css("#sheet-1 .opening")) == ["Ana eats with Ben."]
}

test "both halves of a scene that's split keep its tick, and the tear and its spare stay" {
  tab = open_with("""
    INT. HUT - DAY

    Ana buttons her coat. She takes a hat.

    EXT. LAKE - DAY

    Ana walks out on the ice. She stops and listens.

    A branch rips the coat.

    INT. HUT - NIGHT

    Ana hangs up the coat.
    """)
  highlight(tab, 1, "coat", "Costume")
  highlight(tab, 1, "hat", "Prop")
  toggle_needed(tab, "Hat", 2)
  mark_change(tab, 2, "rips")
  show(tab, "Filming")
  move_up(tab, "main", "EXT. LAKE - DAY", 1)
  rewrite(tab, "A branch", "EXT. WOODS - DAY\n\nA branch")
  expect tab.texts(css(".toast")) == []
  expect tab.texts(css(".strip-number")) == ["2", "3", "1", "4"]

  show(tab, "Sheets")
  expect tab.texts(css("#sheet-0 .need p")) == ["Hat", "Coat intact Spare 1"]
  expect tab.texts(css("#sheet-1 .need p")) == ["Hat"]
  expect tab.texts(css("#sheet-2 .need p")) == ["Hat", "Coat intact → torn Original"]
  expect tab.texts(css("#sheet-3 .need p")) == ["Coat torn Original"]
}

// Ana wears the coat throughout, and is unticked in scene 2, where Ben only shouts for her.
fn open_search_for_ana() -> BrowserTab {
  tab = open_with(
    "1 INT. HUT - DAY\n\nAna buttons her coat.\n\n2 EXT. LAKE - DAY\n\nBen searches the shore.\n\nBEN\nAna!"
  )
  highlight(tab, 1, "Ana", "Cast")
  highlight(tab, 1, "coat", "Costume")
  highlight(tab, 2, "Ben", "Cast")
  add_stretch(tab, "Coat", "ANA", "1 HUT", "the end")
  toggle_needed(tab, "ANA", 2)
  tab
}

test "someone who was unticked while she was only called for is back once she has a speech" {
  tab = open_search_for_ana()
  rewrite(tab, "shore", "reeds")
  expect all_sheets(tab)[1] == "BEN" and warnings(tab) == []
  tab.click("Undo")
  rewrite(tab, "Ana!", "Ana!\n\nShe steps out of the reeds.\n\nANA\nOver here.")
  expect all_sheets(tab)[1] == "ANA | BEN | Coat Worn by ANA."
  expect warnings(tab)
    == ["Check these items, which were unticked but are named in new sentences: ANA in scene 2."]
}

test "a new sentence brings an item where its tick was taken back, and is named only if it's worn" {
  tab = open_shoot_with_cast()
  for _ in 0..2 { toggle_needed(tab, "Coat", 3) }
  is_worn = each(false, true)
  if is_worn { add_stretch(tab, "Coat", "ANA", "1 HUT", "the end") }
  rewrite(tab, "by a gate.", "by a gate, with the coat.")
  expect all_sheets(tab)[2] == "BEN | Coat intact"
  lifted = "Check these items, which were unticked but are named in new sentences: Coat in scene 3."
  expect warnings(tab) == if is_worn { [lifted] } else { [] }
}

test "a tick that was taken back beats a later stretch in both halves of a scene that's split" {
  tab = open_shoot_with_cast()
  for _ in 0..2 { toggle_needed(tab, "Coat", 2) }
  rewrite(tab, "She stops", "2A EXT. SHORE - DAY\n\nShe stops")
  open_item(tab, "ANA")
  tab.click("Needed in scene 2A")
  tab.click("Close")
  add_stretch(tab, "Coat", "ANA", "1 HUT", "the end")
  sheets = all_sheets(tab)
  expect sheets[1] == "ANA" and sheets[2] == "ANA"
  expect sheets[0] == "ANA | Coat intact Worn by ANA."
  expect sheets[5] == "ANA | BEN | Coat torn Worn by ANA."
}
