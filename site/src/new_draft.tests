// What the sheets say once a marked-up screenplay has been rewritten.
import test_tabs { BrowserTab, css }
import ./rules/breakdown { Breakdown }
import ./rules/condition { Change, Passage }
import ./rules/script { Script }
import ./steps {
  add_stretch, all_sheets, filmed_as_written, highlight, mark_change, move_up, open_saved,
  open_shoot, open_with, rewrite, show, toggle_needed, warnings,
}

with test_tabs

test "a coat that was unticked while it was only talked of is back on the sheet once it's worn" {
  tab = open_with(
    "INT. HUT - DAY\n\nAna buttons her coat.\n\nINT. CAFE - DAY\n\nAna sits with Ben.\n\nBEN\nWhere is your coat?"
  )
  highlight(tab, 1, "coat", "Costume")
  toggle_needed(tab, "Coat", 2)
  show(tab, "Sheets")
  rewrite(tab, "sits", "eats")
  expect tab.count(css("#sheet-1 .need")) == 0 and tab.count(css(".toast")) == 0

  rewrite(tab, "with Ben.", "with Ben, in her coat.")
  expect tab.texts(css("#sheet-1 .need")) == ["Coat"]
  expect tab.has_text(
    css(".toast"),
    "Check these items, which were unticked but are named in new sentences: Coat in scene 2.",
  )

  tab.click("Undo")
  expect tab.count(css("#sheet-1 .need")) == 0
  expect tab.texts(css("#sheet-1 .opening")) == ["Ana eats with Ben."]
}

test "both halves of a scene that's split keep its tick, and the tear and its spare stay" {
  tab = open_with("""
    INT. HUT - DAY

    Ana buttons her coat. She takes a hat.

    EXT. LAKE - DAY

    Ana walks out on the ice. She stops and listens.

    A branch rips the coat.

    INT. HUT - NIGHT

    Ana hangs up the coat.
    """)
  highlight(tab, 1, "coat", "Costume")
  highlight(tab, 1, "hat", "Prop")
  toggle_needed(tab, "Hat", 2)
  mark_change(tab, 2, "rips")
  show(tab, "Filming")
  move_up(tab, "main", "EXT. LAKE - DAY", 1)
  rewrite(tab, "A branch", "EXT. WOODS - DAY\n\nA branch")
  expect tab.texts(css(".toast")) == []
  expect tab.texts(css(".strip-number")) == ["2", "3", "1", "4"]

  show(tab, "Sheets")
  expect tab.texts(css("#sheet-0 .need p")) == ["Hat", "Coat intact Spare 1"]
  expect tab.texts(css("#sheet-1 .need p")) == ["Hat"]
  expect tab.texts(css("#sheet-2 .need p")) == ["Hat", "Coat intact → torn Original"]
  expect tab.texts(css("#sheet-3 .need p")) == ["Coat torn Original"]
}

const hall = "2 INT. HALL - DAY\n\nThe vase shatters."

// The vase is broken in the hall, and the film is shot backward.
fn open_broken_vase() -> BrowserTab {
  tab = open_with(
    "1 INT. HUT - DAY\n\nAna waits.\n\n{hall}\n\n3 EXT. YARD - DAY\n\nBen sweeps up the vase."
  )
  highlight(tab, 2, "vase", "Prop")
  mark_change(tab, 2, "shatters")
  show(tab, "Filming")
  move_up(tab, "main", "EXT. YARD - DAY", 2)
  move_up(tab, "main", "INT. HALL - DAY", 1)
  tab
}

test "a numbered scene that's relocated and lengthened keeps its mark and its place" {
  tab = open_broken_vase()
  rewrite(
    tab,
    hall,
    "2 INT. KITCHEN - NIGHT\n\nThe vase shatters. Ben stares at it for a long while, and then goes out.",
  )
  expect tab.texts(css(".toast")) == []
  expect tab.texts(css(".strip-number")) == ["3", "2", "1"]
  show(tab, "Sheets")
  expect tab.texts(css("#sheet-1 .need p")) == ["Vase intact → broken Spare 1"]
  expect tab.texts(css("#sheet-2 .need p")) == ["Vase broken Original"]
}

test "a numbered scene that's replaced keeps its place, and its mark is reported" {
  tab = open_broken_vase()
  rewrite(tab, hall, "2 EXT. ROOF - NIGHT\n\nRain falls.")
  expect tab.texts(css(".strip-number")) == ["3", "2", "1"]
  expect tab.has_text(css(".toast"), "These marks went with their words: Vase broken in scene 2.")
  expect tab.is_visible("No spares needed")
}

const flashbacks: List<Text> = [
  "1 INT. HUT - DAY\n\nAna buttons her coat.",
  "2 FLASHBACK - INT. SHOP - DAY\n\nAna tries on the coat.",
  "3 FLASHBACK - EXT. STREET - DAY\n\nShe shows the coat to Ben.",
  "4 EXT. WOODS - DAY\n\nA branch rips the coat.",
]

// Places the two flashbacks first, and takes a draft that has the scenes in this order. Returns the
// story, and then each scene's strip.
fn story_after(order: [Int]) -> (Text, List<Text>) {
  var earlier = Breakdown { ..Breakdown(Script.read(flashbacks.join("\n\n"))), story: [1, 2, 0, 3] }
  earlier.catalog.add("coat", :costume)
  rips = Passage.word(3, 1, 2)
  earlier.catalog.items[1].mark(Change { passage: rips, kind: :torn, is_permanent: true })
  tab = open_saved(earlier)
  rewrite(tab, earlier.script.text(), order.map(number => flashbacks[number - 1]).join("\n\n"))
  show(tab, "Filming")
  strips = tab.texts(css(".watched > span"))
  show(tab, "Continuity")
  expect tab.count(css(".toast, .notice")) == 0
  tab.click("Place flashbacks")
  (tab.texts(css("dialog .strip-number")).join(" "), strips)
}

test "two flashbacks keep their places when a draft moves them, or moves the scenes around them" {
  spare = "Coat intact Spare 1"
  expect story_after([1, 4, 2, 3])
    == ("2 3 1 4", ["Coat intact", "Coat intact → torn", spare, spare])
  expect story_after([4, 1, 2, 3]) == ("2 3 4 1", ["Coat intact → torn", "Coat torn", spare, spare])
}

// Ana wears the coat throughout, and is unticked in scene 2, where Ben only shouts for her.
fn open_search_for_ana() -> BrowserTab {
  tab = open_with(
    "1 INT. HUT - DAY\n\nAna buttons her coat.\n\n2 EXT. LAKE - DAY\n\nBen searches the shore.\n\nBEN\nAna!"
  )
  highlight(tab, 1, "Ana", "Cast")
  highlight(tab, 1, "coat", "Costume")
  highlight(tab, 2, "Ben", "Cast")
  add_stretch(tab, "Coat", "ANA", "1 HUT", "the end")
  toggle_needed(tab, "ANA", 2)
  tab
}

test "someone who was unticked while she was only called for is back once she has a speech" {
  tab = open_search_for_ana()
  rewrite(tab, "shore", "reeds")
  expect all_sheets(tab)[1] == "BEN" and warnings(tab) == []
  tab.click("Undo")
  rewrite(tab, "Ana!", "Ana!\n\nShe steps out of the reeds.\n\nANA\nOver here.")
  expect all_sheets(tab)[1] == "ANA | BEN | Coat Worn by ANA."
  expect warnings(tab)
    == ["Check these items, which were unticked but are named in new sentences: ANA in scene 2."]
}

test "a mark moves with its sentence" {
  tab = open_shoot(filming: filmed_as_written)
  rewrite(tab, "rips the coat.", "rips the coat. Crows scatter.")
  rewrite(tab, "A branch rips the coat. Crows scatter.", "Crows scatter. A branch rips the coat.")
  expect warnings(tab) == []
  expect all_sheets(tab)[3] == "Coat intact → torn Gets torn for good in this scene."
  show(tab, "Script")
  expect tab.texts(css("#scene-3 .word.marked")) == ["rips"]
}
