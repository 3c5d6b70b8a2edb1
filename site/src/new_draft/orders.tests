// What a new draft does with the filming order and the story order.
import test_tabs { BrowserTab, css }
import ../rules/breakdown { Breakdown }
import ../rules/condition { Passage }
import ../rules/fixtures { with_a_torn_coat }
import ../rules/script { Script }
import ../steps { highlight, mark_change, move_up, open_saved, open_with, rewrite, show }

with test_tabs

const hall = "2 INT. HALL - DAY\n\nThe vase shatters."

// The vase is broken in the hall, and the film is shot backward.
fn open_broken_vase() -> BrowserTab {
  tab = open_with(
    "1 INT. HUT - DAY\n\nAna waits.\n\n{hall}\n\n3 EXT. YARD - DAY\n\nBen sweeps up the vase."
  )
  highlight(tab, 2, "vase", "Prop")
  mark_change(tab, 2, "shatters")
  show(tab, "Filming")
  move_up(tab, "main", "EXT. YARD - DAY", 2)
  move_up(tab, "main", "INT. HALL - DAY", 1)
  tab
}

test "a numbered scene that's relocated and lengthened keeps its mark and its place" {
  tab = open_broken_vase()
  rewrite(
    tab,
    hall,
    "2 INT. KITCHEN - NIGHT\n\nThe vase shatters. Ben stares at it for a long while, and then goes out.",
  )
  expect tab.texts(css(".toast")) == []
  expect tab.texts(css(".strip-number")) == ["3", "2", "1"]
  show(tab, "Sheets")
  expect tab.texts(css("#sheet-1 .need p")) == ["Vase intact → broken Spare 1"]
  expect tab.texts(css("#sheet-2 .need p")) == ["Vase broken Original"]
}

test "a numbered scene that's replaced keeps its place, and its mark is reported" {
  tab = open_broken_vase()
  rewrite(tab, hall, "2 EXT. ROOF - NIGHT\n\nRain falls.")
  expect tab.texts(css(".strip-number")) == ["3", "2", "1"]
  expect tab.has_text(css(".toast"), "These marks went with their words: Vase broken in scene 2.")
  expect tab.is_visible("No spares needed")
}

const flashbacks: List<Text> = [
  "1 INT. HUT - DAY\n\nAna buttons her coat.",
  "2 FLASHBACK - INT. SHOP - DAY\n\nAna tries on the coat.",
  "3 FLASHBACK - EXT. STREET - DAY\n\nShe shows the coat to Ben.",
  "4 EXT. WOODS - DAY\n\nA branch rips the coat.",
]

// Places the two flashbacks first, and takes a draft that has the scenes in this order. Returns the
// story, and then each scene's strip.
fn story_and_strips(order: [Int]) -> (Text, List<Text>) {
  (script, rips) = (Script.read(flashbacks.join("\n\n")), Passage.word(3, 1, 2))
  earlier = Breakdown { ..with_a_torn_coat(script, [rips]), story: [1, 2, 0, 3] }
  tab = open_saved(earlier)
  rewrite(tab, earlier.script.text(), order.map(number => flashbacks[number - 1]).join("\n\n"))
  show(tab, "Filming")
  strips = tab.texts(css(".watched > span"))
  show(tab, "Continuity")
  expect tab.count(css(".toast, .notice")) == 0
  tab.click("Place flashbacks")
  (tab.texts(css("dialog .strip-number")).join(" "), strips)
}

test "two flashbacks keep their places when a draft moves them, or moves the scenes around them" {
  spare = "Coat intact Spare 1"
  expect story_and_strips([1, 4, 2, 3])
    == ("2 3 1 4", ["Coat intact", "Coat intact → torn", spare, spare])
  expect story_and_strips([4, 1, 2, 3])
    == ("2 3 4 1", ["Coat intact → torn", "Coat torn", spare, spare])
}
