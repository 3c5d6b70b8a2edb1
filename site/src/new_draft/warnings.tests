// The warnings that a new draft gives, when there are several.
import test_tabs { BrowserTab, css }
import ../steps {
  add_stretch, all_sheets, highlight, open_shoot_with_cast, redraft, toggle_filmed, toggle_needed,
  warnings, word,
}

with test_tabs

fn from_top_to_bottom(tab: BrowserTab) -> List<Text> {
  warnings(tab).sorted_by(warning => {
    tab.bounding_box(css(".toast", showing: warning)).y.to_int() else panic("it's laid out")
  })
}

test "a draft's warnings stand with the scenes on top and the marks below, and one Undo takes it back" {
  tab = open_shoot_with_cast()
  highlight(tab, 2, "ice", "Prop")
  tab.click(word(2, "ice"))
  tab.type("What happens to it", "broken")
  tab.click("Mark it")
  add_stretch(tab, "Coat", "ANA", "1 HUT", "5 CAFE")
  toggle_needed(tab, "BEN", 3)
  toggle_filmed(tab, [1, 2])
  sheets = all_sheets(tab)
  redraft(tab, [
    ("ice", "snow"),
    ("gate.", "gate. Ben smokes."),
    ("rips the coat", "rips the old coat"),
    ("5 INT. CAFE - NIGHT\n\nAna meets Ben.", ""),
  ])
  expect from_top_to_bottom(tab) == [
    "Check these scenes, which are still crossed off though their words have changed: scene 2.",
    "Check these items, which were unticked but are named in new sentences: BEN in scene 3.",
    "Check these stretches, which have had an end cut: Coat, worn by ANA from scene 1 to 4.",
    "Check these marks, whose sentences have changed: Coat torn in scene 4.",
    "These marks went with their words: Ice broken in scene 2.",
  ]
  tab.click("Undo")
  expect all_sheets(tab) == sheets
}
