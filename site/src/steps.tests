// What a person does on the page, for the page tests to share.
import json
import test_tabs { BrowserTab, css, open_tab }
import ./rules/breakdown { Breakdown }
import ./rules/condition { Passage }
import ./rules/fixtures { with_a_torn_coat }
import ./rules/script { Script }

pub const thaw = """
  THAW

  INT. HUT - DAY
  Ana buttons her red coat. A fine coat.

  EXT. LAKE - DAY
  The ice gives, and drenches Ana and the parka.

  EXT. WOODS - NIGHT
  A branch rips the coat.

  INT. HUT - NIGHT
  BEN
  Whose coat is this?
  """

pub fn paste_screenplay(tab: BrowserTab, text: Str) {
  tab.click("Screenplay menu")
  tab.click("New screenplay…")
  tab.paste("Screenplay text", text)
  tab.click("Split into scenes")
}

pub fn open_with(text: Str) -> BrowserTab {
  tab = open_tab("/")
  paste_screenplay(tab, text)
  tab
}

pub fn open_saved(breakdown: Breakdown) -> BrowserTab {
  tab = open_tab("/")
  tab.store(:unsent, "breakdown", json.encode(breakdown))
  tab.reload()
  tab
}

pub fn open_copy(tab: BrowserTab, contents: [u8]) {
  tab.add_file("copy.json", "application/json", contents)
  tab.click("Screenplay menu")
  tab.click("Open a saved copy…")
  tab.drop_files(css(".drop-zone"), ["copy.json"])
}

pub fn open_thaw() -> BrowserTab { open_with(thaw) }

// A word that's in a scene just once. Scenes are numbered from 1 here, as they are on the page.
pub fn word(scene: Int, text: Str) -> Text { css("#scene-{scene - 1} .word", text: text) }

pub fn highlight(tab: BrowserTab, scene: Int, text: Str, category: Str) {
  tab.click(word(scene, text))
  tab.click(css("#pen-box button", text: category))
}

pub fn pick_item(tab: BrowserTab, field: Str, search: Str) {
  tab.type(field, search)
  tab.press("enter")
}

pub fn mark_change(tab: BrowserTab, scene: Int, text: Str) {
  tab.click(word(scene, text))
  tab.click("Mark it")
}

// The coat, which is also the parka, is soaked in scene 2 and torn in scene 3.
pub fn open_marked_thaw() -> BrowserTab {
  tab = open_thaw()
  highlight(tab, 1, "Ana", "Cast")
  highlight(tab, 3, "coat", "Costume")
  tab.click(word(2, "parka"))
  pick_item(tab, "Or as another name for…", "coat")
  mark_change(tab, 2, "drenches")
  mark_change(tab, 3, "rips")
  tab
}

pub fn open_item(tab: BrowserTab, label: Str) { tab.click(css(".item-row", showing: label)) }

pub fn show(tab: BrowserTab, screen: Str) { tab.click(css("[role=tab]", showing: screen)) }

// Lifts a scene's strip with the keyboard, and puts it down some places higher.
pub fn move_up(tab: BrowserTab, board: Str, heading: Str, places: Int) {
  position = tab.texts(css("{board} .strip-heading")).find(heading) else panic("no such strip")
  tab.press_in(css("{board} .stripboard > li:nth-child({position + 1}) button"), "space")
  for _ in 0..places { tab.press("up") }
  tab.press("space")
}

pub fn begin_draft(tab: BrowserTab) {
  tab.click("Screenplay menu")
  tab.click("Revise the text…")
}

// Pastes in one new draft, which has all these changes.
pub fn redraft(tab: BrowserTab, changes: [(Str, Str)]) {
  begin_draft(tab)
  var draft = tab.value("Screenplay text")
  for (was, now) in changes { draft = draft.replace(was, now) }
  tab.press_in("Screenplay text", "ctrl+a")
  tab.paste("Screenplay text", draft)
  tab.click("Use this draft")
}

// Takes a new draft, which has `now` wherever the screenplay has `was`.
pub fn rewrite(tab: BrowserTab, was: Str, now: Str) { redraft(tab, [(was, now)]) }

// Fills in the form for a stretch. A scene is given as in "1 HUT".
pub fn choose_stretch(tab: BrowserTab, person: Str, first: Str, last: Str) {
  tab.type(css(".stretches label:first-child select"), person)
  tab.type("From scene", first)
  tab.type("To", last)
}

pub fn add_stretch(tab: BrowserTab, label: Str, person: Str, first: Str, last: Str) {
  open_item(tab, label)
  tab.click("Add a stretch")
  choose_stretch(tab, person, first, last)
  tab.click("Add")
  tab.click("Close")
}

// Ticks an item for a scene, or unticks it.
pub fn toggle_needed(tab: BrowserTab, label: Str, scene: Int) {
  open_item(tab, label)
  tab.click("Needed in scene {scene}")
  tab.click("Close")
}

const shoot_lines = """
  1 INT. HUT - DAY
  Ana buttons her coat.
  2 EXT. LAKE - DAY
  Ana walks on the ice.
  She stops to listen.
  3 EXT. ROAD - DAY
  Ben waits by a gate.
  4 EXT. WOODS - DAY
  A branch rips the coat.
  5 INT. CAFE - NIGHT
  Ana meets Ben.
  """

pub fn shoot_text() -> Text { shoot_lines.replace("\n", "\n\n") }

pub const filmed_as_written: List<Size> = [0, 1, 2, 3, 4]

// Five scenes, and the coat is torn in 4. Unless another order is given, they're to be filmed in
// the order 2, 3, 4, 1, 5, so 1 takes a spare.
pub fn open_shoot(filming: List<Size> = [1, 2, 3, 0, 4]) -> BrowserTab {
  rips = Passage.word(3, 1, 2)
  tab = open_saved(Breakdown { ..with_a_torn_coat(Script.read(shoot_text()), [rips]), filming })
  show(tab, "Filming")
  tab
}

// The same on the Script screen, with Ana and Ben highlighted.
pub fn open_shoot_with_cast(filming: List<Size> = filmed_as_written) -> BrowserTab {
  tab = open_shoot(filming: filming)
  show(tab, "Script")
  highlight(tab, 1, "Ana", "Cast")
  highlight(tab, 3, "Ben", "Cast")
  tab
}

// Marks a tear for good in the coat, whatever the word would suggest.
pub fn tear_the_coat(tab: BrowserTab, scene: Int, text: Str) {
  tab.click(word(scene, text))
  tab.type("Item that changes", "Coat")
  tab.type("What happens to it", "torn")
  tab.click("Mark it")
}

pub fn toggle_filmed(tab: BrowserTab, numbers: [Int]) {
  show(tab, "Filming")
  for number in numbers { tab.click("Filmed scene {number}") }
}

// What each scene's sheet lists, in the script's order, with the notes.
pub fn all_sheets(tab: BrowserTab) -> List<Text> {
  show(tab, "Sheets")
  tab.type("Sheets to print", "All scenes")
  List.filled_by(tab.count(css(".slate")), at => tab.texts(css("#sheet-{at} .need")).join(" | "))
}

// The numbers of the scenes whose boxes are ticked, which have to be the dimmed ones.
pub fn crossed_off(tab: BrowserTab) -> List<Text> {
  show(tab, "Filming")
  ticked = tab.texts(css(".strip-number")).filter(it => tab.is_checked("Filmed scene {it}"))
  expect tab.texts(css(".dimmed .strip-number")) == ticked
  ticked
}

// Those numbers, and then the screen's count of them.
pub fn progress(tab: BrowserTab) -> (Text, Text) {
  (crossed_off(tab).join(" "), tab.texts(css(".progress")).join(""))
}

// What each toast says, without its button. All of them have to be warnings.
pub fn warnings(tab: BrowserTab) -> List<Text> {
  expect tab.count(css(".toast:not([data-kind=warning])")) == 0
  tab.texts(css(".toast")).map(it => Text(it.trim_suffix(" ×")))
}

// An item's line on each sheet that has it, after the scene's number and in the numbers' order.
pub fn lines_for(tab: BrowserTab, label: Str) -> List<Text> {
  show(tab, "Sheets")
  var found = List<Text>()
  for scene in 0..tab.count(css(".slate")) {
    number = tab.texts(css("#sheet-{scene} .slate"))[0].replace("Scene ", "")
    for line in tab.texts(css("#sheet-{scene} .need")) {
      if line.strip_prefix(label) is some(rest) { found.push("{number}{rest}") }
    }
  }

  found
}

// The choice of sheets, and then the number on each sheet.
pub fn printout(tab: BrowserTab) -> (Text, Text) {
  show(tab, "Sheets")
  sheets = tab.texts(css(".slate, #spares-sheet > header")).map(it => it.replace("Scene ", ""))
  expect tab.count(css(".paper")) == sheets.size
  expect tab.is_visible("Everything is filmed.") == sheets.is_empty()
  (tab.texts(css("select option:checked")).join(""), sheets.join(" "))
}
