// What a person does on the page, for the page tests to share.
import test_tabs { BrowserTab, css, open_tab }

pub const thaw = """
  THAW

  INT. HUT - DAY
  Ana buttons her red coat. A fine coat.

  EXT. LAKE - DAY
  The ice gives, and drenches Ana and the parka.

  EXT. WOODS - NIGHT
  A branch rips the coat.

  INT. HUT - NIGHT
  BEN
  Whose coat is this?
  """

pub fn paste_screenplay(tab: BrowserTab, text: Str) {
  tab.click("Screenplay menu")
  tab.click("New screenplay…")
  tab.paste("Screenplay text", text)
  tab.click("Split into scenes")
}

pub fn open_thaw() -> BrowserTab {
  tab = open_tab("/")
  paste_screenplay(tab, thaw)
  tab
}

// A word that's in a scene just once. Scenes are numbered from 1 here, as they are on the page.
pub fn word(scene: Int, text: Str) -> Text { css("#scene-{scene - 1} .word", text: text) }

pub fn highlight(tab: BrowserTab, scene: Int, text: Str, category: Str) {
  tab.click(word(scene, text))
  tab.click(css("#pen-box button", text: category))
}

pub fn pick_item(tab: BrowserTab, field: Str, search: Str) {
  tab.type(field, search)
  tab.press("enter")
}
