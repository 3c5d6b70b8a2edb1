// What a person does on the page, for the page tests to share.
import test_tabs { BrowserTab, open_tab }

pub const thaw = """
  THAW

  INT. HUT - DAY
  Ana buttons her red coat. A fine coat.

  EXT. LAKE - DAY
  The ice gives, and drenches Ana and the parka.

  EXT. WOODS - NIGHT
  A branch rips the coat.

  INT. HUT - NIGHT
  BEN
  Whose coat is this?
  """

pub fn paste_screenplay(tab: BrowserTab, text: Str) {
  tab.click("Screenplay menu")
  tab.click("New screenplay…")
  tab.paste("Screenplay text", text)
  tab.click("Split into scenes")
}

pub fn open_thaw() -> BrowserTab {
  tab = open_tab("/")
  paste_screenplay(tab, thaw)
  tab
}
