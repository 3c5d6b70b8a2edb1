// What the sheets say once a marked-up screenplay has been rewritten.
import test_tabs { css }
import ./steps { highlight, open_with, rewrite, show, toggle_needed }

with test_tabs

test "a coat that was unticked while it was only talked of is back on the sheet once it's worn" {
  tab = open_with(
    "INT. HUT - DAY\n\nAna buttons her coat.\n\nINT. CAFE - DAY\n\nAna sits with Ben.\n\nBEN\nWhere is your coat?"
  )
  highlight(tab, 1, "coat", "Costume")
  toggle_needed(tab, "Coat", 2)
  show(tab, "Sheets")
  rewrite(tab, "sits", "eats")
  expect tab.count(css("#sheet-1 .need")) == 0 and tab.count(css(".toast")) == 0

  rewrite(tab, "with Ben.", "with Ben, in her coat.")
  expect tab.texts(css("#sheet-1 .need")) == ["Coat"]
  expect tab.has_text(
    css(".toast"),
    "Check these items, which were unticked but are named in new sentences: Coat in scene 2.",
  )

  tab.click("Undo")
  expect tab.count(css("#sheet-1 .need")) == 0
  expect tab.texts(css("#sheet-1 .opening")) == ["Ana eats with Ben."]
}
