import test_tabs { css, open_tab }
import ./steps { open_thaw, show }

with test_tabs

test "the chart shows the same conditions in either order" {
  tab = open_tab("/")
  show(tab, "Continuity")
  letter = css("tbody tr:nth-child(4) > *")
  expect tab.texts(css("thead th"))[1..9] == [5, 1, 2, 3, 4, 6, 7, 8].map(n => "Scene {n}")
  expect tab.texts(letter).join("|")
    == "Letter|intact Spare 1|intact Spare 1||intact|intact Spare 1|intact → destroyed|||1"

  // Fog is in scenes 2 and 7, which are the third and seventh in the story.
  fog = List.filled_by(8, at => tab.count(css("tbody tr:nth-child(9) > :nth-child({at + 2}) .bar")))
  expect fog == [0, 0, 1, 0, 0, 0, 1, 0]
  expect tab.texts(css(".band .destroyed")) == ["→ destroyed"]
  tab.click("Filming order")
  expect tab.texts(css("thead th"))[1..9] == [2, 7, 3, 6, 4, 1, 8, 5].map(n => "Scene {n}")
  expect tab.texts(letter).join("|")
    == "Letter|||intact|intact → destroyed|intact Spare 1|intact Spare 1||intact Spare 1|1"
  tab.click("Letter")
  expect tab.value("Name on the sheets") == "Letter"
}

test "an empty chart says how to fill it" {
  tab = open_thaw()
  show(tab, "Continuity")
  expect tab.is_visible("Highlight something in the script, and it will show here.")
}
