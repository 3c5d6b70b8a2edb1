// The spares, once some scenes have been crossed off.
import test_tabs { css }
import ./steps {
  all_sheets, filmed_as_written, open_shoot, open_shoot_with_cast, rewrite, show, tear_the_coat,
  toggle_filmed,
}

with test_tabs

pub const on_a_spare = "Coat intact Spare 1 Original is already torn, from scene 4."
pub const the_tear = "Coat intact → torn Original Gets torn for good in this scene."

test "a tear that's crossed off out of turn calls for a spare, and moves no strip" {
  tab = open_shoot(filming: filmed_as_written)
  toggle_filmed(tab, [4])
  expect tab.is_visible("1 spare needed")
  expect tab.texts(css(".reasons li")) == ["Scene 1 needs it intact, after it's filmed torn in 4."]
  expect tab.texts(css(".strip-number")) == ["1", "2", "3", "4", "5"]
  expect tab.texts(css(".watched > span")) == ["Coat intact Spare 1", "Coat intact → torn"]
  show(tab, "Continuity")
  expect tab.texts(css(".band .spare-tag")) == ["Spare 1"]
  expect all_sheets(tab) == [on_a_spare, "", "", the_tear, ""]
  expect tab.texts(css("#sheet-0 .place")) == ["1 of 5"] and tab.is_visible("SPARES TO ORDER: 1")
  tab.click("Undo")
  show(tab, "Filming")
  expect tab.is_visible("No spares needed")
}

test "a spare outlasts a new order of the strips, once the tear is crossed off" {
  tab = open_shoot(filming: [3, 0, 1, 2, 4])
  toggle_filmed(tab, [4])
  tab.click("As the story goes")
  expect all_sheets(tab)[0] == on_a_spare
}

test "a scene that's crossed off before the tear needs no spare, though its strip is below" {
  tab = open_shoot(filming: [3, 0, 1, 2, 4])
  toggle_filmed(tab, [1])
  expect tab.is_visible("No spares needed")
}

test "a scene that's crossed off comes first on the item's card, but keeps its column in the chart" {
  tab = open_shoot_with_cast(filming: [1, 0, 2, 3, 4])
  rewrite(tab, "Ana walks on the ice.", "Ana snags the coat on the ice.")
  tear_the_coat(tab, 2, "snags")
  toggle_filmed(tab, [4])
  expect tab.is_visible("2 spares needed")
  expect tab.texts(css(".rail")) == ["Original 4", "Spare 1 2", "Spare 2 1"]
  expect tab.texts(css(".reasons li")) == [
    "Scene 2 needs it intact, after it's filmed torn ×2 in 4.",
    "Scene 1 needs it intact, after it's filmed torn in 2.",
  ]
  show(tab, "Continuity")
  tab.click("Filming order")
  expect tab.texts(css("thead th"))[1..6] == [2, 1, 3, 4, 5].map(number => "Scene {number}")
}
