import test_tabs { css, open_tab }
import ./rules/breakdown { Breakdown }
import ./rules/plain_sheets { Beat, PlainStretch, breakdown_of, work_out }
import ./steps { open_marked_thaw, open_saved, open_thaw, show, word }

with test_tabs

test "a sheet lists each item once, in its condition, with the copy to use" {
  tab = open_tab("/")
  show(tab, "Sheets")
  expect tab.texts(css("#sheet-3 .place")) == ["5 of 8"]
  expect tab.texts(css("#sheet-3 .cast .need")) == ["MARA soaked", "JUNE"]
  expect tab.texts(css("#sheet-3 .prop .need > *")) == [
    "Letter intact Spare 1",
    "Original is already destroyed, from scene 6.",
    "Storm lantern intact → broken Spare 1",
    "Carried by MARA.",
    "Original is already broken, from scene 7.",
    "Gets broken for good in this scene.",
  ]
  expect tab.texts(css("#sheet-3 .costume .need"))
    == ["Yellow raincoat torn, soaked Original", "Captain's cap Worn by JUNE."]
  expect tab.texts(css("#sheet-3 .effect")) == ["Effects None"]
  expect tab.texts(css("#sheet-7 .prop .need")) == ["Storm lantern broken Original", "Teapot"]
}

test "in the sample, June wears her cap from scene 3 on, and Mara has the lantern on the jetty" {
  tab = open_tab("/")
  show(tab, "Sheets")
  for scene in 1..=8 {
    cap = tab.texts(css("#sheet-{scene - 1} .need")).filter(line => line.starts_with("Captain"))
    expect cap == if scene is 3 | 4 | 6 | 7 | 8 { ["Captain's cap Worn by JUNE."] } else { [] }
  }

  expect tab.texts(css("#sheet-2 .prop .need"))[1]
    == "Storm lantern intact Spare 1 Carried by MARA. Original is already broken, from scene 7."
  expect tab.is_visible("SPARES TO ORDER: 4")
}

test "the printout has the sheets in filming order, or just the one that's chosen" {
  tab = open_tab("/")
  show(tab, "Sheets")
  expect tab.is_visible("Print") and tab.is_visible("Undo")
  tab.set_printing(true)
  expect tab.texts(css(".slate")) == [2, 7, 3, 6, 4, 1, 8, 5].map(number => "Scene {number}")
  expect tab.is_visible("SPARES TO ORDER: 4")
  expect not tab.is_visible("Print") and not tab.is_visible("Undo")
  tab.set_printing(false)
  tab.type("Sheets to print", "Scene 3")
  expect tab.texts(css(".paper h3")) == ["EXT. JETTY - DUSK"]
}

test "a sheet warns of an item that the story has already destroyed" {
  tab = open_marked_thaw()
  tab.click(word(3, "coat"))
  tab.type("What happens to it", "destroyed")
  tab.click("Mark it")
  show(tab, "Sheets")
  expect tab.texts(css("#sheet-2 .need small"))
    == ["Gets torn for good, then destroyed in this scene."]
  expect tab.texts(css("#sheet-3 .need"))
    == ["Coat destroyed It's destroyed earlier in the story. Bring what's left of it."]
}

test "with nothing highlighted, each scene still has a sheet" {
  tab = open_thaw()
  show(tab, "Sheets")
  expect tab.count(css(".paper")) == 4 and tab.count(css(".need")) == 0
}

test "the page draws any breakdown's sheets as a crew works them out" (
  beats: [Beat; 12],
  stretches: [PlainStretch?; 3],
  seed: u8,
) {
  given = stretches.filter_map(stretch => stretch)
  breakdown = breakdown_of(beats, seed, stretches: given)
  plain = work_out(beats, breakdown, stretches: given)
  tab = open_saved(breakdown)
  show(tab, "Sheets")
  tab.type("Sheets to print", "All scenes")
  for scene, sheet in plain.sheets { expect tab.texts(css("#sheet-{scene} .need")) == sheet }
  expect tab.texts(css(".slate")) == breakdown.filming.map(scene => "Scene {scene + 1}")
  expect tab.is_visible("SPARES TO ORDER: {plain.spares}") == (plain.spares > 0)
}

test "whichever scenes are crossed off, just the others are still to film, in filming order" {
  var breakdown = Breakdown { ..breakdown_of([], 0), filming: [2, 0, 3, 1], filmed: [] }
  var left = List<Text>()
  for scene in copy breakdown.filming {
    if each(false, true) { breakdown.filmed.push(scene) } else { left.push("Scene {scene + 1}") }
  }

  tab = open_saved(breakdown)
  show(tab, "Sheets")
  expect tab.texts(css(".slate")) == left
}
