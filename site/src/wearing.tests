// What the sheets say of an item that someone wears or carries.
import test_tabs { BrowserTab, css }
import ./rules/coat_story { coat_story, with_the_coat_worn }
import ./steps { move_up, open_item, open_saved, show, toggle_needed }

with test_tabs

// An item's line on each sheet that has it, after the scene's number and in the numbers' order.
fn lines(tab: BrowserTab, label: Str) -> List<Text> {
  show(tab, "Sheets")
  var found = List<Text>()
  for scene in 0..tab.count(css(".slate")) {
    number = tab.texts(css("#sheet-{scene} .slate"))[0].replace("Scene ", "")
    for line in tab.texts(css("#sheet-{scene} .need")) {
      if line.strip_prefix(label) is some(rest) { found.push("{number}{rest}") }
    }
  }

  found
}

fn sheets_with(tab: BrowserTab, label: Str) -> Text {
  lines(tab, label).map(line => Text(line.cut(' ').0)).join(" ")
}

fn spares(tab: BrowserTab) -> List<Text> { tab.texts(css("[role=tab] .spare-tag")) }

const worn_coat: List<Text> = [
  "1 intact Original Worn by ANA.",
  "2 intact Spare 1 Worn by ANA. Original is already torn, from scene 4.",
  "4 intact → torn Original Worn by ANA. Gets torn for good in this scene.",
  "5 torn Original Worn by ANA.",
]

test "an untick beats a stretch until it's ticked again, and the coat goes only where Ana does" {
  tab = open_saved(with_the_coat_worn())
  toggle_needed(tab, "Coat", 2)
  expect sheets_with(tab, "Coat") == "1 4 5" and spares(tab) == []
  show(tab, "Script")
  toggle_needed(tab, "Coat", 2)
  expect lines(tab, "Coat") == worn_coat and spares(tab) == ["1 spare"]

  show(tab, "Script")
  for scene in [2, 4] { toggle_needed(tab, "ANA", scene) }
  expect lines(tab, "Coat") == [
    "1 intact Worn by ANA.",
    "4 intact → torn Gets torn for good in this scene.",
    "5 torn Worn by ANA.",
  ]
  expect spares(tab) == []
}

test "a new name brings an item where a tick was taken back, but not where a stretch was unticked" {
  is_worn = each(false, true)
  tab = open_saved(if is_worn { with_the_coat_worn() } else { coat_story() })
  open_item(tab, "Coat")
  if not is_worn { tab.click("Needed in scene 2") }
  tab.click("Needed in scene 2")
  tab.type("Names in the screenplay", "ice,")
  expect tab.is_checked("Needed in scene 2") == not is_worn
}

test "a stretch follows the story order, whichever of its ends comes first" {
  tab = open_saved(with_the_coat_worn())
  (heading, places, expected) = each(
    (
      "EXT. LAKE - DAY",
      1,
      [
        "1 intact Worn by ANA.",
        "4 intact → torn Worn by ANA. Gets torn for good in this scene.",
        "5 torn Worn by ANA.",
      ].map(line => Text(line)),
    ),
    (
      "EXT. STATION - DAY",
      5,
      worn_coat + ["7 intact Spare 1 Worn by ANA. Original is already torn, from scene 4."],
    ),
    (
      "INT. CAFE - NIGHT",
      4,
      [
        "1 intact Original Worn by ANA.",
        "4 intact → torn Original Gets torn for good in this scene.",
        "5 intact Spare 1 Worn by ANA. Original is already torn, from scene 4.",
      ].map(line => Text(line)),
    ),
  )
  show(tab, "Continuity")
  tab.click("Place flashbacks")
  move_up(tab, "dialog", heading, places)
  tab.click("Done")
  expect lines(tab, "Coat") == expected
  expect spares(tab) == if places == 1 { [] } else { ["1 spare"] }
}
