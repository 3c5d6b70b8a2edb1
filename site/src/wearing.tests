// What the sheets say of an item that someone wears or carries.
import test_tabs { BrowserTab, css, open_tab }
import ./rules/coat_story { coat_story, with_the_coat_worn }
import ./steps {
  add_stretch, highlight, lines_for, move_up, open_copy, open_item, open_saved, pick_item, show,
  toggle_needed, word,
}

with test_tabs

fn sheets_with(tab: BrowserTab, label: Str) -> Text {
  lines_for(tab, label).map(line => Text(line.cut(' ').0)).join(" ")
}

fn spares(tab: BrowserTab) -> List<Text> { tab.texts(css("[role=tab] .spare-tag")) }

pub const worn_coat: List<Text> = [
  "1 intact Original Worn by ANA.",
  "2 intact Spare 1 Worn by ANA. Original is already torn, from scene 4.",
  "4 intact → torn Original Worn by ANA. Gets torn for good in this scene.",
  "5 torn Original Worn by ANA.",
]

fn add_the_coats_stretch(tab: BrowserTab) { add_stretch(tab, "Coat", "ANA", "1 HUT", "5 CAFE") }

test "a stretch brings the coat wherever Ana is, at the cost of a spare, until one Undo" {
  tab = open_saved(coat_story())
  expect tab.texts(css(".item-row")).has("Coat 2 scenes") and spares(tab) == []
  add_the_coats_stretch(tab)
  expect tab.texts(css(".item-row")).has("Coat 1 spare 4 scenes")
  expect lines_for(tab, "Coat") == worn_coat and tab.is_visible("SPARES TO ORDER: 1")
  show(tab, "Continuity")
  expect tab.texts(css("tbody tr:nth-child(4) > *")).join("|")
    == "Coat|intact|intact Spare 1||intact → torn|torn|||1"
  show(tab, "Filming")
  expect tab.texts(css(".strip"))[2] == "2 EXT. LAKE - DAY Coat intact Spare 1"
  tab.click("Undo")
  expect sheets_with(tab, "Coat") == "1 4" and spares(tab) == []
}

test "a letter that's handed over is listed once, and is carried no further than its burning" {
  tab = open_saved(coat_story())
  add_stretch(tab, "Letter", "BEN", "5 CAFE", "the end")
  add_stretch(tab, "Letter", "ANA", "1 HUT", "5 CAFE")
  carried: List<Text> = [
    "1 intact Carried by ANA.",
    "2 intact Carried by ANA.",
    "4 intact Carried by ANA.",
    "5 intact Carried by ANA and BEN.",
    "6 intact → destroyed Carried by BEN. Gets destroyed in this scene.",
  ]
  expect lines_for(tab, "Letter") == carried

  show(tab, "Script")
  tab.click("Unmark Letter destroyed")
  expect lines_for(tab, "Letter")[4..] == ["6 Carried by BEN.", "7 Carried by BEN."]
  tab.click("Undo")
  show(tab, "Script")
  toggle_needed(tab, "Letter", 7)
  expect lines_for(tab, "Letter")
    == carried + ["7 destroyed It's destroyed earlier in the story. Bring what's left of it."]
}

test "an untick beats a stretch that's added later, whether the scene was named or ticked" {
  tab = open_saved(coat_story())
  for scene in [1, 2, 2] { toggle_needed(tab, "Coat", scene) }
  add_the_coats_stretch(tab)
  expect sheets_with(tab, "Coat") == "4 5"
}

test "an untick beats a stretch until it's ticked again, and the coat goes only where Ana does" {
  tab = open_saved(with_the_coat_worn())
  toggle_needed(tab, "Coat", 2)
  expect sheets_with(tab, "Coat") == "1 4 5" and spares(tab) == []
  show(tab, "Script")
  toggle_needed(tab, "Coat", 2)
  expect lines_for(tab, "Coat") == worn_coat and spares(tab) == ["1 spare"]

  show(tab, "Script")
  for scene in [2, 4] { toggle_needed(tab, "ANA", scene) }
  expect lines_for(tab, "Coat") == [
    "1 intact Worn by ANA.",
    "4 intact → torn Gets torn for good in this scene.",
    "5 torn Worn by ANA.",
  ]
  expect spares(tab) == []
}

test "a new name brings an item where a tick was taken back, but not where a stretch was unticked" {
  is_worn = each(false, true)
  tab = open_saved(if is_worn { with_the_coat_worn() } else { coat_story() })
  open_item(tab, "Coat")
  if not is_worn { tab.click("Needed in scene 2") }
  tab.click("Needed in scene 2")
  tab.type("Names in the screenplay", "ice,")
  expect tab.is_checked("Needed in scene 2") == not is_worn
}

test "a stretch follows the story order, whichever of its ends comes first" {
  tab = open_saved(with_the_coat_worn())
  (heading, places, expected) = each(
    (
      "EXT. LAKE - DAY",
      1,
      [
        "1 intact Worn by ANA.",
        "4 intact → torn Worn by ANA. Gets torn for good in this scene.",
        "5 torn Worn by ANA.",
      ].map(line => Text(line)),
    ),
    (
      "EXT. STATION - DAY",
      5,
      worn_coat + ["7 intact Spare 1 Worn by ANA. Original is already torn, from scene 4."],
    ),
    (
      "INT. CAFE - NIGHT",
      4,
      [
        "1 intact Original Worn by ANA.",
        "4 intact → torn Original Gets torn for good in this scene.",
        "5 intact Spare 1 Worn by ANA. Original is already torn, from scene 4.",
      ].map(line => Text(line)),
    ),
  )
  show(tab, "Continuity")
  tab.click("Place flashbacks")
  move_up(tab, "dialog", heading, places)
  tab.click("Done")
  expect lines_for(tab, "Coat") == expected
  expect spares(tab) == if places == 1 { [] } else { ["1 spare"] }
}

const join_field = "Join with an item that's the same thing…"

fn gone(stretch: Str) -> Text {
  "These stretches have gone, since each needs one of the cast and a costume or a prop: {stretch}."
}

test "a person who's joined keeps the coat, and one who's deleted loses it until Undo" {
  tab = open_saved(with_the_coat_worn())
  highlight(tab, 3, "nurse", "Cast")
  open_item(tab, "NURSE")
  pick_item(tab, join_field, "Ana")
  tab.click("Close")
  expect tab.count(css(".toast")) == 0
  joined = lines_for(tab, "Coat")
  expect joined[2] == "3 intact Spare 1 Worn by NURSE. Original is already torn, from scene 4."
  expect sheets_with(tab, "Coat") == "1 2 3 4 5"

  show(tab, "Script")
  open_item(tab, "NURSE")
  tab.click("Delete this item")
  expect tab.is_visible(gone("Coat, worn by NURSE from scene 1 to 5"))
  expect sheets_with(tab, "Coat") == "1 4"
  tab.click("Undo")
  expect lines_for(tab, "Coat") == joined
}

test "a stretch is named as it was, whichever way a join or a new category ends it" {
  tab = open_saved(with_the_coat_worn())
  (label, field, choice) = each(
    ("ANA", "Category", "Prop"),
    ("Coat", "Category", "Effect"),
    ("Coat", "Category", "Cast"),
    ("BEN", join_field, "coat"),
    ("Letter", join_field, "Ana"),
    ("Coat", join_field, "Ana"),
  )
  open_item(tab, label)
  if field == join_field { pick_item(tab, field, choice) } else { tab.type(field, choice) }
  tab.click("Close")
  expect tab.count(css(".toast")) == 1
    and tab.is_visible(gone("Coat, worn by ANA from scene 1 to 5"))
  show(tab, "Sheets")
  expect not tab.has_text(css("main"), " by ANA")
  tab.click("Undo")
  expect lines_for(tab, "Coat") == worn_coat
}

test "a costume that becomes a prop is carried" {
  tab = open_saved(with_the_coat_worn())
  open_item(tab, "Coat")
  tab.type("Category", "Prop")
  tab.click("Close")
  expect lines_for(tab, "Coat") == worn_coat.map(line => line.replace("Worn", "Carried"))
  expect tab.count(css(".toast")) == 0
}

test "erasing a person's last name ends their stretch, and says so" {
  tab = open_saved(with_the_coat_worn())
  tab.click(word(2, "Ana"))
  tab.click("Erase this name")
  expect tab.is_visible(gone("Coat, worn by ANA from scene 1 to 5"))
  expect sheets_with(tab, "Coat") == "1 4"
}

// The page saved this before it had stretches. The coat is also ticked in scene 7.
const older_work: Str = embed "saved_in_version_3/coat.json"

test "older work opens with no stretch, and one that's added is kept in the browser and in a copy" {
  tab = open_tab("/")
  if each("file", "browser") == "file" {
    open_copy(tab, older_work.bytes)
  } else {
    tab.store(:unsent, "breakdown", older_work)
    tab.reload()
  }

  expect lines_for(tab, "Coat")
    == ["1 intact", "4 intact → torn Gets torn for good in this scene.", "7 torn"]
  show(tab, "Script")
  add_the_coats_stretch(tab)
  tab.reload()
  expect lines_for(tab, "Coat") == worn_coat + ["7 torn Original"]

  tab.click("Screenplay menu")
  tab.click("Save a copy")
  other = open_tab("/", browser: "laptop")
  open_copy(other, tab.downloads()[0].body)
  expect lines_for(other, "Coat") == worn_coat + ["7 torn Original"]
}
