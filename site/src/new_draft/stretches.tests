// What a new draft does with who wears or carries an item.
import test_tabs { css }
import ../rules/coat_story { coat_story, with_the_coat_worn }
import ../steps {
  add_stretch, all_sheets, crossed_off, lines_for, open_item, open_saved, open_shoot_with_cast,
  redraft, rewrite, show, toggle_filmed, warnings,
}
import ../wearing { worn_coat }

with test_tabs

test "a stretch takes in a scene that's added, and both halves of an end that's split" {
  tab = open_saved(with_the_coat_worn())
  rewrite(tab, "3 EXT. ROAD", "2A EXT. BRIDGE - DAY\n\nAna crosses.\n\n3 EXT. ROAD")
  expect lines_for(tab, "Coat")[2]
    == "2A intact Spare 1 Worn by ANA. Original is already torn, from scene 4."
  tab.click("Undo")
  rewrite(tab, "Ana pays", "5A INT. LOBBY - NIGHT\n\nAna pays")
  expect lines_for(tab, "Coat") == worn_coat + ["5A torn Original Worn by ANA."]
  expect warnings(tab) == []
}

// The screenplay from one scene's heading up to another's.
fn scenes_between(from: Str, to: Str) -> Text {
  text = coat_story().script.text()
  text[(text.find_bytes(from) else 0)..(text.find_bytes(to) else 0)]
}

test "a stretch whose last scene is cut ends sooner, and is named" {
  tab = open_saved(with_the_coat_worn())
  rewrite(tab, scenes_between("5 INT.", "6 INT."), "")
  expect warnings(tab)
    == ["Check these stretches, which have had an end cut: Coat, worn by ANA from scene 1 to 4."]
  expect lines_for(tab, "Coat") == worn_coat[..3]
  tab.click("Undo")
  expect lines_for(tab, "Coat") == worn_coat
}

test "a stretch whose scenes are all cut is named beside the lost tear" {
  tab = open_saved(with_the_coat_worn())
  rewrite(tab, scenes_between("1 INT.", "6 INT."), "")
  expect warnings(tab).sorted() == [
    "These marks went with their words: Coat torn in scene 4.",
    "These stretches went with their scenes: Coat, worn by ANA from scene 1 to 5.",
  ]
  expect lines_for(tab, "Coat") == []
}

test "a stretch ends in the scene that its last is joined to, which also has that one's tear" {
  tab = open_shoot_with_cast(filming: [3, 0, 1, 2, 4])
  add_stretch(tab, "Coat", "ANA", "1 HUT", "4 WOODS")
  toggle_filmed(tab, [2, 3])
  redraft(tab, [("3 EXT. ROAD - DAY", ""), ("4 EXT. WOODS - DAY", "")])
  expect tab.texts(css(".strip-number")) == ["1", "2", "5"] and crossed_off(tab) == []
  expect tab.is_visible("No spares needed")
  expect warnings(tab)
    == ["Check these joined scenes, which aren't crossed off, since only part was filmed: scene 2."]
  expect all_sheets(tab)[1]
    == "ANA | BEN | Coat intact → torn Worn by ANA. Gets torn for good in this scene."
  show(tab, "Script")
  open_item(tab, "Coat")
  expect tab.texts(css(".stretch span")) == ["Worn by ANA from scene 1 to 2"]
}
