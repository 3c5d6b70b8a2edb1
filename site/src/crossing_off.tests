// Crossing scenes off once they're filmed.
import test_tabs { css, open_tab }
import ./steps {
  move_up, open_copy, open_item, open_shoot, paste_screenplay, printout, progress, shoot_text, show,
  toggle_filmed,
}

with test_tabs

test "scenes that are crossed off are dimmed and counted, and no strip moves" {
  tab = open_shoot()
  strips = tab.texts(css(".strip"))
  expect tab.texts(css(".strip-number")) == ["2", "3", "4", "1", "5"]
  expect progress(tab) == ("", "")
  toggle_filmed(tab, [2, 3])
  expect progress(tab) == ("2 3", "2 of 5 filmed")
  expect tab.texts(css(".strip")) == strips and tab.is_visible("1 spare needed")
  toggle_filmed(tab, [1])
  expect tab.texts(css(".strip")) == strips.map(it => it.replace(" Spare 1", ""))
  toggle_filmed(tab, [2, 1, 3])
  expect progress(tab) == ("", "")
}

test "the boxes work by keyboard alone, and crossing off or clearing takes one Undo" {
  tab = open_shoot()
  tab.focus("As the story goes")
  for number in [2, 3] {
    for _ in 0..2 { tab.press("tab") }  // The strip's handle comes first.
    expect tab.is_focused("Filmed scene {number}")
    tab.press("space")
  }

  tab.press("ctrl+z")
  expect tab.is_visible("1 of 5 filmed") and not tab.is_checked("Filmed scene 3")
  tab.press("ctrl+shift+z")
  expect tab.is_visible("2 of 5 filmed") and tab.is_checked("Filmed scene 3")
  tab.press("space")
  expect progress(tab) == ("2", "1 of 5 filmed")
  expect printout(tab) == ("Still to film", "3 4 1 5 SPARES TO ORDER: 1")
  tab.click("Undo")
  expect progress(tab) == ("2 3", "2 of 5 filmed")
}

test "a click on a box's word ticks it even if the mouse slips, and moves no strip" {
  tab = open_shoot()
  box = css(".stripboard > li:nth-child(3) .filmed-box")
  before = tab.bounding_box(box)
  tab.point_at(box, 40.0, 14.0)
  tab.pointer_down()
  tab.point_at(box, 40.0 + each(0.0, 10.0), 14.0)
  tab.pointer_up()
  expect progress(tab) == ("4", "1 of 5 filmed") and tab.bounding_box(box) == before
}

test "a scene stays crossed off when an order or an item changes" {
  tab = open_shoot()
  toggle_filmed(tab, [3])
  move_up(tab, "main", "EXT. ROAD - DAY", 1)
  expect tab.texts(css(".strip-number")) == ["3", "2", "4", "1", "5"]
  expect progress(tab) == ("3", "1 of 5 filmed")
  tab.click("As the story goes")
  show(tab, "Script")
  tab.click("Unmark Coat torn")
  show(tab, "Continuity")
  tab.click("Place flashbacks")
  expect tab.count(css("dialog .strip")) == 5 and tab.count(css("dialog :is(input, .dimmed)")) == 0
  move_up(tab, "dialog", "EXT. ROAD - DAY", 2)
  tab.click("Done")
  expect progress(tab) == ("3", "1 of 5 filmed")
}

test "with nothing crossed off, Sheets opens on all the scenes" {
  tab = open_shoot()
  expect printout(tab) == ("All scenes", "2 3 4 1 5 SPARES TO ORDER: 1")
  expect tab.texts(css("#sheet-1 .place")) == ["1 of 5"]
  tab.type("Sheets to print", "Still to film")
  expect printout(tab) == ("Still to film", "2 3 4 1 5 SPARES TO ORDER: 1")
}

test "Sheets opens on what's still to film, and a filmed scene's sheet says that it is" {
  tab = open_shoot()
  toggle_filmed(tab, [2, 3])
  expect printout(tab) == ("Still to film", "4 1 5 SPARES TO ORDER: 1")
  expect tab.texts(css(".place")) == ["3 of 5", "4 of 5", "5 of 5"]
  expect tab.texts(css("#sheet-0 .need"))
    == ["Coat intact Spare 1 Original is already torn, from scene 4."]
  tab.type("Sheets to print", "All scenes")
  expect printout(tab) == ("All scenes", "2 3 4 1 5 SPARES TO ORDER: 1")
  expect tab.texts(css(".place"))
    == ["1 of 5 · Filmed", "2 of 5 · Filmed", "3 of 5", "4 of 5", "5 of 5"]
  tab.type("Sheets to print", "Scene 3")
  expect printout(tab) == ("Scene 3", "3") and tab.texts(css(".place")) == ["2 of 5 · Filmed"]
}

test "once everything is filmed there's no sheet still to film, not even for the spares" {
  tab = open_shoot()
  has_spare = each(false, true)
  if not has_spare {
    show(tab, "Script")
    open_item(tab, "Coat")
    tab.click("Delete this item")
  }

  spares = if has_spare { " SPARES TO ORDER: 1" } else { "" }
  toggle_filmed(tab, [2, 3, 4, 1])
  expect printout(tab) == ("Still to film", "5{spares}")
  toggle_filmed(tab, [5])
  expect progress(tab) == ("2 3 4 1 5", "5 of 5 filmed")
  expect printout(tab) == ("Still to film", "") and tab.is_visible("Everything is filmed.")
  tab.type("Sheets to print", "All scenes")
  expect printout(tab) == ("All scenes", "2 3 4 1 5{spares}")
}

test "what's crossed off is kept in the browser and in a copy, but not in a new screenplay" {
  tab = open_shoot()
  toggle_filmed(tab, [2, 3])
  tab.reload()
  expect progress(tab) == ("2 3", "2 of 5 filmed")

  tab.click("Screenplay menu")
  tab.click("Save a copy")
  other = open_tab("/", browser: "laptop")
  expect progress(other) == ("", "")
  open_copy(other, tab.downloads()[0].body)
  expect progress(other) == ("2 3", "2 of 5 filmed")

  paste_screenplay(tab, shoot_text())
  expect progress(tab) == ("", "")
}

// The page saved this before it had Filmed boxes. Ana wears the coat from scene 1 to 5.
const older_work: Str = embed "saved_in_version_3/worn_coat.json"

test "older work opens with nothing crossed off, and with its stretches" {
  tab = open_shoot()
  toggle_filmed(tab, [2, 3])
  if each("file", "browser") == "file" {
    open_copy(tab, older_work.bytes)
  } else {
    tab.store(:unsent, "breakdown", older_work)
    tab.reload()
  }

  expect progress(tab) == ("", "")
  expect printout(tab) == ("All scenes", "2 3 4 1 5 SPARES TO ORDER: 1")
  expect tab.texts(css("#sheet-4 .need")) == ["ANA", "Coat torn Original Worn by ANA."]
}

test "a copy that crosses off a scene that it doesn't have is refused" {
  tab = open_tab("/")
  scene = each(4, 5)
  open_copy(tab, older_work.replace(`"story"`, `"filmed":[` + "{scene}" + `],"story"`).bytes)
  expect tab.is_visible("That file isn't a saved breakdown.") == (scene == 5)
}
