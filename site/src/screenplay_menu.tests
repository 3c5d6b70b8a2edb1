import test_tabs { css, open_tab }
import ./steps { open_marked_thaw, open_thaw, show }

with test_tabs

test "a saved copy opens in another browser, but a damaged one changes nothing" {
  tab = open_marked_thaw()
  tab.click("Screenplay menu")
  tab.click("Save a copy")
  saved = tab.downloads()[0]
  expect saved.name == "THAW.breakdown.json"

  other = open_tab("/", browser: "laptop")
  other.add_file("cut.json", "application/json", saved.body[..100])
  other.add_file("whole.json", "application/json", saved.body)
  other.click("Screenplay menu")
  other.click("Open a saved copy…")
  other.drop_files(css(".drop-zone"), ["cut.json"])
  expect other.is_visible("That file isn't a saved breakdown.") and other.count(css(".scene")) == 8
  other.drop_files(css(".drop-zone"), ["whole.json"])
  expect other.texts(css(".note")) == ["Coat soaked", "Coat torn for good"]
}

test "the sample replaces someone's work only if they agree" {
  tab = open_thaw()
  for (answer, title) in [("Cancel", "THAW"), ("Replace", "THE LAST FERRY")] {
    tab.click("Screenplay menu")
    tab.click("Open the sample")
    tab.click(answer)
    expect tab.texts(css("h1")) == [title]
  }
}

const old_copy: [u8] = embed "saved_in_version_1/flat.json"

test "a copy that version 1 saved opens with its mark on the same word" {
  tab = open_tab("/")
  tab.add_file("flat.json", "application/json", old_copy)
  tab.click("Screenplay menu")
  tab.click("Open a saved copy…")
  tab.drop_files(css(".drop-zone"), ["flat.json"])
  if each(false, true) { tab.reload() }
  expect tab.texts(css(".marked")) == ["drops"]
  expect tab.texts(css(".line:has(.marked) .note")) == ["Cake destroyed"]
  show(tab, "Sheets")
  expect tab.texts(css(".need p")) == ["Cake intact → destroyed"]
}

const missed_river: Str = embed "saved_in_version_2/river.json"

test "work that version 2 saved gains the scene that it missed, from a file or the browser" {
  tab = open_tab("/")
  if each("file", "browser") == "file" {
    tab.add_file("river.json", "application/json", missed_river.bytes)
    tab.click("Screenplay menu")
    tab.click("Open a saved copy…")
    tab.drop_files(css(".drop-zone"), ["river.json"])
  } else {
    tab.store(:unsent, "breakdown", missed_river)
    tab.reload()
  }

  expect tab.texts(css(".scene-number")) == ["A2", "2", "2A"]
  expect tab.texts(css(".marked")) == ["bleeds", "soaks", "dries"]
  expect tab.texts(css(".note")) == ["Shirt bloodied", "Shirt soaked", "Shirt dry and clean"]
  show(tab, "Filming")
  expect tab.texts(css(".strip")) == [
    "2A INT. BARN - NIGHT Shirt soaked, bloodied → intact",
    "A2 INT. HUT - DAY Shirt intact → bloodied",
    "2 EXT. RIVER - DAY Shirt bloodied → soaked, bloodied",
  ]
}
