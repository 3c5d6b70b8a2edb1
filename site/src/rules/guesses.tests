import ./mentions { find_mentions }
import ./scenes { read_scenes }
import ./script { Script }

test "a change is guessed to be to what's picked, or else to the nearest thing" {
  var catalog = Catalog {}
  catalog.add("Ana", :cast)
  catalog.add("hat", :costume)
  catalog.add("vase", :prop)
  scenes = read_scenes(Script.read("INT. HUT\nHat in her hand, Ana smashes the vase."))
  mentions = find_mentions(scenes, catalog)[0]
  expect likely_item(Passage.word(0, 1, 4), mentions, catalog) == catalog.owner_of("Ana")
  expect likely_item(Passage.word(0, 1, 5), mentions, catalog) == catalog.owner_of("vase")
  expect likely_item(Passage.word(0, 1, 5), [], catalog) is none
}

test "each flashback is pointed out until it has been moved" {
  text = "INT. A\nINT. B - FLASHBACK\nINT. A - END OF FLASHBACK\nINT. C (FLASHBACK)"
  scenes = read_scenes(Script.read(text))
  expect unplaced_flashback(scenes, [0, 1, 2, 3]) == 1
  expect unplaced_flashback(scenes, [1, 0, 2, 3]) == 3
  expect unplaced_flashback(scenes, [1, 3, 0, 2]) is none
}
