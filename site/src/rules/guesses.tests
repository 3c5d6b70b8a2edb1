import ./mentions { find_mentions }
import ./scenes { read_scenes }
import ./script { Script }

test "a change is guessed to be to what's picked, or else to the nearest thing" {
  var catalog = Catalog {}
  catalog.add("Ana", :cast)
  catalog.add("hat", :costume)
  catalog.add("vase", :prop)
  scenes = read_scenes(Script.read("INT. HUT\nHat in her hand, Ana smashes the vase."))
  mentions = find_mentions(scenes, catalog)[0]
  expect likely_item(Passage.word(0, 1, 4), mentions, catalog) == catalog.owner_of("Ana")
  expect likely_item(Passage.word(0, 1, 5), mentions, catalog) == catalog.owner_of("vase")
  expect likely_item(Passage.word(0, 1, 5), [], catalog) is none
}
