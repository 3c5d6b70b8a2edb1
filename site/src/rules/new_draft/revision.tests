import random
import ../sample { sample }
import ./small_scripts { marked_words }

fn rewritten(from: Str, to: Str) -> Revision {
  revise(sample(), Script.read(sample().script.text().replace(from, to)))
}

expect revise(sample(), sample().script) == Revision { breakdown: sample(), warnings: [] }

test "a new scene is filmed last, and isn't drawn into the flashback that it follows" {
  revised = rewritten("Tomorrow.", "Tomorrow.\nEXT. SEA - NIGHT\nWaves.").breakdown
  expect revised.story == [4, 0, 1, 2, 3, 5, 6, 7, 8]
  expect revised.filming == [1, 7, 2, 6, 3, 0, 8, 4, 5]
  expect revised.catalog.items[revised.catalog.owner_of("letter") else 0].left_out_of == [8]
  expect marked_words(revised) == marked_words(sample())
}

test "a mark follows its words through a new heading and a new paragraph" {
  revised = rewritten("CLIFF PATH - DAY", "MOOR - DAWN\nSheep.\n\nMore sheep.").breakdown
  expect marked_words(revised) == marked_words(sample()) and revised.filming == sample().filming
}

expect rewritten("rips", "spares").named(:lost_mark) == ["Yellow raincoat torn in scene 2"]

test "however scenes are cut and shuffled, each mark is on its word or is reported" (seed: u8) {
  earlier = sample()
  var rng = random.new(seed), scenes = copy earlier.script.scenes
  rng.shuffle(edit scenes)
  scenes.truncate(rng.below(9))
  script = Script { front: [], scenes }
  revision = revise(earlier, script)
  surviving = marked_words(earlier).filter(word => script.text().contains(" {word}"))
  expect marked_words(revision.breakdown) == surviving
  expect revision.named(:lost_mark).size == marked_words(earlier).size - surviving.size
}
