import random
import ./mentions { find_mentions }
import ./scenes { read_scenes }
import ./script { Script }

test "a change is guessed to be to what's picked, or else to the nearest thing" {
  var catalog = Catalog {}
  catalog.add("Ana", :cast)
  catalog.add("hat", :costume)
  catalog.add("vase", :prop)
  scenes = read_scenes(Script.read("INT. HUT\nHat in her hand, Ana smashes the vase."))
  mentions = find_mentions(scenes, catalog)[0]
  expect likely_item(Passage.word(0, 1, 4), mentions, catalog) == catalog.owner_of("Ana")
  expect likely_item(Passage.word(0, 1, 5), mentions, catalog) == catalog.owner_of("vase")
  expect likely_item(Passage.word(0, 1, 5), [], catalog) is none
}

test "each flashback is pointed out until it has been moved" {
  text = "INT. A\nINT. B - FLASHBACK\nINT. A - END OF FLASHBACK\nINT. C (FLASHBACK)"
  scenes = read_scenes(Script.read(text))
  expect unplaced_flashback(scenes, [0, 1, 2, 3]) == 1
  expect unplaced_flashback(scenes, [1, 0, 2, 3]) == 3
  expect unplaced_flashback(scenes, [1, 3, 0, 2]) is none
}

table Part | written: Str {
  nadia    | "NADIA"
  will     | "WILL"
  sandy    | "SANDY RAND"
  doctor   | "DR. ANDRÉ"
  cop      | "COP #2"
  junior   | "BEN JR."
  singer   | "ROCK-AND-ROLL SINGER"
}

table Extension | written: Str {
  bare          | ""
  off           | " (V.O./O.S.) (cont'd)"
  aside         | " (TO WILL & NADIA AND ZOË'S DOG)"
}

table Joiner | written: Str {
  ampersand  | " & "
  tight      | "&"
  slash      | "/"
  loose      | " / "
  word       | " AND "
  wide       | "\tAND\u{a0}"
}

test "however people share a speech, each is offered once, unless they're highlighted" (
  first: Part,
  others: List<(Extension, Joiner, Part)>,
  ending: Extension,
  highlighted: List<Part>,
) {
  var cue = Text(first.written), speaking: List<Part> = [first], catalog = Catalog {}
  for (extension, joiner, part) in others {
    cue += "{extension.written}{joiner.written}{part.written}"
    if not speaking.has(part) { speaking.push(part) }
  }

  // Capitals that end in a period are a shouted sentence, and so aren't above a speech.
  if cue.cut('(').0.trim().ends_with(".") { speaking.clear() }

  for part in highlighted { catalog.add(part.written, :cast) }
  scenes = read_scenes(Script.read("INT. HUT\n{cue}{ending.written}\nFaster!"))
  expect unmarked_speakers(scenes, find_mentions(scenes, catalog))
    == speaking.filter(part => not highlighted.has(part)).map(part => Text(part.written))
}

test "the second of two flashbacks in a row is pointed out once the first has been moved" {
  scenes = read_scenes(Script.read("INT. A\nINT. B - FLASHBACK\nINT. C - FLASHBACK\nINT. D"))
  expect unplaced_flashback(scenes, [1, 0, 2, 3]) == 2
}

table Slug | heading: Str                     | is_past: Bool {
  plain    | "INT. HUT"                       | false
  before   | "FLASHBACK: INT. HUT"            | true
  after    | "INT. HUT (FLASHBACK)"           | true
  weekend  | "INT. HUT - WEEKEND FLASHBACK"   | true
  dead_end | "EXT. DEAD END - FLASHBACK"      | true
  end_of   | "INT. HUT - END OF FLASHBACK"    | false
  end      | "INT. HUT (END FLASHBACK)"       | false
  ends     | "INT. HUT - FLASHBACK ENDS"      | false
  back     | "INT. HUT - BACK FROM FLASHBACK" | false
}

test "in any story, the notice goes only when each flashback is before the present that it left" (
  slugs: [Slug; 5],
  seed: u8,
) {
  var rng = random.new(seed), story: List<Size> = List.filled_by(slugs.size, scene => scene)
  rng.shuffle(edit story)
  var present: Size? = none, late = List<Size>()
  for scene, slug in slugs {
    if not slug.is_past {
      present = scene
    } else if present is some(left) and place_in(story, scene) > place_in(story, left) {
      late.push(scene)
    }
  }

  scenes = read_scenes(Script.read(slugs.map(slug => Text(slug.heading)).join("\n")))
  expect unplaced_flashback(scenes, story) == late.first()
}

fn offered(cue: Str, highlighted: Str) -> List<Text> {
  var catalog = Catalog {}
  catalog.add(highlighted, :prop)
  scenes = read_scenes(Script.read("INT. HUT\n{cue}\nWhere to?"))
  unmarked_speakers(scenes, find_mentions(scenes, catalog))
}

test "the taxi driver is offered, though the taxi is highlighted" {
  expect offered("TAXI DRIVER", "taxi") == ["TAXI DRIVER"]
}

test "whichever words of a cue are highlighted, its speaker is offered unless all the name is" {
  name = each("OLD TAXI DRIVER", "MARA'S MOTHER", "COP #2")
  cue = name + each("", " (V.O.)", " [FILTERED]", " [ON TV] (CONT'D)")
  (all, own) = (words.split(cue).0, words.split(name).0)
  for start in 0..all.size {
    for end in start + 1..=all.size {
      expected: List<Text> = if start == 0 and end >= own.size { [] } else { [name] }
      expect offered(cue, words.phrase(all[start..end])) == expected
    }
  }
}
