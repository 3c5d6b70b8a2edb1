import random

// Each % becomes a word that's nowhere else in the screenplay.
table Line     | text: Str              | began_scene: Bool {
  heading      | "4 INT. % - DAY 4 *"   | true
  flashback    | "FLASHBACK: EXT. %"    | true
  bracket      | "3) INT. % 3)"         | false
  labeled      | "SCENE 3 - INT. % *"   | false
  small_letter | "DREAM - 3a EXT. % 3A" | false
  dash         | "INT—%"                | false
  establishing | "EST. % - DAY"         | false
  blank        | ""                     | false
  action       | "A % and a %  *"       | false
  cue          | "%"                    | false
  aside        | "(to %)"               | false
}

// A breakdown with shuffled orders, and an item for each word that stands for a %. It has that word
// as its label, changes there, and is ticked for that scene and unticked for the next.
fn saved_with_every_word_marked(lines: [Line], seed: u8) -> BreakdownV2 {
  var parts: List<List<Text>> = [[]]
  for at, line in lines {
    if line.began_scene { parts.push([]) }
    parts[parts.size - 1].push(line.text.replace_first("%", "W{at}").replace("%", "WW{at}"))
  }

  script = Script { front: parts[0], scenes: parts[1..] }
  scenes = read_scenes(script)
  var catalog = Catalog {}
  for passage in scenes.flat_map(places_of) {
    label = words_at(passage, scenes)
    if not label.starts_with("W") { continue }
    catalog.items[catalog.items.size + 1] = Item {
      label,
      category: :prop,
      names: [],
      added_to: [passage.scene],
      left_out_of: [(passage.scene + 1) % scenes.size],
      changes: [Change { passage, kind: :cleaned, is_permanent: false }],
    }
  }

  var rng = random.new(seed), story = as_written(script), filming = as_written(script)
  rng.shuffle(edit story)
  rng.shuffle(edit filming)
  BreakdownV2 { script, catalog, story, filming }
}

fn words_at(passage: Passage, scenes: [Scene]) -> Text {
  words.phrase(
    scenes[passage.scene].paragraphs[passage.paragraph].words[passage.start..passage.end]
  )
}

fn lines_of(script: Script, scenes: [Size]) -> List<Text> {
  scenes.flat_map(scene => script.scenes[scene])
}

// Only a saved type writes its version, and this one is no longer saved.
fn open(saved: BreakdownV2) -> Breakdown {
  text = json.encode(saved).replace_first(`{`, `{"stet_version":2,`)
  json.try_decode<Breakdown>(text) else panic("it should open")
}

test "any breakdown opens split as if it were pasted, with its orders, ticks and marks" (
  lines: List<Line>,
  seed: u8,
) {
  saved = saved_with_every_word_marked(lines, seed)
  opened = open(saved)
  (before, after, scenes) = (saved.script, opened.script, read_scenes(opened.script))
  expect after == Script.split(before.front + before.scenes.flatten())
  for (was, now) in [(saved.story, opened.story), (saved.filming, opened.filming)] {
    expect after.front + lines_of(after, now) == before.front + lines_of(before, was)
  }

  for id, was in saved.catalog.items {
    now = opened.catalog.items[id]
    expect now.changes.map(it => (it.kind, words_at(it.passage, scenes))) == [(:cleaned, was.label)]
    expect lines_of(after, now.added_to) == lines_of(before, was.added_to)
    expect lines_of(after, now.left_out_of) == lines_of(before, was.left_out_of)
  }

  // Once it has been saved again, nothing moves a second time.
  expect json.try_decode<Breakdown>(json.encode(opened)) == opened
}
