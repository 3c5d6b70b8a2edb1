import random
import ./condition { Passage }
import ./fixtures { report_on, tear_at }
import ./scenes { read_scenes }
import ./words

// Each % becomes a word that's nowhere else in the screenplay.
table Line        | text: Str                        | began_scene: Bool {
  heading         | "INT. % - DAY"                   | true
  starred_heading | "4 EXT. % 4 *"                   | true
  flashback       | "2 FLASHBACK - INT. % - NIGHT 2" | false
  dream           | "DREAM: 3 INT. %"                | false
  labeled         | "SCENE 5a - INT—% *"             | false
  blank           | ""                               | false
  star            | "  *"                            | false
  action          | "A % and a %  *"                 | false
  entrance        | "% (30) brings a %"              | false
  shot            | "INSERT - %"                     | false
  cue             | "% & %"                          | false
  shout           | "%! *"                           | false
  aside           | "(to %) *"                       | false
  transition      | "% TO: *"                        | false
}

// A breakdown with shuffled orders, and a change on each word that stands for a %. The item that
// changes has that word as its label.
fn saved_with_every_word_marked(lines: [Line], seed: u8) -> BreakdownV1 {
  var parts: List<List<Text>> = [[]]
  for at, line in lines {
    if line.began_scene { parts.push([]) }
    parts[parts.size - 1].push(line.text.replace_first("%", "W{at}").replace("%", "WW{at}"))
  }

  var catalog = Catalog {}
  for scene, pasted in parts[1..] {
    var places = [Passage.word(scene, 0, 1)].list()
    for at, paragraph in old_paragraphs(pasted[1..]) {
      for word in 0..paragraph.words.size { places.push(Passage.word(scene, at + 1, word)) }
    }

    location = words.split(pasted[0]).0.filter(word => word.text.starts_with("W"))
    for at, word in location + words.split(pasted[1..].join(" ")).0 {
      if not word.text.starts_with("W") { continue }
      change = tear_at(places[at])
      item = items.Item { label: word.text, category: :prop, names: [], changes: [change] }
      catalog.items[catalog.items.size + 1] = item
    }
  }

  var rng = random.new(seed), story: List<Size> = List.filled_by(parts.size - 1, at => at)
  var filming = copy story
  rng.shuffle(edit story)
  rng.shuffle(edit filming)
  BreakdownV1 { script: ScriptV1 { front: parts[0], scenes: parts[1..] }, catalog, story, filming }
}

fn open(saved: BreakdownV1) -> Breakdown {
  json.try_decode<Breakdown>(json.encode(saved)) else panic("it should open")
}

fn phrases_marked(breakdown: Breakdown) -> List<Text> {
  scenes = read_scenes(breakdown.script)
  breakdown.catalog.items.values().flat_map(item => item.changes).map(change => {
    at = change.passage
    words.phrase(scenes[at.scene].paragraphs[at.paragraph].words[at.start..at.end])
  })
}

test "any old breakdown opens with its orders, and each mark on its word" (
  lines: List<Line>,
  seed: u8,
) {
  saved = saved_with_every_word_marked(lines, seed)
  opened = open(saved)
  expect phrases_marked(opened) == saved.catalog.items.values().map(item => item.label)
  for (was, now) in [(saved.story, opened.story), (saved.filming, opened.filming)] {
    expect opened.script.front + now.flat_map(scene => opened.script.scenes[scene])
      == saved.script.front + was.flat_map(scene => saved.script.scenes[scene])
  }

  // Once it has been saved again, nothing moves a second time.
  expect json.try_decode<Breakdown>(json.encode(opened)) == opened
}

// The test above lays its marks out with `old_paragraphs`, so it wouldn't notice a change there.
test "version 1's paragraphs are counted as they were then" {
  lines: List<Text> = [
    "Rain.", " *", "Wind.", "", "BEN (30) waves", "(to Ana)", "Come", "in.", "CUT TO:",
    "INSERT - HAT", "Wet.",
  ]
  expect old_paragraphs(lines).map(paragraph => paragraph.text()) == [
    "Rain. * Wind.", "BEN (30) waves", "(to Ana)", "Come in.", "CUT TO:", "INSERT - HAT", "Wet.",
  ]
}

test "an old breakdown is refused if it loses a scene or a heading, or has a change outside them" {
  saved = json.encode(saved_with_every_word_marked([:heading], 0))
  expect json.try_decode<Breakdown>(saved) is not none
  (whole, damaged) = each(
    (`"story":[0]`, `"story":[]`),
    (`"filming":[0]`, `"filming":[1]`),
    (`"scene":0`, `"scene":1`),
    ("INT.", "IN"),
  )
  expect json.try_decode<Breakdown>(saved.replace(whole, damaged)) is none
}

test "a flashback that was missed follows the scene that it was in, and is ticked as that was" {
  saved = saved_with_every_word_marked([:dream, :heading, :flashback, :heading], 0)
  var catalog = copy saved.catalog
  catalog.items[1].left_out_of = [0]
  catalog.items[1].added_to = [1]
  opened = open(BreakdownV1 { ..saved, catalog, story: [0, 1], filming: [1, 0] })
  expect opened.story == [0, 1, 2, 3] and opened.filming == [0, 3, 1, 2]
  expect opened.catalog.items[1].left_out_of == [1, 2] and opened.catalog.items[1].added_to == [3]
}

// One old scene, in which a hat is torn at the words from `start` up to `end` of a paragraph.
fn saved_with_a_mark(lines: List<Text>, paragraph: Size, start: Size, end: Size) -> BreakdownV1 {
  var catalog = Catalog {}
  catalog.add("hat", :costume)
  catalog.items[1].mark(tear_at(Passage { scene: 0, paragraph, start, end }))
  BreakdownV1 { script: ScriptV1 { front: [], scenes: [lines] }, catalog, story: [0], filming: [0] }
}

test "a mark on what turns out to be a scene's number stays in that scene's heading" {
  (start, end, marked) = each((0, 1, "FLASHBACK"), (0, 5, "FLASHBACK - INT. BAR"), (4, 5, "BAR"))
  saved = saved_with_a_mark(["INT. HUT", "2 FLASHBACK - INT. BAR 2"], 1, start, end)
  expect phrases_marked(open(saved)) == [marked]
}

test "a mark in a starred heading stays there, even if only the star made it a heading" {
  (heading, start, end, marked) = each(
    ("4 INT. TAXI - DAY 4 *", 1, 4, "TAXI - DAY"),
    ("4 INT. TAXI - DAY 4 *", 3, 4, "INT"),
    ("4 EXT 4 * ", 0, 1, "EXT"),
    ("4 INT. TAXI #5# *", 1, 2, "TAXI"),
  )
  expect phrases_marked(open(saved_with_a_mark([heading, "Rain."], 0, start, end))) == [marked]
}

test "a mark whose words are now in two paragraphs keeps those in the first" {
  saved = saved_with_a_mark(["INT. HUT", "The hat rips.", " *", "It falls."], 1, 1, 4)
  expect phrases_marked(open(saved)) == ["hat rips"]
}

test "an item that was highlighted across a margin star stays on its sheet" {
  var catalog = Catalog {}
  catalog.add("wedding  * dress", :costume)
  script = ScriptV1 { front: [], scenes: [["INT. TAXI", "A wedding  *", "dress."]] }
  opened = open(BreakdownV1 { script, catalog, story: [0], filming: [0] })
  expect report_on(opened).sheets[0].map(need => need.id) == [1]
}
