import random
import ../breakdown { as_written }
import ../condition { Passage }
import ../fixtures { report_on, tear_at }
import ../sample { sample }
import ./generated_drafts { Draft, Edit, Gap, Length }
import ./small_scripts { Presence, bodies_of, in_a_hut, long_runs_of, marked, marked_words, rooms }

fn rewritten(from: Str, to: Str) -> Revision {
  revise(sample(), Script.read(sample().script.text().replace(from, to)))
}

expect revise(sample(), sample().script) == Revision { breakdown: sample(), warnings: [] }

test "a new scene is filmed last, and isn't drawn into the flashback that it follows" {
  revised = rewritten("Tomorrow.", "Tomorrow.\nEXT. SEA - NIGHT\nWaves.").breakdown
  expect revised.story == [4, 0, 1, 2, 3, 5, 6, 7, 8]
  expect revised.filming == [1, 7, 2, 6, 3, 0, 8, 4, 5]
  expect revised.catalog.items[revised.catalog.owner_of("letter") else 0].left_out_of == [8]
  expect marked_words(revised) == marked_words(sample())
}

test "a mark follows its words through a new heading and a new paragraph" {
  revised = rewritten("CLIFF PATH - DAY", "MOOR - DAWN\nSheep.\n\nMore sheep.").breakdown
  expect marked_words(revised) == marked_words(sample()) and revised.filming == sample().filming
}

expect rewritten("rips", "spares").named(:lost_mark) == ["Yellow raincoat torn in scene 2"]

test "however scenes are cut and shuffled, each mark is on its word or is reported" (seed: u8) {
  earlier = sample()
  var rng = random.new(seed), scenes = copy earlier.script.scenes
  rng.shuffle(edit scenes)
  scenes.truncate(rng.below(9))
  script = Script { front: [], scenes }
  revision = revise(earlier, script)
  surviving = marked_words(earlier).filter(word => script.text().contains(" {word}"))
  expect marked_words(revision.breakdown) == surviving
  expect revision.named(:lost_mark).size == marked_words(earlier).size - surviving.size
}

test "however scenes are cut, added and moved, just those that were crossed off still are" (
  scenes: [(Presence, Bool); 7],
  seed: u8,
) {
  ids: List<Size> = List.filled_by(scenes.size, id => id)
  before = ids.filter(id => scenes[id].0 != :added)
  var rng = random.new(seed), after = ids.filter(id => scenes[id].0 != :cut)
  rng.shuffle(edit after)
  filmed = as_written(rooms(before)).filter(at => scenes[before[at]].1)
  revised = revise(Breakdown { ..Breakdown(rooms(before)), filmed }, rooms(after)).breakdown
  expect revised.filmed.map(at => after[at]) == after.filter(id => scenes[id] == (:in_both, true))
}

test "after any rewriting, a scene that's crossed off reads as it did when it was, or is named" (
  gaps: [Gap; 16],
  edits: [Edit; 2],
  seed: u8,
) {
  var draft = Draft(gaps), rng = random.new(seed)
  var earlier = Breakdown(draft.script())
  earlier.filmed = earlier.story.filter(_ => rng.below(3) > 0)
  for change in edits { draft.apply(change) }
  revision = revise(earlier, draft.script())

  // No word is used twice, so each scene that's only split or joined is found among its neighbors.
  (old_bodies, new_bodies) = (bodies_of(earlier.script), bodies_of(draft.script()))
  filmed_words = earlier.filmed.map(from => old_bodies[from])
  filmed_runs = earlier.story
    .split_where(from => not earlier.filmed.has(from))
    .flat_map(run => long_runs_of(run.map(from => old_bodies[from])))
  for to in revision.breakdown.filmed {
    if revision.named(:rewritten_scene).has("scene {to + 1}") { continue }
    body = new_bodies[to]
    is_a_piece =
      long_runs_of(new_bodies).any(run => filmed_words.has(run) and body.all(word => run.has(word)))
    expect filmed_words.has(body) or is_a_piece or filmed_runs.has(body)
  }
}

test "ticks and unticks follow their scenes, and go when those are cut" {
  var earlier = Breakdown(rooms([0, 1, 2, 3]))
  earlier.catalog.items[1] = Item {
    label: "Hat",
    category: :prop,
    names: [],
    added_to: [0, 1],
    left_out_of: [2, 3],
  }

  hat = revise(earlier, rooms([3, 9, 1])).breakdown.catalog.items[1]
  expect hat.added_to == [2] and hat.left_out_of == [0]
}

test "under a new heading, a scene is the same one only if half the words are in both" {
  earlier = marked(in_a_hut("Rip!"), [(0, 1)])
  expect revise(earlier, Script.read("INT. BARN\nRip!")).named(:lost_mark) == []
  expect revise(earlier, Script.read("INT. BARN\nRip it!")).named(:lost_mark)
    == ["Prop 1 torn in scene 1"]
}

test "a tear stays in its scene when that's reworded, though a later scene read the same" {
  road = "EXT. ROAD\nAna snags the coat.\n"
  earlier = marked(Script.read("{road}INT. HUT\nShe sews.\n{road}"), [(1, 1)])
  revised = revise(earlier, Script.read("{road}Rain.\nINT. HUT\nShe sews.\n{road}")).breakdown
  expect revised.catalog.items[1].changes.map(change => change.passage.scene) == [0]
}

// What becomes of a scene that's like others. It may be given some more words, or none.
type Twin = cut | kept(more_words: Length?)

test "however many scenes read the same, each keeps its own mark, ticks and place in the filming" (
  twins: [Twin; 4],
) {
  // Each scene comes with an id, which is odd for the rooms between the twins.
  var alike = List<(Size, Text)>(), edited = List<(Size, Text)>()
  for at, twin in twins {
    road = Text("EXT. ROAD\nRip.")
    room: (Size, Text) = (2 * at + 1, "INT. R{at}\nw{at}")
    alike.extend([(2 * at, road), room])
    if twin is :kept(more_words) {
      more = List.filled_by(more_words else 0, word => " m{word}").join("")
      edited.push((2 * at, road + more))
    }

    edited.push(room)
  }

  for (before, after) in [(alike, edited), (edited, alike)] {
    var earlier = Breakdown(Script.read(before.map(it => it.1).join("\n")))
    earlier.filming = earlier.filming.reversed()
    for scene, (id, _) in before {
      earlier.catalog.items[id] = Item {
        label: "Hat",
        category: :prop,
        names: [],
        added_to: [scene],
        changes: [tear_at(Passage.word(scene, 1, 0))],
      }
    }

    revised = revise(earlier, Script.read(after.map(it => it.1).join("\n"))).breakdown
    staying = before.map(it => it.0).filter(id => after.any(it => it.0 == id))
    expect revised.filming.first_items(staying.size).map(at => after[at].0) == staying.reversed()
    for id in staying {
      hat = revised.catalog.items[id]
      expect hat.added_to.map(at => after[at].0) == [id]
      expect hat.changes.map(change => after[change.passage.scene].0) == [id]
    }
  }
}

// How a sentence ends, and the item that it names there.
table Subject   | words: Str       | label: Str {
  nothing       | "the rain"       | ""
  coat          | "the coat"       | "Coat"
  other_name    | "a red\nparka"   | "Coat"
  after_a_title | "Mr. Lee's coat" | "Coat"
  longer_name   | "the coat hook"  | "Coat hook"
}

test "however sentences come, go and move, an untick is lifted just if a new one names its item" (
  sentences: [(Presence, Subject); 4],
  is_reversed: Bool,
) {
  ending = each(". ", "?\n\n")
  var before = List<Text>(), after = List<Text>(), named_anew = List<Str>()
  for at, (presence, subject) in sentences {
    sentence = "Ana w{at} {subject.words}{ending}"
    if presence != :added { before.push(sentence) }
    if presence != :cut {
      after.insert(if is_reversed { 0 } else { after.size }, sentence)
    }

    if presence == :added { named_anew.push(subject.label) }
  }

  // The barn has had all the new sentences from the start, and is unticked too.
  barn = "\nINT. BARN\n{after.join("")}"
  var earlier = Breakdown(in_a_hut(before.join("") + barn))
  earlier.catalog.add("coat", :costume)
  earlier.catalog.add("coat hook", :prop)
  earlier.catalog.add_name(1, "red parka")
  for _, edit item in earlier.catalog.items { item.left_out_of = [0, 1, 0] }

  revision = revise(earlier, Script.read("EXT. LAKE\nINT. HUT\n{after.join("")}{barn}"))
  sheets = report_on(revision.breakdown).sheets
  lifted = earlier.catalog.items.values().map(it => it.label).filter(it => named_anew.has(it))
  expect sheets[1].map(need => need.item.label) == lifted and sheets[2].is_empty()
  expect revision.named(:lifted_untick) == lifted.map(label => "{label} in scene 2")
}

// Lines that name Ana. `speaker` is the name above the speech, if hers is in it.
table LineOfAna | text: Str                | speaker: Str {
  shout         | "BEN\nAna!"              | ""
  glimpse       | "Ana."                   | ""
  bracket       | "BEN (to Ana)\nHello."   | ""
  mother        | "ANA'S MOTHER\nHello."   | "ANA'S MOTHER"
  speech        | "ANA\nHello."            | "ANA"
  continued     | "ANA (CONT'D)\nGoodbye." | "ANA"
  together      | "BEN & ANA\nHello."      | "ANA"
}

// Whether Ana's untick is lifted when the hut's lines are replaced.
fn lifts_anas_untick(before: Str, after: Str) -> Bool {
  var earlier = Breakdown(in_a_hut(before))
  earlier.catalog.add("Ana", :cast)
  earlier.catalog.items[1].left_out_of = [0]
  revision = revise(earlier, in_a_hut(after))
  expect revision.breakdown.catalog.items[1].is_unticked(0)
    == revision.named(:lifted_untick).is_empty()
  revision.named(:lifted_untick) == ["ANA in scene 1"]
}

test "however a scene named her, a speech lifts her untick just if that name had none there" (
  lines: List<LineOfAna>,
) {
  added = each(LineOfAna.mother, :speech, :continued, :together)
  before = lines.first_items(3).map(it => "{it.text}\n\n").join("")
  expect lifts_anas_untick(before, before + added.text)
    == not lines.first_items(3).any(it => it.speaker == added.speaker)
  expect not lifts_anas_untick(before, "{before}Rain falls.")
}

test lifts_anas_untick {
  "ANA (V.O.)\nHello.", "ANA (V.O.)\nHello.\n\nANA (O.S.)\nHelp!"   => false
  "ANA\nHello.", "ANA (V.O.)\nHello."                               => false
  "ANA (V.O.)\nHello.", "ANA\nHello."                               => true
  "ANA (O.S.)\nHello.", "ANA (O.S.)\nHello.\n\nANA (CONT'D)\nHelp!" => true
  "ANA\nHello.", "ANA\nHello.\n\nBEN (to Ana)\nHello."              => true
}

// With only three, a number is often given twice, or is one that the page would make up.
table Numbering | written: Str {
  unnumbered    | ""
  one           | "1"
  two           | "2"
  late          | "1A"
}

// The number that's a scene's own. One that's given twice is only the first scene's.
fn numbering_kept(numbers: [Numbering], at: Size) -> Numbering? {
  if numbers[at] == :unnumbered or numbers[..at].has(numbers[at]) { none } else { numbers[at] }
}

test "however scenes are numbered, words pair them first, and then only their own numbers" (
  scenes: [(Numbering, Numbering, Bool); 4],
) {
  (old_numbers, new_numbers) = (scenes.map(it => it.0), scenes.map(it => it.1))
  is_replaced = scenes.map(it => it.2)
  var before = "", after = ""
  for at in 0..scenes.size {
    before += "{old_numbers[at].written} INT. R{at}\nw{at}\n"
    scene = if is_replaced[at] { "EXT. N{at}\nn{at}" } else { "INT. R{at}\nw{at}" }
    after += "{new_numbers[at].written} {scene}\n"
  }

  // Each old scene has a hat of its own, which shows where it goes.
  var earlier = Breakdown(Script.read(before))
  for from in 0..scenes.size {
    earlier.catalog.items[from] = Item {
      label: "Hat",
      category: :prop,
      names: [],
      added_to: [from],
    }
  }

  revised = revise(earlier, Script.read(after)).breakdown
  for from in 0..scenes.size {
    number = numbering_kept(old_numbers, from)
    expect revised.catalog.items[from].added_to == as_written(revised.script).filter(to => {
      if not is_replaced[from] { return to == from }
      is_replaced[to] and number is not none and numbering_kept(new_numbers, to) == number
    })
  }
}
