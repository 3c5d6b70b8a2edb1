import random
import ../breakdown { as_written }
import ../fixtures { report_on, tear_at }
import ../sample { sample }
import ../wording { keys_of }
import ../words
import ./generated_drafts { Draft, Edit, Gap, Length }
import ./small_scripts { Presence, bodies_of, in_a_hut, long_runs_of, marked, marked_words, rooms }

fn rewritten(from: Str, to: Str) -> Revision {
  revise(sample(), Script.read(sample().script.text().replace(from, to)))
}

expect revise(sample(), sample().script) == Revision { breakdown: sample(), warnings: [] }

test "a new scene is filmed last, and isn't drawn into the flashback that it follows" {
  revised = rewritten("Tomorrow.", "Tomorrow.\nEXT. SEA - NIGHT\nWaves.").breakdown
  expect revised.story == [4, 0, 1, 2, 3, 5, 6, 7, 8]
  expect revised.filming == [1, 7, 2, 6, 3, 0, 8, 4, 5]
  expect revised.catalog.items[revised.catalog.owner_of("letter") else 0].left_out_of == [8]
  expect marked_words(revised) == marked_words(sample())
}

test "a mark follows its words through a new heading and a new paragraph" {
  revised = rewritten("CLIFF PATH - DAY", "MOOR - DAWN\nSheep.\n\nMore sheep.").breakdown
  expect marked_words(revised) == marked_words(sample()) and revised.filming == sample().filming
}

expect rewritten("rips", "spares").named(:lost_mark) == ["Yellow raincoat torn in scene 2"]

test "however scenes are cut and shuffled, each mark is on its word or is reported" (seed: u8) {
  earlier = sample()
  var rng = random.new(seed), scenes = copy earlier.script.scenes
  rng.shuffle(edit scenes)
  scenes.truncate(rng.below(9))
  script = Script { front: [], scenes }
  revision = revise(earlier, script)
  surviving = marked_words(earlier).filter(word => script.text().contains(" {word}"))
  expect marked_words(revision.breakdown) == surviving
  expect revision.named(:lost_mark).size == marked_words(earlier).size - surviving.size
}

// What becomes of a mark on the last three words of "Ana rips the coat".
fn fate_of_the_tear(action: Str) -> List<Text> {
  revision = revise(marked(in_a_hut("Ana rips the coat."), [(1, 3)]), in_a_hut(action))
  marked_words(revision.breakdown) + revision.named(:lost_mark)
}

test fate_of_the_tear {
  "Ben RIPS the coat in two." => ["RIPS the coat"]
  "Ana rips the red coat."    => ["rips the red coat"]
  "Ana folds the coat."       => ["Prop 1 torn in scene 1"]
  "Ana lights the stove."     => ["Prop 1 torn in scene 1"]
  "Ana rips her coat."        => ["Prop 1 torn in scene 1"]
  "Ana rips\n\nthe coat."     => ["Prop 1 torn in scene 1"]
}

test "after any rewriting, each mark is on all its words or is reported" (
  gaps: [Gap; 16],
  marks: [(u8, Length); 3],
  edits: List<Edit>,
) {
  var draft = Draft(gaps)
  earlier = marked(draft.script(), marks)
  for change in edits { draft.apply(change) }
  revision = revise(earlier, draft.script())

  var lost = List<Text>(), kept = List<Text>()
  for index, was in marked_words(earlier) {
    scene = earlier.catalog.items[index + 1].changes[0].passage.scene
    if revision.breakdown.catalog.items[index + 1].changes.is_empty() {
      lost.push("Prop {index + 1} torn in scene {scene + 1}")
    } else {
      kept.push(was)
    }
  }

  expect revision.named(:lost_mark) == lost
  for index, now in marked_words(revision.breakdown) {
    expect is_filled_out(kept[index], now)
      or is_cut_short_by_a_heading(kept[index], now, earlier.script, draft.script())
  }
}

// The second phrase is the start of the first, whose scene has been split or joined, with just the
// same words.
fn is_cut_short_by_a_heading(was: Str, now: Str, before: Script, after: Script) -> Bool {
  old_words = words.split(was).0.map(word => word.key)
  new_words = words.split(now).0.map(word => word.key)
  (old_bodies, new_bodies) = (bodies_of(before), bodies_of(after))
  is_split = old_bodies.any(it => it.has(old_words[0]) and long_runs_of(new_bodies).has(it))
  is_joined = new_bodies.any(it => it.has(old_words[0]) and long_runs_of(old_bodies).has(it))
  (is_split or is_joined) and old_words.starts_with(new_words)
}

// The second phrase is the first, perhaps with more words inside it.
fn is_filled_out(was: Str, now: Str) -> Bool {
  old_words = words.split(was).0.map(word => word.text)
  new_words = words.split(now).0.map(word => word.text)
  new_words.filter(word => old_words.has(word)) == old_words
    and new_words.first() == old_words.first()
    and new_words.last() == old_words.last()
}

test "no mark is lost by writing more words, or by cutting others from its scene" (
  gaps: [Gap; 16],
  mark: (u8, Length),
  writes: List<u8>,
  cuts: List<u8>,
) {
  var draft = Draft(gaps.map(gap => if gap is :scene(_) { :paragraph } else { gap }))
  earlier = marked(draft.script(), [mark])
  was = marked_words(earlier)[0]
  for at in cuts { draft.apply(:cut(at, 1)) }
  for at in writes { draft.apply(:write(at, :space)) }
  left = keys_of(read_scenes(draft.script())[0].paragraphs)
  is_whole = words.split(was).0.all(word => left.has(word.key))
  expect revise(earlier, draft.script()).named(:lost_mark).is_empty() == is_whole
}

test "a mark whose words change places is reported" {
  earlier = marked(in_a_hut("Then Ana soaks Ben again."), [(0, 4)])
  expect revise(earlier, in_a_hut("Then soaks Ana Ben again.")).named(:lost_mark)
    == ["Prop 1 torn in scene 1"]
}

test "a mark that a damaged copy has off the end of its words is reported" {
  var earlier = marked(in_a_hut("Ana rips the coat."), [(1, 3)])
  edit change = earlier.catalog.items[1].changes[0]
  change.passage =
    each(Passage { ..change.passage, end: 9 }, Passage { ..change.passage, paragraph: 9 })
  revision = revise(earlier, earlier.script)
  expect revision.named(:lost_mark) == ["Prop 1 torn in scene 1"]
  expect revision.named(:reworded_mark) == []
}

// The word that's two after each mark, such as the "coat" of "rips the coat".
fn things_ripped(breakdown: Breakdown) -> List<Text> {
  scenes = read_scenes(breakdown.script)
  breakdown.catalog.items.values().flat_map(item => item.changes).map(change => {
    at = change.passage
    scenes[at.scene].paragraphs[at.paragraph].words[at.start + 2].text
  })
}

test "a mark isn't drawn away by a new sentence that's like its own" {
  earlier = marked(in_a_hut("Ana rips the coat."), [(1, 1)])
  revision = revise(earlier, in_a_hut("Ana rips the map. Ana rips the coat."))
  expect things_ripped(revision.breakdown) == ["coat"]
}

test "when one of two like sentences is cut, it's that one's mark that goes" {
  earlier = marked(in_a_hut("Ana rips the map. Ana rips the coat."), [(1, 1), (5, 1)])
  expect revise(earlier, in_a_hut("Ana rips the coat.")).named(:lost_mark)
    == ["Prop 1 torn in scene 1"]
}

test "however like sentences come and go, one that stays keeps its own mark and gains none" (
  sentences: [Presence; 5],
) {
  ending = each(". ", "! ", "? ", "\n\n")
  var before = "", after = "", things = List<Int>()
  for thing, presence in sentences {
    sentence = "Ana rips the w{thing}{ending}"
    if presence != :cut { after += sentence }
    if presence != :added {
      before += sentence
      things.push(thing)
    }
  }

  for at, thing in things {
    revision = revise(marked(in_a_hut(before), [(u8(4 * at + 1), 1)]), in_a_hut(after))
    ripped = things_ripped(revision.breakdown)
    for other, presence in sentences {
      if presence == :in_both { expect ripped.has("w{other}") == (other == thing) }
    }
  }
}

test "however scenes are cut, added and moved, just those that were crossed off still are" (
  scenes: [(Presence, Bool); 7],
  seed: u8,
) {
  ids: List<Size> = List.filled_by(scenes.size, id => id)
  before = ids.filter(id => scenes[id].0 != :added)
  var rng = random.new(seed), after = ids.filter(id => scenes[id].0 != :cut)
  rng.shuffle(edit after)
  filmed = as_written(rooms(before)).filter(at => scenes[before[at]].1)
  revised = revise(Breakdown { ..Breakdown(rooms(before)), filmed }, rooms(after)).breakdown
  expect revised.filmed.map(at => after[at]) == after.filter(id => scenes[id] == (:in_both, true))
}

test "after any rewriting, a scene that's crossed off reads as it did when it was, or is named" (
  gaps: [Gap; 16],
  edits: [Edit; 2],
  seed: u8,
) {
  var draft = Draft(gaps), rng = random.new(seed)
  var earlier = Breakdown(draft.script())
  earlier.filmed = earlier.story.filter(_ => rng.below(3) > 0)
  for change in edits { draft.apply(change) }
  revision = revise(earlier, draft.script())

  // No word is used twice, so each scene that's only split or joined is found among its neighbors.
  (old_bodies, new_bodies) = (bodies_of(earlier.script), bodies_of(draft.script()))
  filmed_words = earlier.filmed.map(from => old_bodies[from])
  filmed_runs = earlier.story
    .split_where(from => not earlier.filmed.has(from))
    .flat_map(run => long_runs_of(run.map(from => old_bodies[from])))
  for to in revision.breakdown.filmed {
    if revision.named(:rewritten_scene).has("scene {to + 1}") { continue }
    body = new_bodies[to]
    is_a_piece =
      long_runs_of(new_bodies).any(run => filmed_words.has(run) and body.all(word => run.has(word)))
    expect filmed_words.has(body) or is_a_piece or filmed_runs.has(body)
  }
}

test "ticks and unticks follow their scenes, and go when those are cut" {
  var earlier = Breakdown(rooms([0, 1, 2, 3]))
  earlier.catalog.items[1] = Item {
    label: "Hat",
    category: :prop,
    names: [],
    added_to: [0, 1],
    left_out_of: [2, 3],
  }

  hat = revise(earlier, rooms([3, 9, 1])).breakdown.catalog.items[1]
  expect hat.added_to == [2] and hat.left_out_of == [0]
}

test "under a new heading, a scene is the same one only if half the words are in both" {
  earlier = marked(in_a_hut("Rip!"), [(0, 1)])
  expect revise(earlier, Script.read("INT. BARN\nRip!")).named(:lost_mark) == []
  expect revise(earlier, Script.read("INT. BARN\nRip it!")).named(:lost_mark)
    == ["Prop 1 torn in scene 1"]
}

test "a tear stays in its scene when that's reworded, though a later scene read the same" {
  road = "EXT. ROAD\nAna snags the coat.\n"
  earlier = marked(Script.read("{road}INT. HUT\nShe sews.\n{road}"), [(1, 1)])
  revised = revise(earlier, Script.read("{road}Rain.\nINT. HUT\nShe sews.\n{road}")).breakdown
  expect revised.catalog.items[1].changes.map(change => change.passage.scene) == [0]
}

// What becomes of a scene that's like others. It may be given some more words, or none.
type Twin = cut | kept(more_words: Length?)

test "however many scenes read the same, each keeps its own mark, ticks and place in the filming" (
  twins: [Twin; 4],
) {
  // Each scene comes with an id, which is odd for the rooms between the twins.
  var alike = List<(Size, Text)>(), edited = List<(Size, Text)>()
  for at, twin in twins {
    road = Text("EXT. ROAD\nRip.")
    room: (Size, Text) = (2 * at + 1, "INT. R{at}\nw{at}")
    alike.extend([(2 * at, road), room])
    if twin is :kept(more_words) {
      more = List.filled_by(more_words else 0, word => " m{word}").join("")
      edited.push((2 * at, road + more))
    }

    edited.push(room)
  }

  for (before, after) in [(alike, edited), (edited, alike)] {
    var earlier = Breakdown(Script.read(before.map(it => it.1).join("\n")))
    earlier.filming = earlier.filming.reversed()
    for scene, (id, _) in before {
      earlier.catalog.items[id] = Item {
        label: "Hat",
        category: :prop,
        names: [],
        added_to: [scene],
        changes: [tear_at(Passage.word(scene, 1, 0))],
      }
    }

    revised = revise(earlier, Script.read(after.map(it => it.1).join("\n"))).breakdown
    staying = before.map(it => it.0).filter(id => after.any(it => it.0 == id))
    expect revised.filming.first_items(staying.size).map(at => after[at].0) == staying.reversed()
    for id in staying {
      hat = revised.catalog.items[id]
      expect hat.added_to.map(at => after[at].0) == [id]
      expect hat.changes.map(change => after[change.passage.scene].0) == [id]
    }
  }
}

test "a mark isn't left behind on a like sentence that has changed places with its own" {
  earlier = marked(in_a_hut("Ana rips the coat. Rain. Wind. Ben rips the map."), [(1, 1)])
  revision = revise(earlier, in_a_hut("Ben rips the map. Rain. Wind. Ana rips the coat."))
  expect things_ripped(revision.breakdown) == ["coat"]
}

test "however like sentences come, go and move, one that stays has its own mark, which isn't named" (
  sentences: [Presence; 5],
  seed: u8,
) {
  (ending, length) = (each(". ", "\n\n"), each(1, 3))
  all: List<Size> = List.filled_by(sentences.size, thing => thing)
  before = all.filter(thing => sentences[thing] != :added)
  var rng = random.new(seed), after = all.filter(thing => sentences[thing] != :cut)
  rng.shuffle(edit after)
  scripts = [before, after].map(
    things => in_a_hut(things.map(thing => "Ana rips the w{thing}{ending}").join(""))
  )
  for at, thing in before {
    earlier = marked(scripts[0], [(u8(4 * at + 1), length)])
    revision = revise(earlier, scripts[1])
    ripped = things_ripped(revision.breakdown)
    if after.has(thing) {
      expect ripped == ["w{thing}"] and marked_words(revision.breakdown) == marked_words(earlier)
      expect revision.named(:lost_mark) + revision.named(:reworded_mark) == []
    } else {
      expect not before.any(other => ripped.has("w{other}"))
    }
  }
}

test "two sentences that read the same keep a mark each when both are moved" {
  earlier = marked(in_a_hut("It rips. It rips. Rain. Wind. Hail."), [(1, 1), (3, 1)])
  revised = revise(earlier, in_a_hut("Rain. Wind. Hail. It rips. It rips.")).breakdown
  expect revised.catalog.items.values().flat_map(it => it.changes).map(it => it.passage.start)
    == [4, 6]
}

// The sentences of a generated draft that have any of a phrase's words.
fn sentences_with(text: Str, script: Script) -> List<List<Text>> {
  wanted = words.split(text).0.map(word => word.text)
  script.text()
    .replace(". ", "\n")
    .lines()
    .map(sentence => words.split(sentence).0.map(word => word.text))
    .filter(sentence => sentence.any(word => wanted.has(word)))
}

test "after any rewriting, a mark that stays is named just if its sentence reads differently" (
  gaps: [Gap; 16],
  mark: (u8, Length),
  edits: [Edit; 3],
) {
  var draft = Draft(gaps)
  earlier = marked(draft.script(), [mark])
  for change in edits { draft.apply(change) }
  revision = revise(earlier, draft.script())

  revised = revision.breakdown
  was = sentences_with(marked_words(earlier)[0], earlier.script)
  expect revision.named(:reworded_mark)
    == revised.catalog.items[1].changes
      .filter(_ => sentences_with(marked_words(revised)[0], revised.script) != was)
      .map(change => "Prop 1 torn in scene {change.passage.scene + 1}")
}

// How a sentence ends, and the item that it names there.
table Subject   | words: Str       | label: Str {
  nothing       | "the rain"       | ""
  coat          | "the coat"       | "Coat"
  other_name    | "a red\nparka"   | "Coat"
  after_a_title | "Mr. Lee's coat" | "Coat"
  longer_name   | "the coat hook"  | "Coat hook"
}

test "however sentences come, go and move, an untick is lifted just if a new one names its item" (
  sentences: [(Presence, Subject); 4],
  is_reversed: Bool,
) {
  ending = each(". ", "?\n\n")
  var before = List<Text>(), after = List<Text>(), named_anew = List<Str>()
  for at, (presence, subject) in sentences {
    sentence = "Ana w{at} {subject.words}{ending}"
    if presence != :added { before.push(sentence) }
    if presence != :cut {
      after.insert(if is_reversed { 0 } else { after.size }, sentence)
    }

    if presence == :added { named_anew.push(subject.label) }
  }

  // The barn has had all the new sentences from the start, and is unticked too.
  barn = "\nINT. BARN\n{after.join("")}"
  var earlier = Breakdown(in_a_hut(before.join("") + barn))
  earlier.catalog.add("coat", :costume)
  earlier.catalog.add("coat hook", :prop)
  earlier.catalog.add_name(1, "red parka")
  for _, edit item in earlier.catalog.items { item.left_out_of = [0, 1, 0] }

  revision = revise(earlier, Script.read("EXT. LAKE\nINT. HUT\n{after.join("")}{barn}"))
  sheets = report_on(revision.breakdown).sheets
  lifted = earlier.catalog.items.values().map(it => it.label).filter(it => named_anew.has(it))
  expect sheets[1].map(need => need.item.label) == lifted and sheets[2].is_empty()
  expect revision.named(:lifted_untick) == lifted.map(label => "{label} in scene 2")
}

// Lines that name Ana. `speaker` is the name above the speech, if hers is in it.
table LineOfAna | text: Str                | speaker: Str {
  shout         | "BEN\nAna!"              | ""
  glimpse       | "Ana."                   | ""
  bracket       | "BEN (to Ana)\nHello."   | ""
  mother        | "ANA'S MOTHER\nHello."   | "ANA'S MOTHER"
  speech        | "ANA\nHello."            | "ANA"
  continued     | "ANA (CONT'D)\nGoodbye." | "ANA"
  together      | "BEN & ANA\nHello."      | "ANA"
}

// Whether Ana's untick is lifted when the hut's lines are replaced.
fn lifts_anas_untick(before: Str, after: Str) -> Bool {
  var earlier = Breakdown(in_a_hut(before))
  earlier.catalog.add("Ana", :cast)
  earlier.catalog.items[1].left_out_of = [0]
  revision = revise(earlier, in_a_hut(after))
  expect revision.breakdown.catalog.items[1].is_unticked(0)
    == revision.named(:lifted_untick).is_empty()
  revision.named(:lifted_untick) == ["ANA in scene 1"]
}

test "however a scene named her, a speech lifts her untick just if that name had none there" (
  lines: List<LineOfAna>,
) {
  added = each(LineOfAna.mother, :speech, :continued, :together)
  before = lines.first_items(3).map(it => "{it.text}\n\n").join("")
  expect lifts_anas_untick(before, before + added.text)
    == not lines.first_items(3).any(it => it.speaker == added.speaker)
  expect not lifts_anas_untick(before, "{before}Rain falls.")
}

test lifts_anas_untick {
  "ANA (V.O.)\nHello.", "ANA (V.O.)\nHello.\n\nANA (O.S.)\nHelp!"   => false
  "ANA\nHello.", "ANA (V.O.)\nHello."                               => false
  "ANA (V.O.)\nHello.", "ANA\nHello."                               => true
  "ANA (O.S.)\nHello.", "ANA (O.S.)\nHello.\n\nANA (CONT'D)\nHelp!" => true
  "ANA\nHello.", "ANA\nHello.\n\nBEN (to Ana)\nHello."              => true
}

// With only three, a number is often given twice, or is one that the page would make up.
table Numbering | written: Str {
  unnumbered    | ""
  one           | "1"
  two           | "2"
  late          | "1A"
}

// The number that's a scene's own. One that's given twice is only the first scene's.
fn numbering_kept(numbers: [Numbering], at: Size) -> Numbering? {
  if numbers[at] == :unnumbered or numbers[..at].has(numbers[at]) { none } else { numbers[at] }
}

test "however scenes are numbered, words pair them first, and then only their own numbers" (
  scenes: [(Numbering, Numbering, Bool); 4],
) {
  (old_numbers, new_numbers) = (scenes.map(it => it.0), scenes.map(it => it.1))
  is_replaced = scenes.map(it => it.2)
  var before = "", after = ""
  for at in 0..scenes.size {
    before += "{old_numbers[at].written} INT. R{at}\nw{at}\n"
    scene = if is_replaced[at] { "EXT. N{at}\nn{at}" } else { "INT. R{at}\nw{at}" }
    after += "{new_numbers[at].written} {scene}\n"
  }

  // Each old scene has a hat of its own, which shows where it goes.
  var earlier = Breakdown(Script.read(before))
  for from in 0..scenes.size {
    earlier.catalog.items[from] = Item {
      label: "Hat",
      category: :prop,
      names: [],
      added_to: [from],
    }
  }

  revised = revise(earlier, Script.read(after)).breakdown
  for from in 0..scenes.size {
    number = numbering_kept(old_numbers, from)
    expect revised.catalog.items[from].added_to == as_written(revised.script).filter(to => {
      if not is_replaced[from] { return to == from }
      is_replaced[to] and number is not none and numbering_kept(new_numbers, to) == number
    })
  }
}
