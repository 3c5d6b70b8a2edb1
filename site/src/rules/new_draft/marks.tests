import random
import ../breakdown { Breakdown }
import ../scenes { read_scenes }
import ../script { Script }
import ../wording { keys_of }
import ../words
import ./generated_drafts { Draft, Edit, Gap, Length }
import ./revision { revise }
import ./small_scripts { Presence, bodies_of, in_a_hut, long_runs_of, marked, marked_words }

// What becomes of a mark on the last three words of "Ana rips the coat".
fn fate_of_the_tear(action: Str) -> List<Text> {
  revision = revise(marked(in_a_hut("Ana rips the coat."), [(1, 3)]), in_a_hut(action))
  marked_words(revision.breakdown) + revision.named(:lost_mark)
}

test fate_of_the_tear {
  "Ben RIPS the coat in two." => ["RIPS the coat"]
  "Ana rips the red coat."    => ["rips the red coat"]
  "Ana folds the coat."       => ["Prop 1 torn in scene 1"]
  "Ana lights the stove."     => ["Prop 1 torn in scene 1"]
  "Ana rips her coat."        => ["Prop 1 torn in scene 1"]
  "Ana rips\n\nthe coat."     => ["Prop 1 torn in scene 1"]
}

test "after any rewriting, each mark is on all its words or is reported" (
  gaps: [Gap; 16],
  marks: [(u8, Length); 3],
  edits: List<Edit>,
) {
  var draft = Draft(gaps)
  earlier = marked(draft.script(), marks)
  for change in edits { draft.apply(change) }
  revision = revise(earlier, draft.script())

  var lost = List<Text>(), kept = List<Text>()
  for index, was in marked_words(earlier) {
    scene = earlier.catalog.items[index + 1].changes[0].passage.scene
    if revision.breakdown.catalog.items[index + 1].changes.is_empty() {
      lost.push("Prop {index + 1} torn in scene {scene + 1}")
    } else {
      kept.push(was)
    }
  }

  expect revision.named(:lost_mark) == lost
  for index, now in marked_words(revision.breakdown) {
    expect is_filled_out(kept[index], now)
      or is_cut_short_by_a_heading(kept[index], now, earlier.script, draft.script())
  }
}

// The second phrase is the start of the first, whose scene has been split or joined, with just the
// same words.
fn is_cut_short_by_a_heading(was: Str, now: Str, before: Script, after: Script) -> Bool {
  old_words = words.split(was).0.map(word => word.key)
  new_words = words.split(now).0.map(word => word.key)
  (old_bodies, new_bodies) = (bodies_of(before), bodies_of(after))
  is_split = old_bodies.any(it => it.has(old_words[0]) and long_runs_of(new_bodies).has(it))
  is_joined = new_bodies.any(it => it.has(old_words[0]) and long_runs_of(old_bodies).has(it))
  (is_split or is_joined) and old_words.starts_with(new_words)
}

// The second phrase is the first, perhaps with more words inside it.
fn is_filled_out(was: Str, now: Str) -> Bool {
  old_words = words.split(was).0.map(word => word.text)
  new_words = words.split(now).0.map(word => word.text)
  new_words.filter(word => old_words.has(word)) == old_words
    and new_words.first() == old_words.first()
    and new_words.last() == old_words.last()
}

test "no mark is lost by writing more words, or by cutting others from its scene" (
  gaps: [Gap; 16],
  mark: (u8, Length),
  writes: List<u8>,
  cuts: List<u8>,
) {
  var draft = Draft(gaps.map(gap => if gap is :scene(_) { :paragraph } else { gap }))
  earlier = marked(draft.script(), [mark])
  was = marked_words(earlier)[0]
  for at in cuts { draft.apply(:cut(at, 1)) }
  for at in writes { draft.apply(:write(at, :space)) }
  left = keys_of(read_scenes(draft.script())[0].paragraphs)
  is_whole = words.split(was).0.all(word => left.has(word.key))
  expect revise(earlier, draft.script()).named(:lost_mark).is_empty() == is_whole
}

test "a mark whose words change places is reported" {
  earlier = marked(in_a_hut("Then Ana soaks Ben again."), [(0, 4)])
  expect revise(earlier, in_a_hut("Then soaks Ana Ben again.")).named(:lost_mark)
    == ["Prop 1 torn in scene 1"]
}

test "a mark that a damaged copy has off the end of its words is reported" {
  var earlier = marked(in_a_hut("Ana rips the coat."), [(1, 3)])
  edit change = earlier.catalog.items[1].changes[0]
  change.passage =
    each(Passage { ..change.passage, end: 9 }, Passage { ..change.passage, paragraph: 9 })
  revision = revise(earlier, earlier.script)
  expect revision.named(:lost_mark) == ["Prop 1 torn in scene 1"]
  expect revision.named(:reworded_mark) == []
}

// The word that's two after each mark, such as the "coat" of "rips the coat".
fn things_ripped(breakdown: Breakdown) -> List<Text> {
  scenes = read_scenes(breakdown.script)
  breakdown.catalog.items.values().flat_map(item => item.changes).map(change => {
    at = change.passage
    scenes[at.scene].paragraphs[at.paragraph].words[at.start + 2].text
  })
}

test "a mark isn't drawn away by a new sentence that's like its own" {
  earlier = marked(in_a_hut("Ana rips the coat."), [(1, 1)])
  revision = revise(earlier, in_a_hut("Ana rips the map. Ana rips the coat."))
  expect things_ripped(revision.breakdown) == ["coat"]
}

test "when one of two like sentences is cut, it's that one's mark that goes" {
  earlier = marked(in_a_hut("Ana rips the map. Ana rips the coat."), [(1, 1), (5, 1)])
  expect revise(earlier, in_a_hut("Ana rips the coat.")).named(:lost_mark)
    == ["Prop 1 torn in scene 1"]
}

test "however like sentences come and go, one that stays keeps its own mark and gains none" (
  sentences: [Presence; 5],
) {
  ending = each(". ", "! ", "? ", "\n\n")
  var before = "", after = "", things = List<Int>()
  for thing, presence in sentences {
    sentence = "Ana rips the w{thing}{ending}"
    if presence != :cut { after += sentence }
    if presence != :added {
      before += sentence
      things.push(thing)
    }
  }

  for at, thing in things {
    revision = revise(marked(in_a_hut(before), [(u8(4 * at + 1), 1)]), in_a_hut(after))
    ripped = things_ripped(revision.breakdown)
    for other, presence in sentences {
      if presence == :in_both { expect ripped.has("w{other}") == (other == thing) }
    }
  }
}

test "a mark isn't left behind on a like sentence that has changed places with its own" {
  earlier = marked(in_a_hut("Ana rips the coat. Rain. Wind. Ben rips the map."), [(1, 1)])
  revision = revise(earlier, in_a_hut("Ben rips the map. Rain. Wind. Ana rips the coat."))
  expect things_ripped(revision.breakdown) == ["coat"]
}

test "however like sentences come, go and move, one that stays has its own mark, which isn't named" (
  sentences: [Presence; 5],
  seed: u8,
) {
  (ending, length) = (each(". ", "\n\n"), each(1, 3))
  all: List<Size> = List.filled_by(sentences.size, thing => thing)
  before = all.filter(thing => sentences[thing] != :added)
  var rng = random.new(seed), after = all.filter(thing => sentences[thing] != :cut)
  rng.shuffle(edit after)
  scripts = [before, after].map(
    things => in_a_hut(things.map(thing => "Ana rips the w{thing}{ending}").join(""))
  )
  for at, thing in before {
    earlier = marked(scripts[0], [(u8(4 * at + 1), length)])
    revision = revise(earlier, scripts[1])
    ripped = things_ripped(revision.breakdown)
    if after.has(thing) {
      expect ripped == ["w{thing}"] and marked_words(revision.breakdown) == marked_words(earlier)
      expect revision.named(:lost_mark) + revision.named(:reworded_mark) == []
    } else {
      expect not before.any(other => ripped.has("w{other}"))
    }
  }
}

test "two sentences that read the same keep a mark each when both are moved" {
  earlier = marked(in_a_hut("It rips. It rips. Rain. Wind. Hail."), [(1, 1), (3, 1)])
  revised = revise(earlier, in_a_hut("Rain. Wind. Hail. It rips. It rips.")).breakdown
  expect revised.catalog.items.values().flat_map(it => it.changes).map(it => it.passage.start)
    == [4, 6]
}

// The sentences of a generated draft that have any of a phrase's words.
fn sentences_with(text: Str, script: Script) -> List<List<Text>> {
  wanted = words.split(text).0.map(word => word.text)
  script.text()
    .replace(". ", "\n")
    .lines()
    .map(sentence => words.split(sentence).0.map(word => word.text))
    .filter(sentence => sentence.any(word => wanted.has(word)))
}

test "after any rewriting, a mark that stays is named just if its sentence reads differently" (
  gaps: [Gap; 16],
  mark: (u8, Length),
  edits: [Edit; 3],
) {
  var draft = Draft(gaps)
  earlier = marked(draft.script(), [mark])
  for change in edits { draft.apply(change) }
  revision = revise(earlier, draft.script())

  revised = revision.breakdown
  was = sentences_with(marked_words(earlier)[0], earlier.script)
  expect revision.named(:reworded_mark)
    == revised.catalog.items[1].changes
      .filter(_ => sentences_with(marked_words(revised)[0], revised.script) != was)
      .map(change => "Prop 1 torn in scene {change.passage.scene + 1}")
}
