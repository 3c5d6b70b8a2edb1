// Carries a breakdown over to a new draft of its screenplay.
import diff
import ./breakdown { Breakdown, as_written, has_each_scene_once, place_in, sorts_to_every_scene }
import ./condition { Change, Passage }
import ./scenes { Scene, read_scenes }
import ./script { Script }

// `lost` describes each marked change whose words weren't all found in the new draft.
pub data Revision { breakdown: Breakdown, lost: List<Text> }

pub fn revise(earlier: Breakdown, script: Script) -> Revision {
  (before, after) = (read_scenes(earlier.script), read_scenes(script))
  moved_to = match_scenes(before, after)
  var catalog = copy earlier.catalog, lost = List<Text>()
  for _, edit item in catalog.items {
    item.added_to = follow_moves(item.added_to, moved_to)
    item.left_out_of = follow_moves(item.left_out_of, moved_to)
    for change in replace(edit item.changes, []) {
      scene = before[change.passage.scene]
      if moved_to[scene.index] is some(index)
          and find_again(change.passage, scene, after[index]) is some(passage) {
        item.changes.push(Change { ..change, passage })
      } else {
        lost.push("{item.label} {change.kind.label()} in scene {scene.number}")
      }
    }
  }

  proof sorts_to_every_scene(earlier.story, as_written(earlier.script))
  proof sorts_to_every_scene(earlier.filming, as_written(earlier.script))
  story = carry_story(earlier, moved_to, script)
  filming = carry_filming(earlier, moved_to, script)
  Revision { breakdown: Breakdown { script, catalog, story, filming }, lost }
}

fn follow_moves(scenes: [Size], moved_to: [Size?]) -> List<Size> {
  claim every scene in result { moved_to.has(scene) }
  claim every scene in scenes {
    if moved_to.get(scene) is some(some(to)) { result.has(to) }
  }

  claim if scenes.all_distinct(scene => scene) and is_one_to_one(moved_to) {
    result.all_distinct(scene => scene)
  }

  scenes.filter_map(scene => try moved_to.get(scene))
}

// No two old scenes are taken for the same new one.
spec fn is_one_to_one(moved_to: [Size?]) -> Bool {
  every later in 0..moved_to.size {
    every earlier in 0..later {
      moved_to[later] is none or moved_to[later] != moved_to[earlier]
    }
  }
}

spec fn is_pairing(moved_to: [Size?], scene_count: Int) -> Bool {
  is_one_to_one(moved_to) and every to in moved_to {
    if to is some(scene) { scene < scene_count }
  }
}

// Two scenes may be the same one if they share a heading, or this percentage of their words.
const least_likeness = 50

// Returns each old scene's index in the new draft, pairing off the most alike first.
fn match_scenes(before: [Scene], after: [Scene]) -> List<Size?> {
  proved require every at, scene in after { scene.index == at }
  claim result.size == before.size and is_pairing(result, after.size)

  var pairs = List<(Int, Size, Size)>()
  new_words = after.map(scene => Set.of(keys_of(scene)))
  for was in before {
    invariant every pair in pairs { pair.2 < after.size }

    old_words = Set.of(keys_of(was))
    for now in after {
      invariant every pair in pairs { pair.2 < after.size }

      bonus = if was.heading.text == now.heading.text { least_likeness } else { 0 }
      likeness = percent_shared(old_words, new_words[now.index]) + bonus
      if likeness >= least_likeness { pairs.push((-likeness, was.index, now.index)) }
    }
  }

  var moved_to: List<Size?> = List.filled(before.size, none)
  for (_, from, to) in pairs.sorted() {
    invariant is_pairing(moved_to, after.size)

    if moved_to[from] is none and not moved_to.has(to) { moved_to[from] = to }
  }

  moved_to
}

fn percent_shared(one: Set<Text>, other: Set<Text>) -> Int {
  var in_both = 0
  for word in one {
    if other.has(word) { in_both += 1 }
  }

  100 * in_both / (one.size + other.size - in_both)
}

fn keys_of(scene: Scene) -> List<Text> {
  scene.paragraphs.flat_map(paragraph => paragraph.words.map(word => word.key))
}

pub fn places_of(scene: Scene) -> List<Passage> {
  var places = List<Passage>()
  for index, paragraph in scene.paragraphs {
    for word in 0..paragraph.words.size { places.push(Passage.word(scene.index, index, word)) }
  }

  places
}

// Finds a passage in the new draft of its scene. Part of it won't do, or the tear in "rips the
// coat" would stay on in "folds the coat".
fn find_again(passage: Passage, before: Scene, after: Scene) -> Passage? {
  (old_places, new_places) = (places_of(before), places_of(after))
  kept = compare_words(before, after).filter_map(step => {
    if step is :same(from, to) and old_places[from].overlaps(passage) {
      new_places[to]
    } else {
      none
    }
  })

  found = try first_stretch(kept)
  if has_all_of(try keys_at(passage, before), try keys_at(found, after)) { found } else { none }
}

// It's none if the scene has no such words, which only a damaged copy could ask for.
fn keys_at(passage: Passage, scene: Scene) -> List<Text>? {
  paragraph = try scene.paragraphs.get(passage.paragraph)
  (try paragraph.words.slice(passage.start, passage.end)).map(word => word.key)
}

// The words are all there, in order. There may be new ones between them, but none at either end.
fn has_all_of(was: [Text], now: [Text]) -> Bool {
  var matched: Size = 0
  for word in now {
    if was.get(matched) == word { matched += 1 }
  }

  matched == was.size and now.first() == was.first() and now.last() == was.last()
}

// Compares two drafts of a scene. The sentences that haven't changed cut both into stretches, and a
// word is only paired within its own. So a mark can't stray to another sentence that's like its
// own.
fn compare_words(before: Scene, after: Scene) -> List<diff.ItemChange> {
  (old_sentences, new_sentences) = (sentences_of(before), sentences_of(after))
  var old_words = List<(Int, Text)>(), new_words = List<(Int, Text)>(), stretch = 0
  for step in diff.items(old_sentences, new_sentences) {
    match step {
      :removed(from) => old_words += in_stretch(stretch, old_sentences[from])
      :added(to) => new_words += in_stretch(stretch, new_sentences[to])
      :same(from, to) => {
        old_words += in_stretch(stretch + 1, old_sentences[from])
        new_words += in_stretch(stretch + 1, new_sentences[to])
        stretch += 2
      }
    }
  }

  diff.items(old_words, new_words)
}

fn in_stretch(stretch: Int, sentence: [Text]) -> List<(Int, Text)> {
  sentence.map(word => (stretch, word))
}

fn sentences_of(scene: Scene) -> List<List<Text>> {
  var sentences = List<List<Text>>()
  for paragraph in scene.paragraphs {
    for at, word in paragraph.words {
      if at == 0 or word.before.bytes.any(c => c is '.' | '!' | '?') { sentences.push([]) }
      sentences[sentences.size - 1].push(word.key)
    }
  }

  sentences
}

// The passage from the first of these words to the last of them that's in the same paragraph.
pub fn first_stretch(places: [Passage]) -> Passage? {
  first = try places.first()
  beside = places.filter(it => (it.scene, it.paragraph) == (first.scene, first.paragraph))
  Passage { ..first, end: try beside.map(it => it.end).max() }
}

// The story follows the new draft, except that each flashback stays where it had been placed.
fn carry_story(earlier: Breakdown, moved_to: [Size?], script: Script) -> List<Size> {
  proved require has_each_scene_once(earlier.story, moved_to.size)
    and is_pairing(moved_to, script.scenes.size)
  claim has_each_scene_once(result, script.scenes.size)

  // Compared this way round, of two scenes that have swapped it's the one that went back that
  // counts as placed.
  placed = diff.items(earlier.story, as_written(earlier.script))
    .filter_map(step => if step is :removed(at) { moved_to[earlier.story[at]] } else { none })
  survivors = follow_moves(earlier.story, moved_to)
  var story = as_written(script).filter(scene => not placed.has(scene))
  for at, scene in survivors {
    invariant story.all_distinct(it => it)
    invariant every other: Size {
      story.has(other)
        == (other < script.scenes.size and (not placed.has(other) or survivors[..at].has(other)))
    }

    if not placed.has(scene) { continue }
    story.insert(if at == 0 { 0 } else { place_in(story, survivors[at - 1]) + 1 }, scene)
  }

  story
}

// Once there's a schedule, new scenes go at the end of it.
fn carry_filming(earlier: Breakdown, moved_to: [Size?], script: Script) -> List<Size> {
  proved require has_each_scene_once(earlier.filming, moved_to.size)
    and is_pairing(moved_to, script.scenes.size)
  claim has_each_scene_once(result, script.scenes.size)

  if earlier.filming == as_written(earlier.script) { return as_written(script) }
  scheduled = follow_moves(earlier.filming, moved_to)
  scheduled + as_written(script).filter(scene => not scheduled.has(scene))
}
