// Finds the marks that a new draft has kept, but may no longer mean. Only a person can tell whether
// a sentence still tears the coat.
import ./breakdown { Breakdown }
import ./condition { Passage }
import ./revision { places_of, sentences_of }
import ./scenes { Scene, read_scenes }

// Describes each mark in `revised` whose sentence doesn't read as it did in `earlier`.
pub fn reworded_marks(earlier: Breakdown, revised: Breakdown) -> List<Text> {
  (before, after) = (read_scenes(earlier.script), read_scenes(revised.script))
  var reworded = List<Text>()
  for id, item in revised.catalog.items {
    known =
      earlier.catalog.items[id].changes.map(it => (it.kind, sentences_around(it.passage, before)))
    for change in item.changes {
      if known.has((change.kind, sentences_around(change.passage, after))) { continue }
      reworded.push(
        "{item.label} {change.kind.label()} in scene {after[change.passage.scene].number}"
      )
    }
  }

  reworded
}

// Each sentence that has a word of the passage, as its words' keys.
fn sentences_around(passage: Passage, scenes: [Scene]) -> List<List<Text>> {
  scene = scenes[passage.scene]
  places = places_of(scene)
  var found = List<List<Text>>(), start = 0
  for sentence in sentences_of(scene) {
    end = start + sentence.size
    if places[start..end].any(place => place.overlaps(passage)) { found.push(sentence) }
    start = end
  }

  found
}
