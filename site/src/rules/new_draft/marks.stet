// Finds each marked change in a new draft.
import ../condition { Change, Passage }
import ../items { Item }
import ../scenes { Scene }
import ../wording { passage_over, sentences_around }
import ./concerns { Concern, Warning, lost_mark_count, warns_of }
import ./drafts { Drafts }
import ./word_pairing { count_off_words, pair_words }

// Returns the item's marks in the new draft, and warns of those that are lost or reworded.
pub fn carry_marks(item: Item, drafts: Drafts) -> (List<Change>, List<Warning>) {
  claim are_marks_carried(item, result.0, result.1, drafts)
  claim result.0.size + lost_mark_count(result.1) == item.changes.size

  var kept = List<Change>(), warnings = List<Warning>()
  for change in item.changes {
    if find_again(change.passage, drafts) is some(passage) {
      kept.push(Change { ..change, passage })
    } else {
      warnings.push(Concern.lost_mark.about(describe(item, change, drafts.before)))
    }
  }

  known = item.changes.map(it => (it.kind, sentences_around(it.passage, drafts.before)))
  for change in kept {
    if known.has((change.kind, sentences_around(change.passage, drafts.after))) { continue }
    warnings.push(Concern.reworded_mark.about(describe(item, change, drafts.after)))
  }

  (kept, warnings)
}

fn describe(item: Item, change: Change, scenes: [Scene]) -> Text {
  "{item.label} {change.kind.label()} in scene {scenes[change.passage.scene].number}"
}

// Finds a passage in the new draft of its scene. Part of it won't do, or the tear in "rips the
// coat" would stay on in "folds the coat", unless the scene has only been split or joined.
fn find_again(passage: Passage, drafts: Drafts) -> Passage? {
  require passage.scene < drafts.before.size
  claim if result is some(now) { is_on_its_words(passage, now, drafts) }

  own = drafts.before[passage.scene]
  lineage = drafts.lineage_of(try drafts.successors(passage.scene).first())
  is_recut = lineage.is_only_recut()
  kept = if is_recut { count_off_words(lineage) } else { pair_words(own, lineage.pieces) }
  found = try passage_over(kept.filter(it => it.0.overlaps(passage)).map(it => it.1))
  scene = drafts.after[found.scene]
  (was, now) = (try keys_at(passage, own), try keys_at(found, scene))
  is_cut_short =
    is_recut and was.starts_with(now) and found.end == scene.paragraphs[found.paragraph].words.size
  if has_all_of(was, now) or is_cut_short { found } else { none }
}

// It's none if the scene has no such words, which only a damaged copy could ask for.
fn keys_at(passage: Passage, scene: Scene) -> List<Text>? {
  claim if result is some(keys) { keys.size > 0 and keys == words_under(passage, scene) }

  paragraph = try scene.paragraphs.get(passage.paragraph)
  (try paragraph.words.slice(passage.start, passage.end)).map(word => word.key)
}

// The words are all there, in order. There may be new ones between them, but none at either end.
fn has_all_of(was: [Text], now: [Text]) -> Bool {
  claim if result {
    now.first() == was.first() and now.last() == was.last() and every word in was { now.has(word) }
  }

  var matched: Size = 0
  for word in now {
    invariant matched <= was.size and every found in was[..matched] { now.has(found) }

    if was.get(matched) == word { matched += 1 }
  }

  matched == was.size and now.first() == was.first() and now.last() == was.last()
}

// Each of the item's marks is kept or is reported, and none is made up.
pub spec fn are_marks_carried(
  item: Item,
  now: [Change],
  warnings: [Warning],
  drafts: Drafts,
) -> Bool {
  opaque

  (every change in item.changes {
    (any kept in now { is_same_mark(change, kept, drafts) })
      or is_reported(item, change, drafts, warnings)
  })
    and every kept in now {
      any change in item.changes { is_same_mark(change, kept, drafts) }
    }
}

spec fn is_reported(item: Item, change: Change, drafts: Drafts, warnings: [Warning]) -> Bool {
  drafts.before.get(change.passage.scene) is some(scene)
    and warns_of(warnings, :lost_mark, "{item.label} {change.kind.label()} in scene {scene.number}")
}

spec fn is_same_mark(was: Change, now: Change, drafts: Drafts) -> Bool {
  now.kind == was.kind
    and now.is_permanent == was.is_permanent
    and was.passage.scene < drafts.before.size
    and is_on_its_words(was.passage, now.passage, drafts)
}

// It begins and ends on the same words as it did, and has all the others. Or its scene has been
// split or joined, and it has the first of them, up to where a paragraph now ends.
spec fn is_on_its_words(was: Passage, now: Passage, drafts: Drafts) -> Bool {
  opaque

  scene = drafts.after.get(now.scene) else return false
  (old_words, new_words) = (words_under(was, drafts.before[was.scene]), words_under(now, scene))
  is_whole = new_words.first() == old_words.first()
    and new_words.last() == old_words.last()
    and every word in old_words { new_words.has(word) }
  is_split = drafts.origins.count(origin => origin.has(was.scene)) > 1
  is_joined = drafts.origins.any(origin => origin.has(was.scene) and origin.size > 1)
  is_cut_short = (is_split or is_joined)
    and old_words.starts_with(new_words)
    and scene.paragraphs.get(now.paragraph)?.words.size == now.end
  old_words.size > 0 and new_words.size > 0 and (is_whole or is_cut_short)
}

spec fn words_under(passage: Passage, scene: Scene) -> [Text] {
  if passage.paragraph >= scene.paragraphs.size { return [] }
  all = scene.paragraphs[passage.paragraph].words
  if passage.end > all.size { [] } else { all[passage.start..passage.end].map(word => word.key) }
}
