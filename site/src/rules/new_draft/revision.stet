// Carries a breakdown over to a new draft of its screenplay.
import ../breakdown { Breakdown }
import ../condition { Change, Passage }
import ../items { Catalog, Item, Untick }
import ../scenes { Scene, read_scenes }
import ../script { Script }
import ../wording { passage_over, sentences_around }
import ./concerns { Concern, Warning }
import ./drafts { Drafts }
import ./orders { carry_filming, carry_story }
import ./pairing { pair_scenes }
import ./rewording { find_lifts, has_words_only_from }
import ./stretch_ends { are_named_if_hurt, carry_stretches }
import ./word_pairing { count_off_words, pair_words }

pub data Revision { breakdown: Breakdown, warnings: List<Warning> }

// What's warned of for one concern.
pub fn Revision.named(self, concern: Concern) -> List<Text> {
  @warnings.filter(it => it.concern == concern).map(it => it.subject)
}

pub fn revise(earlier: Breakdown, script: Script) -> Revision {
  claim result.breakdown.script == script

  // No item comes or goes, and each mark is on its words or is reported.
  claim result.breakdown.catalog.items.keys() == earlier.catalog.items.keys()
  claim if read_scenes(earlier.script) returns old_scenes
      and read_scenes(script) returns new_scenes
      and pair_scenes(old_scenes, new_scenes) returns paired {
    every id, item in earlier.catalog.items {
      result.breakdown.catalog.items.get(id) is some(now)
        and is_carried(item, now, result.warnings, paired)
    }
  }

  // None is both kept and reported, and no two become one.
  claim mark_count(result.breakdown.catalog) + lost_count(result.warnings)
    == mark_count(earlier.catalog)

  // A scene is crossed off just if all that it comes from was, so a new scene never is. If only
  // some of that was, it's named.
  claim if read_scenes(earlier.script) returns old_scenes
      and read_scenes(script) returns new_scenes
      and pair_scenes(old_scenes, new_scenes) returns paired {
    are_boxes_carried(earlier.filmed, result.breakdown.filmed, result.warnings, paired)
  }

  // Whichever scenes are taken for which, none is left crossed off with words that weren't, unless
  // it's named.
  claim if read_scenes(earlier.script) returns old_scenes
      and read_scenes(script) returns new_scenes {
    every to in result.breakdown.filmed {
      result.warnings.has(Concern.rewritten_scene.about("scene {new_scenes[to].number}"))
        or has_words_only_from(new_scenes[to], old_scenes, earlier.filmed)
    }
  }

  // Each stretch that goes is named, and so is each that stays but loses an end.
  claim if read_scenes(earlier.script) returns old_scenes
      and read_scenes(script) returns new_scenes
      and pair_scenes(old_scenes, new_scenes) returns paired {
    every _, item in earlier.catalog.items {
      are_named_if_hurt(item, result.warnings, earlier, paired, result.breakdown.story)
    }
  }

  drafts = pair_scenes(read_scenes(earlier.script), read_scenes(script))
  story = carry_story(earlier.story, drafts, script)
  filming = carry_filming(earlier, drafts, script)
  (filmed, box_warnings) = carry_boxes(earlier.filmed, drafts)
  (lifts, untick_warnings) = find_lifts(earlier, drafts)
  var catalog = Catalog {}, warnings = box_warnings + untick_warnings
  for id, item in earlier.catalog.items {
    // Without this, the search for the claim on marks is a long one.
    invariant every done, was in earlier.catalog.items {
      _rest.has(done)
        or (catalog.items.get(done) is some(now) and is_carried(was, now, warnings, drafts))
    }

    ticked = carry_ticks(item, lifts.filter(it => it.item == id).map(it => it.to), drafts)
    (changes, mark_warnings) = carry_marks(item, drafts)
    (stretches, stretch_warnings) = carry_stretches(item, earlier, drafts, story)
    catalog.items[id] = Item { ..ticked, changes, stretches }
    warnings += mark_warnings + stretch_warnings
  }

  Revision { breakdown: Breakdown { script, catalog, story, filming, filmed }, warnings }
}

// Returns the item with its ticks and unticks in the new draft. It's no longer unticked in the new
// scenes in `lifted_in`.
fn carry_ticks(item: Item, lifted_in: [Size], drafts: Drafts) -> Item {
  // Each new scene has the ticks of those that it comes from, and the unticks that aren't lifted.
  claim every to, origin in drafts.origins {
    result.added_to.has(to) == origin.any(from => item.added_to.has(from))
      and result.left_out_of.has(to)
        == (origin.any(from => item.left_out_of.has(from)) and not lifted_in.has(to))
      and result.taken_back_from.has(to)
        == (origin.any(from => item.taken_back_from.has(from)) and not lifted_in.has(to))
  }

  unticks = item.unticks()
    .flat_map(untick => drafts.successors(untick.scene).map(scene => Untick { ..untick, scene }))
  var carried = Item { ..item, added_to: drafts.follow(item.added_to) }
  carried.set_unticks(unticks.filter(it => not lifted_in.has(it.scene)))
  carried
}

// Returns the item's marks in the new draft, and warns of those that are lost or reworded.
fn carry_marks(item: Item, drafts: Drafts) -> (List<Change>, List<Warning>) {
  claim are_marks_carried(item, result.0, result.1, drafts)
  claim result.0.size + lost_count(result.1) == item.changes.size

  var kept = List<Change>(), warnings = List<Warning>()
  for change in item.changes {
    if find_again(change.passage, drafts) is some(passage) {
      kept.push(Change { ..change, passage })
    } else {
      warnings.push(Concern.lost_mark.about(describe(item, change, drafts.before)))
    }
  }

  known = item.changes.map(it => (it.kind, sentences_around(it.passage, drafts.before)))
  for change in kept {
    if known.has((change.kind, sentences_around(change.passage, drafts.after))) { continue }
    warnings.push(Concern.reworded_mark.about(describe(item, change, drafts.after)))
  }

  (kept, warnings)
}

fn describe(item: Item, change: Change, scenes: [Scene]) -> Text {
  "{item.label} {change.kind.label()} in scene {scenes[change.passage.scene].number}"
}

// Returns the new scenes that are crossed off. It warns of those that have been rewritten, and of
// joined scenes that only some part of was.
fn carry_boxes(earlier: [Size], drafts: Drafts) -> (List<Size>, List<Warning>) {
  claim are_boxes_carried(earlier, result.0, result.1, drafts)
  claim every to in result.0 {
    result.1.has(Concern.rewritten_scene.about("scene {drafts.after[to].number}"))
      or has_words_only_from(drafts.after[to], drafts.before, drafts.origins[to])
  }

  var filmed = List<Size>(), warnings = List<Warning>()
  for to, origin in drafts.origins {
    if not origin.any(from => earlier.has(from)) { continue }
    name = "scene {drafts.after[to].number}"
    if origin.all(from => earlier.has(from)) {
      filmed.push(to)
      if not drafts.lineage_of(to).reads_as_it_did() {
        warnings.push(Concern.rewritten_scene.about(name))
      }
    } else {
      warnings.push(Concern.partly_filmed_scene.about(name))
    }
  }

  (filmed, warnings)
}

spec fn are_boxes_carried(was: [Size], now: [Size], warnings: [Warning], drafts: Drafts) -> Bool {
  (every to in now { to < drafts.origins.size }) and every to, origin in drafts.origins {
    has_filmed = any from in origin { was.has(from) }
    has_unfilmed = any from in origin { not was.has(from) }
    now.has(to) == (has_filmed and not has_unfilmed)
      and if has_filmed and has_unfilmed {
        drafts.after.get(to) is some(scene)
          and warnings.has(Concern.partly_filmed_scene.about("scene {scene.number}"))
      }
  }
}

spec fn mark_count(catalog: Catalog) -> Int {
  catalog.items.values().sum(item => item.changes.size)
}

spec fn lost_count(warnings: [Warning]) -> Int { warnings.count(it => it.concern == :lost_mark) }

// It's the same item, and its marks have been carried over.
spec fn is_carried(was: Item, now: Item, warnings: [Warning], drafts: Drafts) -> Bool {
  now.label == was.label
    and now.category == was.category
    and now.names == was.names
    and are_marks_carried(was, now.changes, warnings, drafts)
}

// Each of the item's marks is kept or is reported, and none is made up.
spec fn are_marks_carried(item: Item, now: [Change], warnings: [Warning], drafts: Drafts) -> Bool {
  opaque

  (every change in item.changes {
    (any kept in now { is_same_mark(change, kept, drafts) })
      or is_reported(item, change, drafts, warnings)
  })
    and every kept in now {
      any change in item.changes { is_same_mark(change, kept, drafts) }
    }
}

spec fn is_reported(item: Item, change: Change, drafts: Drafts, warnings: [Warning]) -> Bool {
  drafts.before.get(change.passage.scene) is some(scene)
    and warnings.has(
      Concern.lost_mark.about("{item.label} {change.kind.label()} in scene {scene.number}")
    )
}

spec fn is_same_mark(was: Change, now: Change, drafts: Drafts) -> Bool {
  now.kind == was.kind
    and now.is_permanent == was.is_permanent
    and was.passage.scene < drafts.before.size
    and is_on_its_words(was.passage, now.passage, drafts)
}

// It begins and ends on the same words as it did, and has all the others. Or its scene has been
// split or joined, and it has the first of them, up to where a paragraph now ends.
spec fn is_on_its_words(was: Passage, now: Passage, drafts: Drafts) -> Bool {
  opaque

  scene = drafts.after.get(now.scene) else return false
  (old_words, new_words) = (words_under(was, drafts.before[was.scene]), words_under(now, scene))
  is_whole = new_words.first() == old_words.first()
    and new_words.last() == old_words.last()
    and every word in old_words { new_words.has(word) }
  is_split = drafts.origins.count(origin => origin.has(was.scene)) > 1
  is_joined = drafts.origins.any(origin => origin.has(was.scene) and origin.size > 1)
  is_cut_short = (is_split or is_joined)
    and old_words.starts_with(new_words)
    and scene.paragraphs.get(now.paragraph)?.words.size == now.end
  old_words.size > 0 and new_words.size > 0 and (is_whole or is_cut_short)
}

spec fn words_under(passage: Passage, scene: Scene) -> [Text] {
  if passage.paragraph >= scene.paragraphs.size { return [] }
  all = scene.paragraphs[passage.paragraph].words
  if passage.end > all.size { [] } else { all[passage.start..passage.end].map(word => word.key) }
}

// Finds a passage in the new draft of its scene. Part of it won't do, or the tear in "rips the
// coat" would stay on in "folds the coat", unless the scene has only been split or joined.
fn find_again(passage: Passage, drafts: Drafts) -> Passage? {
  require passage.scene < drafts.before.size
  claim if result is some(now) { is_on_its_words(passage, now, drafts) }

  own = drafts.before[passage.scene]
  lineage = drafts.lineage_of(try drafts.successors(passage.scene).first())
  is_recut = lineage.is_only_recut()
  kept = if is_recut { count_off_words(lineage) } else { pair_words(own, lineage.pieces) }
  found = try passage_over(kept.filter(it => it.0.overlaps(passage)).map(it => it.1))
  scene = drafts.after[found.scene]
  (was, now) = (try keys_at(passage, own), try keys_at(found, scene))
  is_cut_short =
    is_recut and was.starts_with(now) and found.end == scene.paragraphs[found.paragraph].words.size
  if has_all_of(was, now) or is_cut_short { found } else { none }
}

// It's none if the scene has no such words, which only a damaged copy could ask for.
fn keys_at(passage: Passage, scene: Scene) -> List<Text>? {
  claim if result is some(keys) { keys.size > 0 and keys == words_under(passage, scene) }

  paragraph = try scene.paragraphs.get(passage.paragraph)
  (try paragraph.words.slice(passage.start, passage.end)).map(word => word.key)
}

// The words are all there, in order. There may be new ones between them, but none at either end.
fn has_all_of(was: [Text], now: [Text]) -> Bool {
  claim if result {
    now.first() == was.first() and now.last() == was.last() and every word in was { now.has(word) }
  }

  var matched: Size = 0
  for word in now {
    invariant matched <= was.size and every found in was[..matched] { now.has(found) }

    if was.get(matched) == word { matched += 1 }
  }

  matched == was.size and now.first() == was.first() and now.last() == was.last()
}
