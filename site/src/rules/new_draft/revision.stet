// Carries a breakdown over to a new draft of its screenplay.
import ../breakdown { Breakdown }
import ../condition { Change, Passage }
import ../items { Catalog, Item, Untick }
import ../scenes { Scene, read_scenes }
import ../script { Script }
import ../stretches { Stretch }
import ../wording { passage_over }
import ./drafts { Drafts }
import ./orders { carry_filming, carry_story }
import ./pairing { pair_scenes }
import ./rewording { has_words_only_from, outdated_unticks, overruled_unticks, rewritten_scenes }
import ./stretch_ends { StretchNews, carry_stretch, stretch_news }
import ./word_pairing { count_off_words, pair_words }

// `lost` describes each marked change whose words weren't all found in the new draft, and
// `lifted` each untick that's been taken off because a new sentence names its item. `rewritten` has
// the scenes that are still crossed off though their words have changed, and `partly_filmed` those
// that have been joined from scenes of which only some were.
pub data Revision {
  breakdown: Breakdown,
  lost: List<Text>,
  lifted: List<Text>,
  rewritten: List<Text>,
  partly_filmed: List<Text>,
  stretches: StretchNews,
}

pub fn revise(earlier: Breakdown, script: Script) -> Revision {
  claim result.breakdown.script == script

  // No item comes or goes, and each mark is on its words or is reported.
  claim result.breakdown.catalog.items.keys() == earlier.catalog.items.keys()
  claim if read_scenes(earlier.script) returns old_scenes
      and read_scenes(script) returns new_scenes
      and pair_scenes(old_scenes, new_scenes) returns paired {
    every id, item in earlier.catalog.items {
      result.breakdown.catalog.items.get(id) is some(now)
        and is_carried(item, now, result.lost, paired)
    }
  }

  // None is both kept and reported, and no two become one.
  claim mark_count(result.breakdown.catalog) + result.lost.size == mark_count(earlier.catalog)

  // A scene is crossed off just if all that it comes from was, so a new scene never is. If only
  // some of that was, it's named.
  claim if read_scenes(earlier.script) returns old_scenes
      and read_scenes(script) returns new_scenes
      and pair_scenes(old_scenes, new_scenes) returns paired {
    are_boxes_carried(earlier.filmed, result.breakdown.filmed, result.partly_filmed, paired)
  }

  // Whichever scenes are taken for which, none is left crossed off with words that weren't, unless
  // it's named.
  claim if read_scenes(earlier.script) returns old_scenes
      and read_scenes(script) returns new_scenes {
    every to in result.breakdown.filmed {
      result.rewritten.has("scene {new_scenes[to].number}")
        or has_words_only_from(new_scenes[to], old_scenes, earlier.filmed)
    }
  }

  drafts = pair_scenes(read_scenes(earlier.script), read_scenes(script))
  outdated = outdated_unticks(earlier.catalog, drafts)
  overruled = overruled_unticks(earlier, drafts)
  story = carry_story(earlier.story, drafts, script)
  var catalog = Catalog {}, lost = List<Text>(), lifted = List<Text>()
  for id, item in earlier.catalog.items {
    // Without this, the search for the claim on marks is a long one.
    invariant every done, was in earlier.catalog.items {
      _rest.has(done)
        or (catalog.items.get(done) is some(now) and is_carried(was, now, lost, drafts))
    }

    named_anew = outdated.filter(it => it.0 == id).map(it => it.1)
    lifted_in = named_anew + overruled.filter(it => it.0 == id).map(it => it.1)
    stretches = item.stretches.filter_map(it => carry_stretch(it, earlier.story, drafts, story))
    (carried, its_lost) = carry_item(item, drafts, lifted_in, stretches)
    catalog.items[id] = carried
    lost += its_lost
    lifted += named_anew.map(scene => "{item.label} in scene {drafts.after[scene].number}")
  }

  filming = carry_filming(earlier, drafts, script)
  (filmed, partly_filmed) = carry_filmed(earlier.filmed, drafts)
  rewritten = rewritten_scenes(filmed, drafts)
  stretches = stretch_news(earlier, drafts, story)
  breakdown = Breakdown { script, catalog, story, filming, filmed }
  Revision { breakdown, lost, lifted, rewritten, partly_filmed, stretches }
}

// Returns the item as it is in the new draft, where it has these stretches, and the marks that it
// has lost. It's no longer left out of the new scenes in `lifted_in`.
fn carry_item(
  item: Item,
  drafts: Drafts,
  lifted_in: [Size],
  stretches: List<Stretch>,
) -> (Item, List<Text>) {
  claim is_carried(item, result.0, result.1, drafts)
  claim result.0.stretches == stretches
  claim result.0.changes.size + result.1.size == item.changes.size

  // Each new scene has the ticks of those that it comes from, and the unticks that aren't lifted.
  claim every to, origin in drafts.origins {
    result.0.added_to.has(to) == origin.any(from => item.added_to.has(from))
      and result.0.left_out_of.has(to)
        == (origin.any(from => item.left_out_of.has(from)) and not lifted_in.has(to))
      and result.0.taken_back_from.has(to)
        == (origin.any(from => item.taken_back_from.has(from)) and not lifted_in.has(to))
  }

  var changes = List<Change>(), lost = List<Text>()
  for change in item.changes {
    scene = drafts.before[change.passage.scene]
    if find_again(change.passage, drafts) is some(passage) {
      changes.push(Change { ..change, passage })
    } else {
      lost.push("{item.label} {change.kind.label()} in scene {scene.number}")
    }
  }

  added_to = drafts.follow(item.added_to)
  unticks = item.unticks()
    .flat_map(untick => drafts.successors(untick.scene).map(scene => Untick { ..untick, scene }))
  var carried = Item { ..item, added_to, changes, stretches }
  carried.set_unticks(unticks.filter(it => not lifted_in.has(it.scene)))
  (carried, lost)
}

// Returns the new scenes that are crossed off, and the names of those that only some part of was.
fn carry_filmed(earlier: [Size], drafts: Drafts) -> (List<Size>, List<Text>) {
  claim are_boxes_carried(earlier, result.0, result.1, drafts)

  var filmed = List<Size>(), partly_filmed = List<Text>()
  for to, origin in drafts.origins {
    if not origin.any(from => earlier.has(from)) { continue }
    if origin.all(from => earlier.has(from)) {
      filmed.push(to)
    } else {
      partly_filmed.push("scene {drafts.after[to].number}")
    }
  }

  (filmed, partly_filmed)
}

spec fn are_boxes_carried(was: [Size], now: [Size], partly_filmed: [Text], drafts: Drafts) -> Bool {
  (every to in now { to < drafts.origins.size }) and every to, origin in drafts.origins {
    has_filmed = any from in origin { was.has(from) }
    has_unfilmed = any from in origin { not was.has(from) }
    now.has(to) == (has_filmed and not has_unfilmed)
      and if has_filmed and has_unfilmed {
        drafts.after.get(to) is some(scene) and partly_filmed.has("scene {scene.number}")
      }
  }
}

spec fn mark_count(catalog: Catalog) -> Int {
  catalog.items.values().sum(item => item.changes.size)
}

// It's the same item. Each of its marks is kept or is reported, and none is made up.
spec fn is_carried(was: Item, now: Item, lost: [Text], drafts: Drafts) -> Bool {
  opaque

  now.label == was.label
    and now.category == was.category
    and now.names == was.names
    and (every change in was.changes {
      (any kept in now.changes { is_same_mark(change, kept, drafts) })
        or is_reported(was, change, drafts, lost)
    })
    and every kept in now.changes {
      any change in was.changes { is_same_mark(change, kept, drafts) }
    }
}

spec fn is_reported(item: Item, change: Change, drafts: Drafts, lost: [Text]) -> Bool {
  drafts.before.get(change.passage.scene) is some(scene)
    and lost.has("{item.label} {change.kind.label()} in scene {scene.number}")
}

spec fn is_same_mark(was: Change, now: Change, drafts: Drafts) -> Bool {
  now.kind == was.kind
    and now.is_permanent == was.is_permanent
    and was.passage.scene < drafts.before.size
    and is_on_its_words(was.passage, now.passage, drafts)
}

// It begins and ends on the same words as it did, and has all the others. Or its scene has been
// split or joined, and it has the first of them, up to where a paragraph now ends.
spec fn is_on_its_words(was: Passage, now: Passage, drafts: Drafts) -> Bool {
  opaque

  scene = drafts.after.get(now.scene) else return false
  (old_words, new_words) = (words_under(was, drafts.before[was.scene]), words_under(now, scene))
  is_whole = new_words.first() == old_words.first()
    and new_words.last() == old_words.last()
    and every word in old_words { new_words.has(word) }
  is_split = drafts.origins.count(origin => origin.has(was.scene)) > 1
  is_joined = drafts.origins.any(origin => origin.has(was.scene) and origin.size > 1)
  is_cut_short = (is_split or is_joined)
    and old_words.starts_with(new_words)
    and scene.paragraphs.get(now.paragraph)?.words.size == now.end
  old_words.size > 0 and new_words.size > 0 and (is_whole or is_cut_short)
}

spec fn words_under(passage: Passage, scene: Scene) -> [Text] {
  if passage.paragraph >= scene.paragraphs.size { return [] }
  all = scene.paragraphs[passage.paragraph].words
  if passage.end > all.size { [] } else { all[passage.start..passage.end].map(word => word.key) }
}

// Finds a passage in the new draft of its scene. Part of it won't do, or the tear in "rips the
// coat" would stay on in "folds the coat", unless the scene has only been split or joined.
fn find_again(passage: Passage, drafts: Drafts) -> Passage? {
  require passage.scene < drafts.before.size
  claim if result is some(now) { is_on_its_words(passage, now, drafts) }

  own = drafts.before[passage.scene]
  lineage = try drafts.lineage_of(try drafts.successors(passage.scene).first())
  is_recut = lineage.is_only_recut()
  kept = if is_recut { count_off_words(lineage) } else { pair_words(own, lineage.pieces) }
  found = try passage_over(kept.filter(it => it.0.overlaps(passage)).map(it => it.1))
  scene = drafts.after[found.scene]
  (was, now) = (try keys_at(passage, own), try keys_at(found, scene))
  is_cut_short =
    is_recut and was.starts_with(now) and found.end == scene.paragraphs[found.paragraph].words.size
  if has_all_of(was, now) or is_cut_short { found } else { none }
}

// It's none if the scene has no such words, which only a damaged copy could ask for.
fn keys_at(passage: Passage, scene: Scene) -> List<Text>? {
  claim if result is some(keys) { keys.size > 0 and keys == words_under(passage, scene) }

  paragraph = try scene.paragraphs.get(passage.paragraph)
  (try paragraph.words.slice(passage.start, passage.end)).map(word => word.key)
}

// The words are all there, in order. There may be new ones between them, but none at either end.
fn has_all_of(was: [Text], now: [Text]) -> Bool {
  claim if result {
    now.first() == was.first() and now.last() == was.last() and every word in was { now.has(word) }
  }

  var matched: Size = 0
  for word in now {
    invariant matched <= was.size and every found in was[..matched] { now.has(found) }

    if was.get(matched) == word { matched += 1 }
  }

  matched == was.size and now.first() == was.first() and now.last() == was.last()
}
