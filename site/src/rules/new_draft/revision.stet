// Carries a breakdown over to a new draft of its screenplay.
import ../breakdown { Breakdown }
import ../items { Catalog, Item, Untick }
import ../scenes { read_scenes }
import ../script { Script }
import ./concerns { Concern, Warning }
import ./drafts { Drafts }
import ./marks { are_marks_carried, carry_marks, lost_count }
import ./orders { carry_filming, carry_story }
import ./pairing { pair_scenes }
import ./rewording { find_lifts, has_words_only_from }
import ./stretch_ends { are_named_if_hurt, carry_stretches }

pub data Revision { breakdown: Breakdown, warnings: List<Warning> }

// What's warned of for one concern.
pub fn Revision.named(self, concern: Concern) -> List<Text> {
  @warnings.filter(it => it.concern == concern).map(it => it.subject)
}

pub fn revise(earlier: Breakdown, script: Script) -> Revision {
  claim result.breakdown.script == script

  // No item comes or goes, and each mark is on its words or is reported.
  claim result.breakdown.catalog.items.keys() == earlier.catalog.items.keys()
  claim if read_scenes(earlier.script) returns old_scenes
      and read_scenes(script) returns new_scenes
      and pair_scenes(old_scenes, new_scenes) returns paired {
    every id, item in earlier.catalog.items {
      result.breakdown.catalog.items.get(id) is some(now)
        and is_carried(item, now, result.warnings, paired)
    }
  }

  // None is both kept and reported, and no two become one.
  claim mark_count(result.breakdown.catalog) + lost_count(result.warnings)
    == mark_count(earlier.catalog)

  // A scene is crossed off just if all that it comes from was, so a new scene never is. If only
  // some of that was, it's named.
  claim if read_scenes(earlier.script) returns old_scenes
      and read_scenes(script) returns new_scenes
      and pair_scenes(old_scenes, new_scenes) returns paired {
    are_boxes_carried(earlier.filmed, result.breakdown.filmed, result.warnings, paired)
  }

  // Whichever scenes are taken for which, none is left crossed off with words that weren't, unless
  // it's named.
  claim if read_scenes(earlier.script) returns old_scenes
      and read_scenes(script) returns new_scenes {
    every to in result.breakdown.filmed {
      result.warnings.has(Concern.rewritten_scene.about("scene {new_scenes[to].number}"))
        or has_words_only_from(new_scenes[to], old_scenes, earlier.filmed)
    }
  }

  // Each stretch that goes is named, and so is each that stays but loses an end.
  claim if read_scenes(earlier.script) returns old_scenes
      and read_scenes(script) returns new_scenes
      and pair_scenes(old_scenes, new_scenes) returns paired {
    every _, item in earlier.catalog.items {
      are_named_if_hurt(item, result.warnings, earlier, paired, result.breakdown.story)
    }
  }

  drafts = pair_scenes(read_scenes(earlier.script), read_scenes(script))
  story = carry_story(earlier.story, drafts, script)
  filming = carry_filming(earlier, drafts, script)
  (filmed, box_warnings) = carry_boxes(earlier.filmed, drafts)
  (lifts, untick_warnings) = find_lifts(earlier, drafts)
  var catalog = Catalog {}, warnings = box_warnings + untick_warnings
  for id, item in earlier.catalog.items {
    // Without this, the search for the claim on marks is a long one.
    invariant every done, was in earlier.catalog.items {
      _rest.has(done)
        or (catalog.items.get(done) is some(now) and is_carried(was, now, warnings, drafts))
    }

    ticked = carry_ticks(item, lifts.filter(it => it.item == id).map(it => it.to), drafts)
    (changes, mark_warnings) = carry_marks(item, drafts)
    (stretches, stretch_warnings) = carry_stretches(item, earlier, drafts, story)
    catalog.items[id] = Item { ..ticked, changes, stretches }
    warnings += mark_warnings + stretch_warnings
  }

  Revision { breakdown: Breakdown { script, catalog, story, filming, filmed }, warnings }
}

// Returns the item with its ticks and unticks in the new draft. It's no longer unticked in the new
// scenes in `lifted_in`.
fn carry_ticks(item: Item, lifted_in: [Size], drafts: Drafts) -> Item {
  // Each new scene has the ticks of those that it comes from, and the unticks that aren't lifted.
  claim every to, origin in drafts.origins {
    result.added_to.has(to) == origin.any(from => item.added_to.has(from))
      and result.left_out_of.has(to)
        == (origin.any(from => item.left_out_of.has(from)) and not lifted_in.has(to))
      and result.taken_back_from.has(to)
        == (origin.any(from => item.taken_back_from.has(from)) and not lifted_in.has(to))
  }

  unticks = item.unticks()
    .flat_map(untick => drafts.successors(untick.scene).map(scene => Untick { ..untick, scene }))
  var carried = Item { ..item, added_to: drafts.follow(item.added_to) }
  carried.set_unticks(unticks.filter(it => not lifted_in.has(it.scene)))
  carried
}

// Returns the new scenes that are crossed off. It warns of those that have been rewritten, and of
// joined scenes that only some part of was.
fn carry_boxes(earlier: [Size], drafts: Drafts) -> (List<Size>, List<Warning>) {
  claim are_boxes_carried(earlier, result.0, result.1, drafts)
  claim every to in result.0 {
    result.1.has(Concern.rewritten_scene.about("scene {drafts.after[to].number}"))
      or has_words_only_from(drafts.after[to], drafts.before, drafts.origins[to])
  }

  var filmed = List<Size>(), warnings = List<Warning>()
  for to, origin in drafts.origins {
    if not origin.any(from => earlier.has(from)) { continue }
    name = "scene {drafts.after[to].number}"
    if origin.all(from => earlier.has(from)) {
      filmed.push(to)
      if not drafts.lineage_of(to).reads_as_it_did() {
        warnings.push(Concern.rewritten_scene.about(name))
      }
    } else {
      warnings.push(Concern.partly_filmed_scene.about(name))
    }
  }

  (filmed, warnings)
}

spec fn are_boxes_carried(was: [Size], now: [Size], warnings: [Warning], drafts: Drafts) -> Bool {
  (every to in now { to < drafts.origins.size }) and every to, origin in drafts.origins {
    has_filmed = any from in origin { was.has(from) }
    has_unfilmed = any from in origin { not was.has(from) }
    now.has(to) == (has_filmed and not has_unfilmed)
      and if has_filmed and has_unfilmed {
        drafts.after.get(to) is some(scene)
          and warnings.has(Concern.partly_filmed_scene.about("scene {scene.number}"))
      }
  }
}

spec fn mark_count(catalog: Catalog) -> Int {
  catalog.items.values().sum(item => item.changes.size)
}

// It's the same item, and its marks have been carried over.
spec fn is_carried(was: Item, now: Item, warnings: [Warning], drafts: Drafts) -> Bool {
  now.label == was.label
    and now.category == was.category
    and now.names == was.names
    and are_marks_carried(was, now.changes, warnings, drafts)
}
