// Carries a breakdown over to a new draft of its screenplay.
import ../breakdown { Breakdown }
import ../items { Catalog, Item }
import ../scenes { read_scenes }
import ../script { Script }
import ./boxes { are_boxes_carried, carry_boxes, has_words_only_from }
import ./concerns { Concern, Warning, lost_mark_count, warns_of }
import ./drafts { Drafts }
import ./marks { are_marks_carried, carry_marks }
import ./orders { carry_filming, carry_story }
import ./pairing { pair_scenes }
import ./stretch_ends { are_named_if_hurt, carry_stretches }
import ./ticks { carry_ticks, find_lifts }

pub data Revision { breakdown: Breakdown, warnings: List<Warning> }

// What's warned of for one concern.
pub fn Revision.named(self, concern: Concern) -> List<Text> {
  claim every subject: Text { result.has(subject) == warns_of(@warnings, concern, subject) }
  claim result.size == @warnings.count(it => it.concern == concern)

  @warnings.filter(it => it.concern == concern).map(it => it.subject)
}

pub fn revise(earlier: Breakdown, script: Script) -> Revision {
  claim result.breakdown.script == script

  // No item comes or goes, and each mark is on its words or is reported.
  claim result.breakdown.catalog.items.keys() == earlier.catalog.items.keys()
  claim if read_scenes(earlier.script) returns old_scenes
      and read_scenes(script) returns new_scenes
      and pair_scenes(old_scenes, new_scenes) returns paired {
    every id, item in earlier.catalog.items {
      result.breakdown.catalog.items.get(id) is some(now)
        and is_carried(item, now, result.warnings, paired)
    }
  }

  // None is both kept and reported, and no two become one.
  claim mark_count(result.breakdown.catalog) + lost_mark_count(result.warnings)
    == mark_count(earlier.catalog)

  // A scene is crossed off just if all that it comes from was, so a new scene never is. If only
  // some of that was, it's named.
  claim if read_scenes(earlier.script) returns old_scenes
      and read_scenes(script) returns new_scenes
      and pair_scenes(old_scenes, new_scenes) returns paired {
    are_boxes_carried(earlier.filmed, result.breakdown.filmed, result.warnings, paired)
  }

  // Whichever scenes are taken for which, none is left crossed off with words that weren't, unless
  // it's named.
  claim if read_scenes(earlier.script) returns old_scenes
      and read_scenes(script) returns new_scenes {
    every to in result.breakdown.filmed {
      warns_of(result.warnings, :rewritten_scene, "scene {new_scenes[to].number}")
        or has_words_only_from(new_scenes[to], old_scenes, earlier.filmed)
    }
  }

  // Each stretch that goes is named, and so is each that stays but loses an end.
  claim if read_scenes(earlier.script) returns old_scenes
      and read_scenes(script) returns new_scenes
      and pair_scenes(old_scenes, new_scenes) returns paired {
    every _, item in earlier.catalog.items {
      are_named_if_hurt(item, result.warnings, earlier, paired, result.breakdown.story)
    }
  }

  drafts = pair_scenes(read_scenes(earlier.script), read_scenes(script))
  story = carry_story(earlier.story, drafts, script)
  filming = carry_filming(earlier, drafts, script)
  (filmed, box_warnings) = carry_boxes(earlier.filmed, drafts)
  (catalog, item_warnings) = carry_items(earlier, drafts, story)
  breakdown = Breakdown { script, catalog, story, filming, filmed }
  Revision { breakdown, warnings: box_warnings + item_warnings }
}

// Carries over each item's ticks, marks and stretches. `story` is the new draft's.
fn carry_items(earlier: Breakdown, drafts: Drafts, story: [Size]) -> (Catalog, List<Warning>) {
  claim result.0.items.keys() == earlier.catalog.items.keys()
  claim mark_count(result.0) + lost_mark_count(result.1) == mark_count(earlier.catalog)
  claim every id, item in earlier.catalog.items {
    result.0.items.get(id) is some(now) and is_carried(item, now, result.1, drafts)
  }

  claim every _, item in earlier.catalog.items {
    are_named_if_hurt(item, result.1, earlier, drafts, story)
  }

  (lifts, untick_warnings) = find_lifts(earlier, drafts)
  var catalog = Catalog {}, warnings = untick_warnings
  for id, item in earlier.catalog.items {
    // Each mark is kept, is reported lost, or is on an item that's still to come.
    invariant every other: Int { not (_rest.has(other) and catalog.items.has(other)) }
    invariant mark_count(catalog)
        + lost_mark_count(warnings)
        + _rest.entry_list().sum(it => it.value.changes.size)
      == mark_count(earlier.catalog)

    invariant every done, was in earlier.catalog.items {
      _rest.has(done) or are_named_if_hurt(was, warnings, earlier, drafts, story)
    }

    // Without this, the search for the claim on marks is a long one.
    invariant every done, was in earlier.catalog.items {
      _rest.has(done)
        or (catalog.items.get(done) is some(now) and is_carried(was, now, warnings, drafts))
    }

    ticked = carry_ticks(item, lifts.filter(it => it.item == id).map(it => it.to), drafts)
    (changes, mark_warnings) = carry_marks(item, drafts)
    (stretches, stretch_warnings) = carry_stretches(item, earlier, drafts, story)
    catalog.items[id] = Item { ..ticked, changes, stretches }
    warnings += mark_warnings + stretch_warnings
  }

  (catalog, warnings)
}

spec fn mark_count(catalog: Catalog) -> Int {
  catalog.items.values().sum(item => item.changes.size)
}

// It's the same item, and its marks have been carried over.
spec fn is_carried(was: Item, now: Item, warnings: [Warning], drafts: Drafts) -> Bool {
  now.label == was.label
    and now.category == was.category
    and now.names == was.names
    and are_marks_carried(was, now.changes, warnings, drafts)
}
