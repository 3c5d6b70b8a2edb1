// Hands the rules of continuity one item of a breakdown, with that breakdown's two orders.
import ./breakdown { Breakdown, has_each_scene_once, place_in }
import ./condition { condition_at }
import ./continuity { Appearance, events_of, follow, is_spoiled }
import ./items { Item }
import ./progress { is_filmed_before }
import ./reasons { Reasons, ReasonsByScene }

// An item, and its appearances in the order that they're filmed, with those crossed off first.
pub data Thread { key id: Int, item: Item, reasons: ReasonsByScene, appearances: List<Appearance> }

// For each scene, `named`, `held` and `needed` have the ids of the items that it names, that
// someone there wears or carries, and that it needs.
pub fn Thread.new(
  id: Int,
  item: Item,
  breakdown: Breakdown,
  named: [List<Int>],
  held: [List<Int>],
  needed: [List<Int>],
) -> Thread {
  proved require has_each_scene_once(breakdown.filming, needed.size)
  claim result.id == id and result.item == item
  claim every scene in breakdown.story { result.reasons.at(scene).is_named == named[scene].has(id) }
  claim every scene in breakdown.story { result.reasons.at(scene).is_held == held[scene].has(id) }
  claim result.is_in_just(needed)
  claim result.keeps_the_rules(breakdown)

  shots = shots_of(id, breakdown, needed)
  reasons = ReasonsByScene {
    named_in: scenes_with(id, breakdown.story, named),
    held_in: scenes_with(id, breakdown.story, held),
  }

  Thread { id, item, reasons, appearances: appearances_of(item, shots, breakdown) }
}

fn scenes_with(id: Int, story: [Size], ids: [List<Int>]) -> List<Size> {
  claim every scene in story { result.has(scene) == ids[scene].has(id) }

  story.filter(scene => ids[scene].has(id))
}

// `follow` knows a shot by its place among the item's own, and this by its place in the filming.
fn appearances_of(item: Item, shots: [Size], breakdown: Breakdown) -> List<Appearance> {
  proved require is_in_order(shots, breakdown)
  claim result.size == shots.size and every at, shot in result { shot.scene == shots[at] }
  claim every shot in result { follows_the_story(shot, item, breakdown.story) }
  claim shares_out_copies(result, item, breakdown)

  appearances = follow(item.changes, shots, breakdown.story)
  prove every later, shot in appearances {
    every earlier, other in appearances {
      ruins(breakdown, item, other.scene, shot.scene)
        == (earlier < later
          and is_spoiled(item.changes, breakdown.story, shots[earlier], shot.scene))
    }
  }

  // Without this, the search for the last claim is a long one.
  prove every later, shot in appearances {
    every passed in 0..shot.spare {
      any earlier in 0..later {
        appearances[earlier].spare == passed
          and ruins(breakdown, item, appearances[earlier].scene, shot.scene)
      }
    }
  }

  appearances
}

// The scenes that need an item, in the order that they're filmed.
fn shots_of(id: Int, breakdown: Breakdown, needed: [List<Int>]) -> List<Size> {
  proved require has_each_scene_once(breakdown.filming, needed.size)
  claim every scene in result { scene < needed.size and needed[scene].has(id) }
  claim every scene in breakdown.filming {
    if needed[scene].has(id) { result.has(scene) }
  }

  claim is_in_order(result, breakdown)

  breakdown.filming
    .filter(scene => needed[scene].has(id))
    .sorted_by(scene => (not breakdown.filmed.has(scene), place_in(breakdown.filming, scene)))
}

pub fn Thread.spare_count(self) -> Int {
  claim every shot in @appearances { shot.spare <= result }
  claim result == 0 or any shot in @appearances { shot.spare == result }

  @appearances.map(shot => shot.spare).max() else 0
}

pub fn Thread.in_scene(self, scene: Size) -> Appearance? {
  @appearances.first_where(shot => shot.scene == scene)
}

// It appears once in each scene that needs it, and in no other.
pub spec fn Thread.is_in_just(self, needed: [List<Int>]) -> Bool {
  @appearances.all_distinct(shot => shot.scene)
    and (every shot in @appearances { shot.scene < needed.size and needed[shot.scene].has(@id) })
    and every scene: Size {
      if scene < needed.size and needed[scene].has(@id) {
        any shot in @appearances { shot.scene == scene }
      }
    }
}

pub spec fn Thread.keeps_the_rules(self, breakdown: Breakdown) -> Bool {
  opaque

  (every shot in @appearances { follows_the_story(shot, @item, breakdown.story) })
    and shares_out_copies(@appearances, @item, breakdown)
}

// A shot has a spare just if another ruins the item for it, and has the first copy that none has.
pub spec fn shares_out_copies(shots: [Appearance], item: Item, breakdown: Breakdown) -> Bool {
  opaque

  every shot in shots {
    (shot.spare > 0) == (any other in shots { ruins(breakdown, item, other.scene, shot.scene) })
      and (every other in shots {
        if other.spare == shot.spare { not ruins(breakdown, item, other.scene, shot.scene) }
      })
      and every passed in 0..shot.spare {
        any other in shots {
          other.spare == passed and ruins(breakdown, item, other.scene, shot.scene)
        }
      }
  }
}

pub spec fn follows_the_story(shot: Appearance, item: Item, story: [Size]) -> Bool {
  if events_of(item.changes, story) returns events and place_in(story, shot.scene) returns time {
    (if condition_at(events, time) returns opening { shot.opening == opening })
      and if condition_at(events, time + 1) returns closing { shot.closing == closing }
  }
}

// `filmed` is filmed before `needed`, and leaves the item with a permanent change that it mustn't
// have yet there.
pub spec fn ruins(breakdown: Breakdown, item: Item, filmed: Size, needed: Size) -> Bool {
  is_filmed_before(breakdown, filmed, needed)
    and is_spoiled(item.changes, breakdown.story, filmed, needed)
}

spec fn is_in_order(scenes: [Size], breakdown: Breakdown) -> Bool {
  every one in 0..scenes.size {
    every other in 0..scenes.size {
      is_filmed_before(breakdown, scenes[one], scenes[other]) == (one < other)
    }
  }
}
