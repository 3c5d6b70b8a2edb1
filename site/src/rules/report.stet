// Everything that follows from a breakdown, ready to be drawn.
import ./breakdown { Breakdown, as_written, rank, sorts_to_every_scene }
import ./continuity { Appearance, copy_name }
import ./items { Catalog, Item }
import ./mentions { Mention, find_mentions }
import ./progress { is_filmed_before }
import ./reasons { Reasons, reasons_for }
import ./scenes { Scene }
import ./stretches { are_held, goes_with, held_by, held_items, is_given_to }
import ./thread { Thread, follows_the_story, ruins, shares_out_copies }

part proofs/report

// One line of a scene's sheet. `holders` has the labels of those on the sheet who wear or carry it.
pub data Need {
  key id: Int,
  item: Item,
  appearance: Appearance,
  has_spares: Bool,
  holders: List<Text>,
}

// `mentions` and `sheets` have an entry for each scene.
pub data Report { mentions: List<List<Mention>>, threads: List<Thread>, sheets: List<List<Need>> }

pub fn Report.new(breakdown: Breakdown, scenes: [Scene]) -> Report {
  require scenes.size == breakdown.script.scenes.size
  claim result.sheets.size == scenes.size
    and result.mentions == find_mentions(scenes, breakdown.catalog)

  // However often a scene names an item, and however many hold it, it's on that scene's sheet once.
  claim every scene, sheet in result.sheets {
    has_each_once(sheet, result.mentions[scene], scene, breakdown)
  }

  // A stretch puts an item on every sheet that it should, and on no other.
  claim every scene, sheet in result.sheets {
    keeps_to_the_stretches(sheet, result.mentions[scene], scene, breakdown)
  }

  // A line names just those on its sheet who hold the item, in the sheet's order.
  claim every scene, sheet in result.sheets {
    every need in sheet {
      names_its_holders(need, sheet.map(it => it.id), scene, breakdown)
    }
  }

  // All that's on a sheet is a highlighted item, in the condition that the story gives it there.
  claim every scene, sheet in result.sheets {
    every need in sheet {
      breakdown.catalog.items.get(need.id) == need.item
        and need.appearance.scene == scene
        and follows_the_story(need.appearance, need.item, breakdown.story)
    }
  }

  // A spare is called for just when filming needs a state from before a change already filmed.
  claim every sheet in result.sheets {
    every need in sheet { has_the_right_copy(need, result.sheets, breakdown) }
  }

  // Nobody is sent for the original after the scene that ruins it, to play an earlier one.
  claim every sheet in result.sheets {
    every need in sheet { is_not_the_ruined_original(need, breakdown) }
  }

  // Wherever the strips stand, a change that's crossed off leaves a spare for each scene before it
  // that's still to film.
  claim every sheet in result.sheets {
    every need in sheet { is_safe_from_what_is_filmed(need, breakdown) }
  }

  // Each item's spares are counted once, and are just those that some sheet calls for.
  claim is_permutation(result.threads.map(thread => thread.id), breakdown.catalog.items.keys())
  claim every thread in result.threads { counts_its_spares(thread, result.sheets) }

  mentions = find_mentions(scenes, breakdown.catalog)
  named = mentions.map(found => found.map(mention => mention.item))
  held = held_by_scene(breakdown, named)
  needed = needed_by_scene(breakdown.catalog, named, held)
  threads = threads_of(breakdown, named, held, needed)
  sheets = sheets_of(threads, needed, breakdown)
  prove every scene, sheet in sheets {
    has_each_once(sheet, mentions[scene], scene, breakdown)
      and keeps_to_the_stretches(sheet, mentions[scene], scene, breakdown)
  } by {
    lists_what_is_needed(
      sheet,
      mentions[scene],
      named[scene],
      held[scene],
      needed[scene],
      scene,
      breakdown,
    )
  }

  prove every sheet in sheets {
    every need in sheet { keeps_the_rules(need, sheets, breakdown) }
  } by {
    keeps_its_threads_rules(need, sheets, threads, breakdown)
  }

  prove every thread in threads { counts_its_spares(thread, sheets) } by {
    counts_what_is_handed_out(thread, sheets, breakdown)
  }

  prove every sheet in sheets {
    every need in sheet { is_not_the_ruined_original(need, breakdown) }
  } by {
    has_a_spare_after_the_ruin(need, threads, needed, breakdown)
  }

  Report { mentions, threads, sheets }
}

pub spec fn has_each_once(
  sheet: [Need],
  mentions: [Mention],
  scene: Size,
  breakdown: Breakdown,
) -> Bool {
  opaque

  every id, item in breakdown.catalog.items {
    is_named = mentions.any(mention => mention.item == id)
    is_held = any need in sheet { is_given_to(item, need.id, scene, breakdown.story) }
    sheet.map(need => need.id).count_of(id)
      == if item.is_needed(scene, Reasons { is_named, is_held }) { 1 } else { 0 }
  }
}

// Through a stretch, until it's destroyed, an item is on every sheet that its person is on, unless
// it's been unticked there. Anywhere else, it takes a mention, a tick or a mark.
pub spec fn keeps_to_the_stretches(
  sheet: [Need],
  mentions: [Mention],
  scene: Size,
  breakdown: Breakdown,
) -> Bool {
  opaque

  every id, item in breakdown.catalog.items {
    is_listed = any need in sheet { need.id == id }
    is_held = any need in sheet { is_given_to(item, need.id, scene, breakdown.story) }
    if is_held and not item.is_unticked(scene) {
      is_listed
    } else {
      not is_listed
        or mentions.any(mention => mention.item == id)
        or item.added_to.has(scene)
        or item.changes_in(scene)
    }
  }
}

pub spec fn names_its_holders(
  need: Need,
  on_sheet: [Int],
  scene: Size,
  breakdown: Breakdown,
) -> Bool {
  opaque

  holders = on_sheet.filter(person => is_given_to(need.item, person, scene, breakdown.story))
  need.holders.size == holders.size and every at, person in holders {
    breakdown.catalog.items.get(person)?.label == need.holders[at]
  }
}

pub spec fn is_not_the_ruined_original(need: Need, breakdown: Breakdown) -> Bool {
  opaque

  scene = need.appearance.scene
  every change in need.item.changes {
    is_filmed = is_filmed_before(breakdown, change.passage.scene, scene)
    is_to_come = rank(breakdown.story, scene) < rank(breakdown.story, change.passage.scene)
    if change.is_permanent and is_filmed and is_to_come { need.appearance.spare > 0 }
  }
}

pub spec fn is_safe_from_what_is_filmed(need: Need, breakdown: Breakdown) -> Bool {
  opaque

  scene = need.appearance.scene
  every change in need.item.changes {
    is_filmed = breakdown.filmed.has(change.passage.scene) and not breakdown.filmed.has(scene)
    is_to_come = rank(breakdown.story, scene) < rank(breakdown.story, change.passage.scene)
    if change.is_permanent and is_filmed and is_to_come { need.appearance.spare > 0 }
  }
}

pub spec fn counts_its_spares(thread: Thread, sheets: [List<Need>]) -> Bool {
  opaque

  every spare: Size {
    spare == 0
      or (spare <= thread.spare_count())
        == any scene: Size { hands_out(sheets, scene, thread.id, spare) }
  }
}

// It's a spare just if some copy has been ruined for the scene, and it's the first copy that
// hasn't.
pub spec fn has_the_right_copy(need: Need, sheets: [List<Need>], breakdown: Breakdown) -> Bool {
  opaque

  spare = need.appearance.spare
  (spare > 0) == (any used: Size { is_ruined_for(need, used, sheets, breakdown) })
    and not is_ruined_for(need, spare, sheets, breakdown)
    and every passed in 0..spare { is_ruined_for(need, passed, sheets, breakdown) }
}

// Another sheet has had this copy of the item, in a scene that ruins it for this one.
pub spec fn is_ruined_for(
  need: Need,
  spare: Int,
  sheets: [List<Need>],
  breakdown: Breakdown,
) -> Bool {
  any filmed: Size {
    hands_out(sheets, filmed, need.id, spare)
      and ruins(breakdown, need.item, filmed, need.appearance.scene)
  }
}

// A scene's sheet calls for this copy of an item.
pub spec fn hands_out(sheets: [List<Need>], scene: Size, id: Int, spare: Int) -> Bool {
  scene < sheets.size
    and any need in sheets[scene] { need.id == id and need.appearance.spare == spare }
}

fn held_by_scene(breakdown: Breakdown, named: [List<Int>]) -> List<List<Int>> {
  claim result.size == named.size and every scene, ids in result {
    are_held(ids, breakdown.catalog, scene, named[scene], breakdown.story)
  }

  List.filled_by(
    named.size,
    scene => held_items(breakdown.catalog, scene, named[scene], breakdown.story),
  )
}

fn needed_by_scene(catalog: Catalog, named: [List<Int>], held: [List<Int>]) -> List<List<Int>> {
  claim result.size == named.size and every scene, ids in result {
    every id, item in catalog.items {
      ids.count_of(id)
        == if item.is_needed(scene, reasons_for(id, named[scene], held[scene])) { 1 } else { 0 }
    }
  }

  List.filled_by(named.size, scene => catalog.needs(scene, named[scene], held[scene]))
}

fn threads_of(
  breakdown: Breakdown,
  named: [List<Int>],
  held: [List<Int>],
  needed: [List<Int>],
) -> List<Thread> {
  proved require needed.size == breakdown.script.scenes.size
  claim is_permutation(result.map(thread => thread.id), breakdown.catalog.items.keys())
  claim result.all_distinct(thread => thread.id)
  claim every thread in result { breakdown.catalog.items.get(thread.id) == thread.item }
  claim every thread in result {
    thread.is_in_just(needed) and thread.keeps_the_rules(breakdown)
  }

  proof sorts_to_every_scene(breakdown.filming, as_written(breakdown.script))
  var threads = List<Thread>()
  for id, item in breakdown.catalog.items {
    threads.push(Thread(id, item, breakdown, named, held, needed))
  }

  threads.sort_by(thread => Int(thread.item.category))
  threads
}

fn sheets_of(threads: [Thread], needed: [List<Int>], breakdown: Breakdown) -> List<List<Need>> {
  proved require threads.all_distinct(thread => thread.id)
  proved require every thread in threads { thread.is_in_just(needed) }
  claim result.size == needed.size
  claim every scene, sheet in result { sheet.map(need => need.id) == needed[scene] }
  claim every scene, sheet in result {
    every need in sheet { names_its_holders(need, needed[scene], scene, breakdown) }
  }

  claim are_from(result, threads)
  claim every thread in threads { are_true_to(result, thread) }

  List.filled_by(
    needed.size,
    scene => needed[scene].map(id => need_of(threads, id, scene, needed[scene], breakdown)),
  )
}

fn need_of(threads: [Thread], id: Int, scene: Size, on_sheet: [Int], breakdown: Breakdown) -> Need {
  claim result.id == id and result.appearance.scene == scene
  claim any thread in threads { result.is_from(thread) }
  claim names_its_holders(result, on_sheet, scene, breakdown)

  thread = threads.first_where(it => it.id == id) else panic("every item has a thread")
  appearance = thread.in_scene(scene) else panic("an item appears wherever it's needed")
  holders = on_sheet
    .filter(person => goes_with(thread.item, person, scene, breakdown.story))
    .map(person => breakdown.catalog.items[person].label)
  Need { id, item: thread.item, appearance, has_spares: thread.spare_count() > 0, holders }
}

// Such as "Worn by ANA". It's none unless a stretch brings the item to this scene.
pub fn Need.holding(self) -> Text? {
  if @holders.is_empty() { none } else { held_by(@item, @holders) }
}

// What the crew should know about an item in this scene, besides its condition.
pub fn Need.notes(self, scenes: [Scene]) -> List<Text> {
  var notes = List<Text>()
  if @holding() is some(holding) { notes.push("{holding}.") }
  if @appearance.clash is some(clash) {
    spoiled = copy_name(Int(@appearance.spare) - 1)
    notes.push(
      "{spoiled} is already {clash.condition.text}, from scene {scenes[clash.scene].number}."
    )
  }

  if @appearance.opening.severity == :destroyed {
    notes.push("It's destroyed earlier in the story. Bring what's left of it.")
  }

  changes = @item.changes_during(@appearance.scene)
  if not changes.is_empty() {
    notes.push("Gets {changes.map(change => change.text()).join(", then ")} in this scene.")
  }

  notes
}

pub fn Report.thread(self, id: Int?) -> Thread? { @threads.first_where(thread => thread.id == id) }

pub fn Report.spare_count(self) -> Int {
  claim result == @threads.map(thread => thread.spare_count()).sum()

  @threads.sum(thread => thread.spare_count())
}
