// Carries what's proved of each item's thread over to the sheets.
part of report

// Each line of each sheet comes from a thread.
spec fn are_from(sheets: [List<Need>], threads: [Thread]) -> Bool {
  every sheet in sheets {
    every need in sheet {
      any thread in threads { need.is_from(thread) }
    }
  }
}

// An item's lines on the sheets are just its thread's appearances.
spec fn are_true_to(sheets: [List<Need>], thread: Thread) -> Bool {
  (every scene, sheet in sheets {
    every need in sheet {
      if need.id == thread.id { need.appearance.scene == scene and need.is_from(thread) }
    }
  }) and every shot in thread.appearances { hands_out(sheets, shot.scene, thread.id, shot.spare) }
}

spec fn Need.is_from(self, thread: Thread) -> Bool {
  @id == thread.id
    and @item == thread.item
    and thread.appearances.has(@appearance)
    and @has_spares == (thread.spare_count() > 0)
}

spec fn keeps_the_rules(need: Need, sheets: [List<Need>], breakdown: Breakdown) -> Bool {
  breakdown.catalog.items.get(need.id) == need.item
    and follows_the_story(need.appearance, need.item, breakdown.story)
    and has_the_right_copy(need, sheets, breakdown)
}

proof fn keeps_its_threads_rules(
  need: Need,
  sheets: [List<Need>],
  threads: [Thread],
  breakdown: Breakdown,
) {
  require any thread in threads { need.is_from(thread) }
  require every thread in threads {
    breakdown.catalog.items.get(thread.id) == thread.item
      and are_true_to(sheets, thread)
      and thread.keeps_the_rules(breakdown)
  }

  claim keeps_the_rules(need, sheets, breakdown)

  if threads.first_where(it => need.is_from(it)) is some(thread) {
    prove shares_out_copies(thread.appearances, thread.item, breakdown)
        and follows_the_story(need.appearance, need.item, breakdown.story) by {
      unfold thread.keeps_the_rules(breakdown)
    }

    takes_its_threads_copy(need, sheets, thread, breakdown)
  }
}

proof fn takes_its_threads_copy(
  need: Need,
  sheets: [List<Need>],
  thread: Thread,
  breakdown: Breakdown,
) {
  require are_true_to(sheets, thread) and need.is_from(thread)
  require shares_out_copies(thread.appearances, thread.item, breakdown)
  claim has_the_right_copy(need, sheets, breakdown)

  prove every used: Int {
    is_ruined_for(need, used, sheets, breakdown) == any other in thread.appearances {
      other.spare == used and ruins(breakdown, thread.item, other.scene, need.appearance.scene)
    }
  }
}

proof fn counts_what_is_handed_out(thread: Thread, sheets: [List<Need>], breakdown: Breakdown) {
  require are_true_to(sheets, thread) and thread.keeps_the_rules(breakdown)
  claim counts_its_spares(thread, sheets)

  prove every spare: Size {
    spare == 0
      or (spare <= thread.spare_count()) == any shot in thread.appearances { shot.spare == spare }
  }
}

// An item is needed wherever it changes, so the scene that ruins it is one of its own shots.
proof fn has_a_spare_after_the_ruin(
  need: Need,
  threads: [Thread],
  needed: [List<Int>],
  breakdown: Breakdown,
) {
  require any thread in threads { need.is_from(thread) }
  require every thread in threads {
    thread.is_in_just(needed)
      and thread.keeps_the_rules(breakdown)
      and every change in thread.item.changes {
        change.passage.scene < needed.size and needed[change.passage.scene].has(thread.id)
      }
  }

  claim is_not_the_ruined_original(need, breakdown)

  if threads.first_where(it => need.is_from(it)) is some(thread) {
    prove shares_out_copies(thread.appearances, thread.item, breakdown)
    prove every change in thread.item.changes {
      any shot in thread.appearances { shot.scene == change.passage.scene }
    }
  }
}

// What's held was worked out before the sheet, from a cast that no stretch adds to.
proof fn lists_what_is_needed(
  sheet: [Need],
  mentions: [Mention],
  named: [Int],
  held: [Int],
  needed: [Int],
  scene: Size,
  breakdown: Breakdown,
) {
  require named == mentions.map(mention => mention.item) and sheet.map(need => need.id) == needed
  require are_held(held, breakdown.catalog, scene, named, breakdown.story)
  require every id, item in breakdown.catalog.items {
    needed.count_of(id) == if item.is_needed(scene, reasons_for(id, named, held)) { 1 } else { 0 }
  }

  claim has_each_once(sheet, mentions, scene, breakdown)
  claim keeps_to_the_stretches(sheet, mentions, scene, breakdown)

  prove every id, item in breakdown.catalog.items {
    held.has(id) == any person in needed { is_given_to(item, person, scene, breakdown.story) }
  } by {
    is_held_by_the_sheets_cast(id, item, named, held, needed, scene, breakdown)
  }
}

proof fn is_held_by_the_sheets_cast(
  id: Int,
  item: Item,
  named: [Int],
  held: [Int],
  needed: [Int],
  scene: Size,
  breakdown: Breakdown,
) {
  require breakdown.catalog.items.get(id) == item
  require are_held(held, breakdown.catalog, scene, named, breakdown.story)
  require every other, it in breakdown.catalog.items {
    needed.has(other) == it.is_needed(scene, reasons_for(other, named, held))
  }

  claim held.has(id) == any person in needed { is_given_to(item, person, scene, breakdown.story) }

  prove every other, person in breakdown.catalog.items {
    if person.category == :cast { person.stretches.is_empty() and not held.has(other) }
  }

  prove every person: Int {
    if is_given_to(item, person, scene, breakdown.story) {
      breakdown.catalog.items.get(person)?.category == :cast
    }
  }
}
