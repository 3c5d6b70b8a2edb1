// Finds each stretch's ends in a new draft. `old_story` and `story` are the two drafts' story
// orders.
import ../breakdown { Breakdown, place_in, rank }
import ../items { Item }
import ../stretches { Stretch, is_within }
import ./concerns { Concern, Warning, lost_mark_count, warns_of }
import ./drafts { Drafts }

// Returns the item's stretches in the new draft, and warns of those that go or lose an end.
pub fn carry_stretches(
  item: Item,
  earlier: Breakdown,
  drafts: Drafts,
  story: [Size],
) -> (List<Stretch>, List<Warning>) {
  claim result.0 == item.stretches.filter_map(it => carry_stretch(it, earlier.story, drafts, story))
  claim are_named_if_hurt(item, result.1, earlier, drafts, story)
  claim lost_mark_count(result.1) == 0

  var kept = List<Stretch>(), warnings = List<Warning>()
  for was in item.stretches {
    if carry_stretch(was, earlier.story, drafts, story) is some(now) {
      kept.push(now)
      if has_an_end_cut(was, drafts) {
        warnings.push(
          Concern.shortened_stretch.about(now.full_text(item, earlier.catalog, drafts.after))
        )
      }
    } else {
      warnings.push(Concern.lost_stretch.about(was.full_text(item, earlier.catalog, drafts.before)))
    }
  }

  (kept, warnings)
}

// Each of the item's stretches that goes is named, and so is each that stays but loses an end.
pub spec fn are_named_if_hurt(
  item: Item,
  warnings: [Warning],
  earlier: Breakdown,
  drafts: Drafts,
  story: [Size],
) -> Bool {
  every was in item.stretches {
    match carry_stretch(was, earlier.story, drafts, story) {
      none => warns_of(warnings, :lost_stretch, was.full_text(item, earlier.catalog, drafts.before))
      some(now) => (drafts.survives(was.first)
          and (if was.last is some(last) { drafts.survives(last) }))
        or warns_of(
          warnings,
          :shortened_stretch,
          now.full_text(item, earlier.catalog, drafts.after),
        )
    }
  }
}

// It's none if every scene that the stretch covered has been cut.
fn carry_stretch(was: Stretch, old_story: [Size], drafts: Drafts, story: [Size]) -> Stretch? {
  claim (result is none) == every scene in old_story {
    not (is_within(was, scene, old_story) and drafts.survives(scene))
  }

  claim if result is some(now) {
    now.person == was.person and (now.last is none) == (was.last is none)
  }

  // It covers every piece of each end that hasn't been cut.
  claim if result is some(now) {
    every scene in story {
      if any from in drafts.origins[scene] { from == was.first or from == was.last } {
        is_within(now, scene, story)
      }
    }
  }

  surviving = old_story.filter(scene => was.covers(scene, old_story) and drafts.survives(scene))
  if surviving.is_empty() { return none }
  first = nearest(was.first, surviving, old_story)
  last = was.last.map(end => nearest(end, surviving, old_story))

  // Either end may be in pieces, and the new draft may have turned the two round.
  (start, end) = outermost(
    story.filter(scene => drafts.origins[scene].any(from => from == first or from == last)),
    story,
  )
  if last is none { return Stretch { ..was, first: start } }
  if drafts.origins[start].has(first) {
    Stretch { ..was, first: start, last: end }
  } else {
    Stretch { ..was, first: end, last: start }
  }
}

fn nearest(end: Size, scenes: [Size], story: [Size]) -> Size {
  claim scenes.has(result)
  claim if scenes.has(end) { result == end }

  time = place_in(story, end)
  scenes.min_by(scene => (place_in(story, scene) - time).abs()) else panic("some scene survives")
}

// The first and the last of these scenes in the story.
fn outermost(scenes: [Size], story: [Size]) -> (Size, Size) {
  claim every scene in scenes {
    rank(story, result.0) <= rank(story, scene) <= rank(story, result.1)
  }

  start = scenes.min_by(scene => place_in(story, scene)) else panic("a surviving scene has a piece")
  (start, scenes.max_by(scene => place_in(story, scene)) else start)
}

fn has_an_end_cut(stretch: Stretch, drafts: Drafts) -> Bool {
  not drafts.survives(stretch.first) or not drafts.survives(stretch.last else stretch.first)
}
