import random
import ./revision { revise }
import ./small_scripts { Presence, in_a_hut, rooms }

test "scenes that stay keep their order in the story and the filming, and new ones are filmed last" (
  scenes: [Presence; 7],
  seed: u8,
) {
  ids: List<Size> = List.filled_by(scenes.size, id => id)
  (before, after) = (ids.filter(id => scenes[id] != :added), ids.filter(id => scenes[id] != :cut))
  var rng = random.new(seed), story = as_written(rooms(before)), filming = as_written(rooms(before))
  rng.shuffle(edit story)
  rng.shuffle(edit filming)
  revised = revise(Breakdown { ..Breakdown(rooms(before)), story, filming }, rooms(after)).breakdown

  expect revised.story.map(at => after[at]).filter(id => before.has(id))
    == story.map(at => before[at]).filter(id => after.has(id))
  expect revised.filming.map(at => after[at])
    == if filming == filming.sorted() {
      after
    } else {
      filming.map(at => before[at]).filter(id => after.has(id))
        + after.filter(id => not before.has(id))
    }
}

test "the story follows a draft that moves scenes, but a flashback stays where it was placed" {
  earlier = Breakdown { ..Breakdown(rooms([0, 1, 2, 3, 4])), story: [0, 4, 1, 2, 3] }
  draft: List<Size> = [0, 1, 3, 2, 4]
  expect revise(earlier, rooms(draft)).breakdown.story.map(at => draft[at]) == [0, 4, 1, 3, 2]
}

test "however far a flashback was moved, a new scene follows the one that it's written after" {
  (flashback, new_at) = (each(1..4), each(0..5))
  var story: List<Size> = [0, 1, 2, 3], draft: List<Size> = [0, 1, 2, 3]
  story.remove(flashback)
  story.insert(each(0..flashback), flashback)
  draft.insert(new_at, 9)
  revised = revise(Breakdown { ..Breakdown(rooms([0, 1, 2, 3])), story }, rooms(draft)).breakdown
  expect revised.story.map(at => draft[at]).filter(id => id != flashback)
    == draft.filter(id => id != flashback)
}

test "a new scene follows the one that it's written after, though two flashbacks have passed that" {
  flashbacks = "FLASHBACK: INT. SCHOOL\nChalk dust.\nFLASHBACK: EXT. YARD\nA bell.\n"
  earlier = Breakdown { ..Breakdown(in_a_hut("Rip!\n{flashbacks}")), story: [1, 2, 0] }
  expect revise(earlier, in_a_hut("Rip!\nEXT. LAKE\n{flashbacks}")).breakdown.story == [2, 3, 0, 1]
}

// The scenes with these ids, of which some say that they're flashbacks.
fn with_flashbacks(ids: [Size], flashbacks: [Size]) -> Script {
  lines = ids.map(id => "INT. R{id}{if flashbacks.has(id) { " - FLASHBACK" } else { "" }}\nw{id}\n")
  Script.read(lines.join(""))
}

test "wherever a run of flashbacks was placed, a new scene is in it only if it's written inside it" {
  (ids, new) = (List.filled_by(5, id => Size(id)), Size(9))
  start = each(1..ids.size)
  (end, placed_at, new_at) = (each(start + 1..=ids.size), each(0..start), each(0..=ids.size))

  // Often only the first scene of a run says what it is.
  said = each(ids[start..end], ids[start..start + 1])
  story = ids[..placed_at] + ids[start..end] + ids[placed_at..start] + ids[end..]
  earlier = Breakdown { ..Breakdown(with_flashbacks(ids, said)), story }
  draft = ids[..new_at] + [new] + ids[new_at..]
  revised = revise(earlier, with_flashbacks(draft, said)).breakdown.story.map(at => draft[at])

  past = draft.filter(id => start <= id < end or (id == new and start < new_at < end))
  expect revised.filter(id => id != new) == story
  expect revised.filter(id => not past.has(id)) == draft.filter(id => not past.has(id))
  expect revised[place_in(revised, past[0])..].first_items(past.size) == past
  if not past.has(new) and new_at >= placed_at {
    expect place_in(revised, past[0]) < place_in(revised, new)
  }
}

// The story, once a draft has put the scenes in a new order. A scene's id is its old index.
fn story_after(story: List<Size>, flashbacks: [Size], draft: [Size]) -> List<Size> {
  earlier = Breakdown { ..Breakdown(with_flashbacks(story.sorted(), flashbacks)), story }
  revise(earlier, with_flashbacks(draft, flashbacks)).breakdown.story.map(at => draft[at])
}

test "however a draft moves scenes, placed flashbacks keep their places and the rest follow it" (
  is_flashback: [Bool; 7],
  seed: u8,
) {
  ids: List<Size> = List.filled_by(is_flashback.size, id => id)
  (flashbacks, present) =
    (ids.filter(id => is_flashback[id]), ids.filter(id => not is_flashback[id]))
  var rng = random.new(seed), story = copy present, draft = copy ids
  for id in flashbacks { story.insert(rng.below(story.size + 1), id) }
  rng.shuffle(edit draft)
  revised = story_after(story, flashbacks, draft)
  expect revised.filter(id => present.has(id)) == draft.filter(id => present.has(id))

  // Those that stand together have been placed if any is on the wrong side of a scene.
  for run in story.split_where(id => present.has(id)) {
    if story.filter(id => present.has(id) or run.has(id)).is_sorted() { continue }
    for id in run {
      expect revised[..place_in(revised, id)].last() == story[..place_in(story, id)].last()
    }
  }
}

test "a flashback of several scenes keeps its place, though only its first heading says so" (
  seed: u8,
) {
  ids: List<Size> = List.filled_by(6, id => id)
  start = each(1..4)
  past = ids[start..each(start + 1..=ids.size)]
  var rng = random.new(seed), present = ids.filter(id => not past.has(id))
  story = past + present
  rng.shuffle(edit present)
  at = rng.below(present.size + 1)
  expect story_after(story, [start], present[..at] + past + present[at..]) == past + present
}

test "inside a long flashback, the scenes that don't say FLASHBACK still follow the draft" {
  expect story_after([1, 2, 3, 4, 0, 5], [1], [0, 1, 3, 2, 4, 5]) == [1, 3, 2, 4, 0, 5]
}

// This is a limit that README.md gives. The scene with id 4 would rightly come first.
test "after a flash forward that's written right before a flashback, the rest counts as flashback" {
  expect story_after([0, 2, 3, 4, 5, 1], [2], [4, 0, 1, 2, 3, 5]) == [0, 2, 4, 3, 5, 1]
}
