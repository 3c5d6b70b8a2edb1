// Carries the story order and the filming order over to a new draft.
import diff
import ../breakdown { Breakdown, as_written, has_each_scene_once, place_in }
import ../flashbacks { goes_back_from, is_flashback }
import ../scenes { Scene }
import ../script { Script }
import ./drafts { Drafts }

// Once there's a schedule, new scenes go at the end of it.
pub fn carry_filming(earlier: Breakdown, drafts: Drafts, script: Script) -> List<Size> {
  claim has_each_scene_once(result, script.scenes.size)

  if earlier.filming == as_written(earlier.script) { return as_written(script) }
  scheduled = follow_order(earlier.filming, drafts)
  as_written(script).sorted_by(scene => scheduled.find(scene) else scheduled.size)
}

// The new scenes that take these old ones' places. A joined scene takes that of its first part.
fn follow_order(order: [Size], drafts: Drafts) -> List<Size> {
  order.flat_map(from => drafts.successors(from).filter(to => drafts.origins[to][0] == from))
}

// The story follows the new draft, except that each flashback stays where it had been placed.
pub fn carry_story(earlier: [Size], drafts: Drafts, script: Script) -> List<Size> {
  claim has_each_scene_once(result, script.scenes.size)

  placed = follow_order(placed_scenes(earlier, drafts.before), drafts)
  inside = follow_order(inside_long_flashbacks(earlier, drafts.before), drafts)
  story = follow_order(earlier, drafts)
    .chunks_by(scene => inside.has(scene))
    .flat_map(run => if inside.has(run[0]) { run.sorted() } else { run.list() })
  kept = reorder(story, placed)
  as_written(script).sorted_by(scene => place_among(kept, scene, placed))
}

// The scenes that have been moved to get this story from the script. Where flashbacks are out of
// order with other scenes, it's the flashbacks that were moved, however many there are.
fn placed_scenes(story: [Size], scenes: [Scene]) -> List<Size> {
  var placed = placed_flashbacks(scenes, story)
  present = story.filter(scene => not placed.has(scene) and not is_flashback(scenes[scene]))
  others = fewest_placed(present)
  unmoved = Set.of(present.filter(scene => not others.has(scene)))
  for run in story.split_where(scene => not is_flashback(scenes[scene])) {
    if not story.filter(it => run.has(it) or unmoved.has(it)).is_sorted() { placed.extend(run) }
  }

  placed + fewest_placed(story.filter(scene => not placed.has(scene)))
}

// The flashbacks that have been moved back, and the scenes that went along with them.
fn placed_flashbacks(scenes: [Scene], story: [Size]) -> List<Size> {
  var placed = List<Size>()
  for at, scene in story {
    went_back = goes_back_from(scene, scenes) is some(present) and at < place_in(story, present)
    went_along = at > 0 and story[at - 1] + 1 == scene and placed.has(story[at - 1])
    if went_back or went_along { placed.push(scene) }
  }

  placed
}

// A flashback may be most of the film, and then a draft can still reorder what happens in it. These
// are the scenes that only went along with one, and that outnumber those which it passed.
fn inside_long_flashbacks(story: [Size], scenes: [Scene]) -> List<Size> {
  fewest = fewest_placed(story)
  placed_flashbacks(scenes, story).filter(it => not is_flashback(scenes[it]) and not fewest.has(it))
}

// The fewest scenes that would have to be moved to get this order from the script's. Compared this
// way round, of two that have swapped it's the one that went back.
fn fewest_placed(story: [Size]) -> List<Size> {
  diff.items(story, story.sorted())
    .filter_map(step => if step is :removed(at) { story[at] } else { none })
}

// Puts a story's scenes in the new draft's order, but leaves each placed one after the scene that
// it follows now.
fn reorder(story: [Size], placed: [Size]) -> List<Size> {
  var ordered = story.sorted().filter(scene => not placed.has(scene))
  for at, scene in story {
    if not placed.has(scene) { continue }
    ordered.insert(if at == 0 { 0 } else { place_in(ordered, story[at - 1]) + 1 }, scene)
  }

  ordered
}

// How many of the `kept` scenes happen before this one. A new scene goes between those that it's
// written between. If the story parts them, it goes before the next that isn't `placed`.
fn place_among(kept: [Size], scene: Size, placed: [Size]) -> Int {
  if kept.find(scene) is some(at) { return at }
  later = kept.filter(other => other > scene)
  if kept.filter(other => other < scene).max() is some(previous)
      and later.min() is some(next)
      and place_in(kept, previous) + 1 == place_in(kept, next) {
    return place_in(kept, next)
  }

  present = later.filter(other => not placed.has(other)).min() else return kept.size
  place_in(kept, present)
}
