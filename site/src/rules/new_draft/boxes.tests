import random
import ../breakdown { Breakdown, as_written }
import ./generated_drafts { Draft, Edit, Gap }
import ./revision { revise }
import ./small_scripts { Presence, bodies_of, long_runs_of, rooms }

test "however scenes are cut, added and moved, just those that were crossed off still are" (
  scenes: [(Presence, Bool); 7],
  seed: u8,
) {
  ids: List<Size> = List.filled_by(scenes.size, id => id)
  before = ids.filter(id => scenes[id].0 != :added)
  var rng = random.new(seed), after = ids.filter(id => scenes[id].0 != :cut)
  rng.shuffle(edit after)
  filmed = as_written(rooms(before)).filter(at => scenes[before[at]].1)
  revised = revise(Breakdown { ..Breakdown(rooms(before)), filmed }, rooms(after)).breakdown
  expect revised.filmed.map(at => after[at]) == after.filter(id => scenes[id] == (:in_both, true))
}

test "after any rewriting, a scene that's crossed off reads as it did when it was, or is named" (
  gaps: [Gap; 16],
  edits: [Edit; 2],
  seed: u8,
) {
  var draft = Draft(gaps), rng = random.new(seed)
  var earlier = Breakdown(draft.script())
  earlier.filmed = earlier.story.filter(_ => rng.below(3) > 0)
  for change in edits { draft.apply(change) }
  revision = revise(earlier, draft.script())

  // No word is used twice, so each scene that's only split or joined is found among its neighbors.
  (old_bodies, new_bodies) = (bodies_of(earlier.script), bodies_of(draft.script()))
  filmed_words = earlier.filmed.map(from => old_bodies[from])
  filmed_runs = earlier.story
    .split_where(from => not earlier.filmed.has(from))
    .flat_map(run => long_runs_of(run.map(from => old_bodies[from])))
  for to in revision.breakdown.filmed {
    if revision.named(:rewritten_scene).has("scene {to + 1}") { continue }
    body = new_bodies[to]
    is_a_piece =
      long_runs_of(new_bodies).any(run => filmed_words.has(run) and body.all(word => run.has(word)))
    expect filmed_words.has(body) or is_a_piece or filmed_runs.has(body)
  }
}
