import random
import ../coat_story { ana, coat, coat_story }
import ../scenes { read_scenes }
import ../script { Script }
import ./revision { revise }

// What a new draft does to a scene.
type Fate = kept | cut | split | followed_by_a_new_one

type SceneIndex = Size where it < 6

// No two scenes read alike, and each heading begins with the number of the old scene that it's
// from.
fn scene_text(scene: Size, fate: Fate) -> Text {
  (top, bottom) = ("{scene + 1} INT. P{scene}\nA{scene} b{scene}.\n\n", "C{scene} d{scene}.\n\n")
  match fate {
    :kept => top + bottom
    :cut => ""
    :split => "{top}{scene + 1}A INT. Q{scene}\n{bottom}"
    :followed_by_a_new_one => "{top}{bottom}9{scene} EXT. R{scene}\nNew{scene}.\n\n"
  }
}

fn numbers_of(scene: Size, fate: Fate) -> List<Text> {
  if fate == :split { ["{scene + 1}", "{scene + 1}A"] } else { ["{scene + 1}"] }
}

test "however scenes are cut, split, added and moved, a stretch keeps its ends or is named" (
  fates: [Fate; 6],
  first: SceneIndex,
  last: SceneIndex?,
  seed: u8,
) {
  var order = List.filled_by(6, at => at), rng = random.new(seed)
  var earlier = Breakdown(Script.read(order.map(it => scene_text(it, :kept)).join("")))
  rng.shuffle(edit earlier.story)
  if each(false, true) { rng.shuffle(edit order) }
  earlier.catalog = coat_story().catalog
  for _, edit item in earlier.catalog.items { item.changes.clear() }
  earlier.catalog.items[coat].stretches = [
    Stretch { person: ana, first, last: last.map(it => Size(it)) },
  ]
  revision = revise(earlier, Script.read(order.map(it => scene_text(it, fates[it])).join("")))
  stretches = revision.breakdown.catalog.items[coat].stretches

  // Walks the old story from one end to the other.
  (from, to) =
    (earlier.story.find(first) else 0, earlier.story.find(last else earlier.story[5]) else 0)
  walk = if from <= to {
    earlier.story[from..=to].list()
  } else {
    earlier.story[to..=from].reversed()
  }

  left = walk.filter(scene => fates[scene] != :cut)
  if left.is_empty() {
    end = if last is some(scene) { "{scene + 1}" } else { "the end" }
    expect stretches == []
    expect revision.named(:lost_stretch) == ["Coat, worn by ANA from scene {first + 1} to {end}"]
    expect revision.named(:shortened_stretch) == []
    return
  }

  scenes = read_scenes(revision.breakdown.script)
  story = revision.breakdown.story.map(it => scenes[it].number)
  (starts, ends) = (
    numbers_of(left[0], fates[left[0]]),
    numbers_of(left[left.size - 1], fates[left[left.size - 1]]),
  )
  places = (if last is none { starts + [story[story.size - 1]] } else { starts + ends }).filter_map(
    it => story.find(it)
  )
  expect stretches.size == 1
  now = stretches[0]
  covered = revision.breakdown.story.filter(it => now.covers(it, revision.breakdown.story))
  expect covered == revision.breakdown.story[(places.min() else 0)..=(places.max() else 0)]
  expect starts.has(scenes[now.first].number) and (now.last is none) == (last is none)

  end = if now.last is some(scene) { scenes[scene].number } else { "the end" }
  text = "Coat, worn by ANA from scene {scenes[now.first].number} to {end}"
  has_moved = fates[first] == :cut or fates[last else first] == :cut
  expect revision.named(:shortened_stretch) == if has_moved { [text] } else { [] }
  expect revision.named(:lost_stretch) == []
}
