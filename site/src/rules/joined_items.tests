import ./breakdown { Breakdown }
import ./fixtures { report_on }
import ./plain_sheets { Beat, PlainStretch, SceneIndex, Thing, breakdown_of }

fn thread_of(breakdown: Breakdown, thing: Thing) -> Thread {
  report_on(breakdown).thread(thing.id()) else panic("it's highlighted")
}

fn is_on_sheet(breakdown: Breakdown, thing: Thing, scene: Size) -> Bool {
  thread_of(breakdown, thing).in_scene(scene) is not none
}

// Clicks on each of these scenes in a thing's list.
fn toggled(start: Breakdown, clicks: [(Thing, SceneIndex)]) -> Breakdown {
  var breakdown = copy start
  for (thing, scene) in clicks {
    thread = thread_of(breakdown, thing)
    breakdown.catalog.items[thing.id()].set_needed(
      scene,
      thread.reasons.at(scene),
      is_needed: thread.in_scene(scene) is none,
    )
  }

  breakdown
}

// Returns the joined breakdown, and the stretches that have gone.
fn joined(earlier: Breakdown, kept: Thing, other: Thing) -> (Breakdown, List<(Int, Stretch)>) {
  var catalog = copy earlier.catalog
  gone =
    join_items(edit catalog, thread_of(earlier, kept), thread_of(earlier, other), earlier.story)
  (Breakdown { ..earlier, catalog }, gone)
}

test "joined items are needed wherever either was, unless a destruction now stops a stretch" (
  beats: [Beat; 10],
  stretches: [PlainStretch; 3],
  clicks: List<(Thing, SceneIndex)>,
  seed: u8,
) {
  earlier = toggled(breakdown_of(beats, seed, stretches: stretches), clicks)
  var unheld = copy earlier
  for _, edit item in unheld.catalog.items { item.stretches.clear() }
  (later, _) = joined(earlier, :coat, :lamp)
  var is_destroyed = false
  for scene in earlier.story {
    judged = if is_destroyed { unheld } else { earlier }
    expect is_on_sheet(later, :coat, scene)
      == (is_on_sheet(judged, :coat, scene) or is_on_sheet(judged, :lamp, scene))
    if beats.any(it => it.scene == scene and it.kind == :destroyed and it.thing.category != :cast) {
      is_destroyed = true
    }
  }
}

test "whichever two are joined, each stretch is kept or else is reported" (
  stretches: List<PlainStretch>,
) {
  (kept, other) = (Thing.all[each(0..4)], Thing.all[each(0..4)])
  if kept == other { return }
  (later, gone) = joined(breakdown_of([], 0, stretches: stretches), kept, other)
  for stretch in stretches {
    was = stretch.as_saved()
    thing = if stretch.thing() == other { kept } else { stretch.thing() }
    person = if was.person == other.id() { kept.id() } else { was.person }
    is_sound = thing.category != :cast and later.catalog.items[person].category == :cast
    expect later.catalog.items[thing.id()].stretches.has(Stretch { ..was, person }) == is_sound
    expect gone.has((stretch.thing().id(), was)) == not is_sound
  }

  expect gone.size + later.catalog.items.values().sum(it => it.stretches.size) == stretches.size
}

// The lamp is unticked in the last scene, where Ana still had the coat.
test "an untick isn't lifted for a stretch that the join stops" {
  beats = [
    Beat { scene: 0, thing: :lamp, kind: :destroyed, is_ticked_permanent: true },
    Beat { scene: 3, thing: :lamp, kind: none, is_ticked_permanent: false },
    Beat { scene: 3, thing: :ana, kind: none, is_ticked_permanent: false },
  ]
  stretch = PlainStretch { is_of_coat: true, is_to_ana: true, first: 0, last: none }
  earlier = toggled(
    Breakdown { ..breakdown_of(beats, 0, stretches: [stretch]), story: [0, 1, 2, 3] },
    [(:lamp, 3)],
  )
  expect is_on_sheet(earlier, :coat, 3)
    and not is_on_sheet(joined(earlier, :coat, :lamp).0, :coat, 3)
}
