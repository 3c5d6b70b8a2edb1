// The document that's saved. All else that the page shows is worked out from it.
import json { Json }
import ./items { Catalog }
import ./script { Script }
import ./version_2 { BreakdownV2 }

// `story` and `filming` each have every scene's index once. They differ from the script's order by
// its flashbacks, and by the schedule. `filmed` has the scenes that have been crossed off.
pub data Breakdown {
  script: Script,
  catalog: Catalog,
  story: List<Size>,
  filming: List<Size>,
  filmed: List<Size> = [],
}
  where story.sorted() == as_written(script)
    and filming.sorted() == as_written(script)
    and filmed.all(scene => scene < script.scenes.size)
    and catalog.items.all(
      (_, item) => item.changes.all(it => it.passage.scene < script.scenes.size)
    )
    and catalog.items.all(
      (_, item) => item.stretches.all(
        it => it.fits(item, catalog) and it.ends_among(script.scenes.size)
      )
    )

pub Breakdown is Json {
  is_saved = true
  version = 3
  fn upgrade(take old: BreakdownV2) -> Breakdown { old.upgraded() }
}

pub fn Breakdown.new(script: Script) -> Breakdown {
  Breakdown { script, catalog: Catalog {}, story: as_written(script), filming: as_written(script) }
}

pub fn as_written(script: Script) -> List<Size> {
  claim result.size == script.scenes.size and every at, scene in result { scene == at }

  List.filled_by(script.scenes.size, index => index)
}

pub spec fn has_each_scene_once(order: [Size], scene_count: Int) -> Bool {
  order.all_distinct(scene => scene)
    and (every scene in order { scene < scene_count })
    and every scene: Size { scene >= scene_count or order.has(scene) }
}

// What the test in Breakdown's `where` comes to.
pub proof fn sorts_to_every_scene(order: [Size], written: [Size]) {
  require every at, scene in written { scene == at }
  require order.sorted() == written
  claim has_each_scene_once(order, written.size)
}

// Where a scene comes in the story or in the filming, counting from 0.
pub fn place_in(order: [Size], scene: Size) -> Int {
  claim 0 <= result < order.size and order[result] == scene
  claim result == rank(order, scene)

  order.find(scene) else panic("an order has every scene")
}

// The same for claims, which would say nothing wherever `place_in` panics.
pub spec fn rank(order: [Size], scene: Size) -> Int { order.find(scene) else -1 }
