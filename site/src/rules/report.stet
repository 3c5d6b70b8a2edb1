// Everything that follows from a breakdown, ready to be drawn.
import ./breakdown { Breakdown }
import ./continuity { Appearance, copy_name, follow }
import ./items { Item }
import ./mentions { Mention, find_mentions }
import ./scenes { Scene }

// An item, and its appearances in filming order.
pub data Thread { key id: Int, item: Item, named_in: List<Size>, appearances: List<Appearance> }

// One line of a scene's sheet.
pub data Need { key id: Int, item: Item, appearance: Appearance, has_spares: Bool }

// `mentions` and `sheets` have an entry for each scene.
pub data Report { mentions: List<List<Mention>>, threads: List<Thread>, sheets: List<List<Need>> }

pub fn Report.new(breakdown: Breakdown, scenes: [Scene]) -> Report {
  mentions = find_mentions(scenes, breakdown.catalog)
  named = mentions.map(found => found.map(mention => mention.item))
  needed = scenes.map(scene => breakdown.catalog.needs(scene.index, named[scene.index]))

  var threads = breakdown.catalog.items.map((id, item) => {
    shots = breakdown.filming.filter(scene => needed[scene].has(id))
    named_in = breakdown.story.filter(scene => named[scene].has(id))
    Thread { id, item, named_in, appearances: follow(item.changes, shots, breakdown.story) }
  })

  threads.sort_by(thread => Int(thread.item.category))
  sheets = scenes.map(scene => needed[scene.index].map(id => need_of(threads, id, scene.index)))
  Report { mentions, threads, sheets }
}

fn need_of(threads: [Thread], id: Int, scene: Size) -> Need {
  thread = threads.first_where(it => it.id == id) else panic("every item has a thread")
  appearance = thread.in_scene(scene) else panic("an item appears wherever it's needed")
  Need { id, item: thread.item, appearance, has_spares: thread.spare_count() > 0 }
}

// What the crew should know about an item in this scene, besides its condition.
pub fn Need.notes(self, scenes: [Scene]) -> List<Text> {
  var notes = List<Text>()
  if @appearance.clash is some(clash) {
    spoiled = copy_name(Int(@appearance.spare) - 1)
    notes.push(
      "{spoiled} is already {clash.condition.text}, from scene {scenes[clash.scene].number}."
    )
  }

  if @appearance.opening.severity == :destroyed {
    notes.push("It's destroyed earlier in the story. Bring what's left of it.")
  }

  changes = @item.changes_during(@appearance.scene)
  if not changes.is_empty() {
    notes.push("Gets {changes.map(change => change.text()).join(", then ")} in this scene.")
  }

  notes
}

pub fn Report.thread(self, id: Int?) -> Thread? { @threads.first_where(thread => thread.id == id) }

pub fn Report.spare_count(self) -> Int { @threads.sum(thread => thread.spare_count()) }

pub fn Thread.spare_count(self) -> Int { @appearances.map(shot => shot.spare).max() else 0 }

pub fn Thread.in_scene(self, scene: Size) -> Appearance? {
  @appearances.first_where(shot => shot.scene == scene)
}
