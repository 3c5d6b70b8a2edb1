// The breakdown that's open, and all that follows from it.
import storage
import extra/undo { History }
import ./rules/breakdown { Breakdown }
import ./rules/items { Catalog, Item }
import ./rules/joined_items { join_items }
import ./rules/progress { with_filmed }
import ./rules/reasons { Reasons }
import ./rules/report { Report }
import ./rules/sample { sample }
import ./rules/scenes { read_scenes }
import ./rules/stretches { Stretch, drop_strays }
import ./warnings { warn_of }

var history = History<Breakdown>.new(max_steps: 100)

// Undo mustn't erase what another tab has done.
live saved = storage.slot("breakdown", sample(), area: :unsent, on.outside_change: @history.clear())

pub live breakdown = @saved.value
pub live catalog = @breakdown.catalog
pub live is_unreadable = @saved.is_unreadable
pub live can_undo = @history.can_undo()
pub live can_redo = @history.can_redo()

// This step spares the scenes from being read again at every highlight.
pub live script = @breakdown.script
pub live title = @script.title()
pub live is_sample = @script == sample().script
pub live scenes = read_scenes(@script)
pub live report = Report(@breakdown, @scenes)

pub fn number_of(scene: Size) -> Text { @scenes[scene].number }

// Every change comes through here, and is one step for Undo.
pub fn save(changed: Breakdown) {
  if changed == @breakdown { return }
  @history.record(@breakdown)
  @saved.set(changed)
}

pub fn set_story(story: List<Size>) { save(Breakdown { ..@breakdown, story }) }

pub fn set_filming(filming: List<Size>) { save(Breakdown { ..@breakdown, filming }) }

pub fn set_filmed(scene: Size, is_filmed: Bool) { save(with_filmed(@breakdown, scene, is_filmed)) }

pub fn change_catalog(make_change: fn(edit Catalog)) {
  var changed = copy @breakdown.catalog
  make_change(edit changed)
  warn_of_gone(drop_strays(edit changed))
  save(Breakdown { ..@breakdown, catalog: changed })
}

// This comes before the change is saved, so that it can still name a person who's been deleted.
fn warn_of_gone(gone: [(Int, Stretch)]) {
  warn_of(
    "These stretches have gone, since each needs one of the cast and a costume or a prop",
    gone.map(((id, stretch)) => stretch.full_text(@catalog.items[id], @catalog, @scenes)),
  )
}

pub fn change_item(id: Int, make_change: fn(edit Item)) {
  change_catalog(it => if edit it.items.get(id) is some(item) { make_change(edit item) })
}

pub fn set_needed(id: Int, scene: Size, is_needed: Bool) {
  thread = @report.thread(id) else return
  change_item(id, item => item.set_needed(scene, thread.reasons.at(scene), is_needed))
}

// These ticks take no account of stretches, so that they outlast them.
pub fn add_to_scenes(id: Int, in_scenes: [Size]) {
  thread = @report.thread(id) else return
  change_item(id, item => {
    for scene in in_scenes {
      item.set_needed(
        scene,
        Reasons { ..thread.reasons.at(scene), is_held: false },
        is_needed: true,
      )
    }
  })
}

pub fn join(id: Int, other_id: Int) {
  kept = @report.thread(id) else return
  other = @report.thread(other_id) else return
  change_catalog(it => warn_of_gone(join_items(edit it, kept, other, @breakdown.story)))
}

pub fn undo() {
  var restored = copy @breakdown
  if @history.undo(edit restored) { @saved.set(restored) }
}

pub fn redo() {
  var restored = copy @breakdown
  if @history.redo(edit restored) { @saved.set(restored) }
}
