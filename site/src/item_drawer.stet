// The drawer that shows one item: its names, and its way through the story.
import icons { Icon }
import widgets/combobox { MultiSelect, Option }
import widgets/dialog { Sheet }
import widgets/toasts
import ./desk
import ./item_parts { Conditions, ItemName, ItemPicker }
import ./rules/items { Category }
import ./rules/thread { Thread }
import ./stretch_list { StretchList }

var open_id: Int? = none

pub fn open(id: Int) { @open_id = id }

fn close() { @open_id = none }

live open_thread = desk.report.thread(@open_id)

// Otherwise the drawer would spring open again when Undo brought the item back.
task close_when_the_item_goes {
  run while @open_id is not none and @open_thread is none

  close()
}

pub view ItemDrawer() {
  thread = @open_thread else return

  <Sheet side={:right} class="drawer" aria-label="Item" on.close={close()}>
    <div class="parts">
      <header>
        <h2><ItemName item={thread.item}/></h2>
        <button class="ghost icon" aria-label="Close" on.click={close()}>
          <Icon name={icons.x}/>
        </button>
      </header>
      <Identity thread={thread}/>
      <Names thread={thread}/>
      <Journey thread={thread}/>
      <button class="ghost danger delete" on.click={delete(thread)}>
        <Icon name={icons.trash_2}/>
        "Delete this item"
      </button>
    </div>
  </Sheet>
}

fn delete(thread: Thread) {
  toasts.show("{thread.item.label} is deleted. Undo brings it back.")
  desk.change_catalog(catalog => catalog.remove(thread.id))
}

view Identity(thread: Thread) {
  <div class="identity">
    <label>
      "Name on the sheets"
      <input
        value={thread.item.label}
        on.change={
          if not value.is_blank() {
            desk.change_item(thread.id, item => item.label = value.trim())
          }
        }
      />
    </label>
    <label>
      "Category"
      <select
        value={thread.item.category}
        on.change={desk.change_item(thread.id, item => item.category = value)}
      >
        for choice in Category.all { <option value={choice.name}>{choice.label}</option> }
      </select>
    </label>
  </div>
}

view Names(thread: Thread) {
  fn set_names(names: List<Text>) {
    for name in names {
      if desk.catalog.owner_of(name) is some(owner) and owner != thread.id {
        toasts.show(
          "“{name}” is already a name for {desk.catalog.items[owner].label}.",
          kind: :warning,
        )
      }
    }

    desk.change_catalog(catalog => catalog.set_names(thread.id, names))
  }

  <section>
    <h3 class="eyebrow">"Names in the screenplay"</h3>
    <MultiSelect
      aria-label="Names in the screenplay"
      allows_custom={true}
      options={[]}
      chosen={thread.item.names.map(name => Option { value: name, label: name })}
      on.change={set_names(value.map(option => option.value))}
    />
    <ItemPicker
      label="Join with an item that's the same thing…"
      except={thread.id}
      on.pick={desk.join(thread.id, value)}
    />
  </section>
}

view Journey(thread: Thread) {
  fn accompany(other: Int) {
    leader = desk.report.thread(other) else return
    desk.add_to_scenes(thread.id, leader.appearances.map(shot => shot.scene))
  }

  <section>
    <h3 class="eyebrow">"Scenes that need it, in story order"</h3>
    <StretchList key={desk.script} thread={thread}/>
    <ol class="journey">
      for index in desk.breakdown.story {
        scene = desk.scenes[index]
        shot = thread.in_scene(index)
        <li>
          <label
            data-tip={
              if thread.item.changes_in(index) { "It changes in this scene." } else { none }
            }
          >
            <input
              type="checkbox"
              aria-label="Needed in scene {scene.number}"
              checked={shot is not none}
              disabled={thread.item.changes_in(index)}
              on.change={desk.set_needed(thread.id, index, checked)}
            />
            <b>{scene.number}</b>
            <span>{scene.heading.location}</span>
          </label>
          if desk.report.sheets[index].first_where(it => it.id == thread.id)?.holding()
              is some(holding) {
            <small class="holding">{holding}</small>
          }
          if shot is some(appearance) { <Conditions appearance={appearance}/> }
        </li>
      }
    </ol>
    <ItemPicker
      label="Add it to every scene that has…"
      except={thread.id}
      on.pick={accompany(value)}
    />
  </section>
}
