// The box that opens under the picked words, and offers what can be done with them.
import icons { Icon }
import widgets/floating { Panel, Placement }
import ./changes { ChangeForm }
import ./desk
import ./item_drawer
import ./item_parts { ItemName, ItemPicker }
import ./picking { finish, pick }
import ./rules/condition { Passage }
import ./rules/items { Category }
import ./rules/words { Word, phrase }

pub view PenBox(passage: Passage) {
  task close_at_a_press_outside {
    await Window.wait_for_press_outside("#pen-box")
    picking.dismiss()
  }

  // Undo or another tab can replace the script, a moment before this box closes.
  paragraph = desk.scenes.get(passage.scene)?.paragraphs.get(passage.paragraph) else return
  picked_words = paragraph.words.slice(passage.start, passage.end) else return
  name = phrase(picked_words)

  <Panel
    id="pen-box"
    anchor={:element(".last-picked")}
    placement={Placement { align: :center, gap: 8 }}
    on.placed={Window.focus("pens")}
  >
    <div
      id="pens"
      role="dialog"
      aria-label="Mark these words"
      tabindex="-1"
      on.keydown.escape={finish()}
    >
      <PickedWords words={paragraph.words} passage={passage}/>
      if desk.catalog.owner_of(name) is some(id) {
        <KnownName id={id} name={name} scene={passage.scene}/>
      } else {
        <NewName name={name}/>
      }
      if desk.catalog.items.size > 0 {
        <section>
          <h2 class="eyebrow">"Mark a change at this moment"</h2>
          <ChangeForm passage={passage} words={picked_words} on.done={finish()}/>
        </section>
      }
    </div>
  </Panel>
}

view PickedWords(words: [Word], passage: Passage) {
  <header>
    if words.get(Int(passage.start) - 1) is some(word) {
      <button
        class="ghost small"
        aria-label="Add the word before"
        on.click={pick(Passage { ..passage, start: passage.start - 1 })}
      >
        "+ {word.text}"
      </button>
    }
    <strong>{phrase(words[passage.start..passage.end])}</strong>
    if words.get(passage.end) is some(word) {
      <button
        class="ghost small"
        aria-label="Add the word after"
        on.click={pick(Passage { ..passage, end: passage.end + 1 })}
      >
        "{word.text} +"
      </button>
    }
    <button class="ghost small icon close" aria-label="Close" on.click={finish()}>
      <Icon name={icons.x}/>
    </button>
  </header>
}

view NewName(name: Text) {
  fn highlight_as(category: Category) {
    desk.change_catalog(catalog => catalog.add(name, category))
    finish()
  }

  fn give_to(id: Int) {
    desk.change_catalog(catalog => catalog.add_name(id, name))
    finish()
  }

  <section>
    <h2 class="eyebrow">"Highlight it everywhere as"</h2>
    <div class="pens">
      for category in Category.all {
        <button class="{category.name}" on.click={highlight_as(category)}>{category.label}</button>
      }
    </div>
    if desk.catalog.items.size > 0 {
      <ItemPicker label="Or as another name for…" on.pick={give_to(value)}/>
    }
  </section>
}

view KnownName(id: Int, name: Text, scene: Size) {
  fn erase() {
    desk.change_catalog(catalog => catalog.erase(name))
    finish()
  }

  fn show_details() {
    finish()
    item_drawer.open(id)
  }

  thread = desk.report.thread(id) else return

  <section>
    <div class="row">
      <ItemName item={thread.item}/>
      <button class="small end" on.click={show_details()}>"Details"</button>
    </div>
    <div class="row">
      <label>
        <input
          type="checkbox"
          checked={thread.in_scene(scene) is not none}
          disabled={thread.item.changes_in(scene)}
          on.change={desk.set_needed(id, scene, checked)}
        />
        "Needed in this scene"
      </label>
      <button class="small ghost end" on.click={erase()}>
        <Icon name={icons.eraser}/>"Erase this name"
      </button>
    </div>
  </section>
}
