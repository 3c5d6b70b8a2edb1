// Where an item's stretches are added, changed and removed.
import icons { Icon }
import ./desk
import ./rules/stretches { Stretch, holding_words }
import ./rules/thread { Thread }

live cast = desk.report.threads.filter(thread => thread.item.category == :cast)

// A form holds the indexes of scenes, so give this a key that changes with the script.
pub view StretchList(thread: Thread) {
  var is_adding = false

  fn stop_adding() {
    @is_adding = false
    Window.focus("add-stretch")
  }

  fn add(stretch: Stretch) {
    desk.change_item(thread.id, item => item.stretches.push(stretch))
    stop_adding()
  }

  if not thread.item.category.can_be_held() { return }
  <div class="stretches" role="group" aria-label="Stretches" tabindex="-1">
    for at, stretch in thread.item.stretches key (at, stretch) {
      <StretchRow thread={thread} at={at} stretch={stretch}/>
    }
    if likely_stretch(thread) is some(likely) {
      if @is_adding {
        <StretchForm
          thread={thread}
          start={likely}
          accept="Add"
          on.accept={add(value)}
          on.cancel={stop_adding()}
        />
      } else {
        <button id="add-stretch" class="small" on.click={@is_adding = true}>
          <Icon name={icons.plus}/>"Add a stretch"
        </button>
      }
    } else {
      <small class="muted">
        "Highlight one of the cast, and you can say who wears or carries it."
      </small>
    }
  </div>
}

// From the item's first scene to the end, with someone who's in that scene if anyone is.
fn likely_stretch(thread: Thread) -> Stretch? {
  story = desk.breakdown.story
  first = story.first_where(scene => thread.in_scene(scene) is not none) else try story.first()
  person = @cast.first_where(it => it.in_scene(first) is not none) else try @cast.first()
  Stretch { person: person.id, first, last: none }
}

view StretchRow(thread: Thread, at: Size, stretch: Stretch) {
  var is_changing = false
  text = stretch.text(thread.item, desk.catalog, desk.scenes)

  fn stop_changing() {
    @is_changing = false
    Window.focus("change-stretch-{at}")
  }

  fn change(changed: Stretch) {
    desk.change_item(thread.id, item => item.stretches[at] = changed)
    stop_changing()
  }

  fn remove() {
    desk.change_item(thread.id, item => _ = item.stretches.remove(at))
    Window.focus("add-stretch")
  }

  if @is_changing {
    <StretchForm
      thread={thread}
      start={stretch}
      accept="Save"
      on.accept={change(value)}
      on.cancel={stop_changing()}
    />
  } else {
    <div class="stretch">
      <span>{text}</span>
      <button
        id="change-stretch-{at}"
        class="ghost small icon"
        aria-label="Change “{text}”"
        data-tip="Change"
        on.click={@is_changing = true}
      >
        <Icon name={icons.pencil}/>
      </button>
      <button
        class="ghost small icon"
        aria-label="Remove “{text}”"
        data-tip="Remove"
        on.click={remove()}
      >
        <Icon name={icons.x}/>
      </button>
    </div>
  }
}

// Nothing is saved until it's submitted, so that all three choices are one step for Undo.
view StretchForm(thread: Thread, start: Stretch, accept: Str, on.accept: Stretch, on.cancel) {
  var person: Int? = start.person
  var first = start.first
  var last = start.last

  // Another tab can take the person away.
  task forget_a_person_who_goes {
    run while @person is not none and not @cast.any(it => it.id == @person)

    @person = none
  }

  <form
    on.submit={on.accept(Stretch { person: @person else return, first: @first, last: @last })}
    on.keydown.escape.prevent={on.cancel()}
  >
    <label>
      {holding_words(thread.item)}
      <select autofocus value={edit @person}>
        if @person is none { <option value="">"Choose someone"</option> }
        for member in @cast { <option value="{member.id}">{member.item.label}</option> }
      </select>
    </label>
    <label>"From scene" <select value={edit @first}><SceneOptions/></select></label>
    <label>
      "To"
      <select value={edit @last}>
        <SceneOptions/>
        <option value="">"the end"</option>
      </select>
    </label>
    <footer>
      <button type="button" class="small" on.click={on.cancel()}>"Cancel"</button>
      <button class="primary small" disabled={@person is none}>{accept}</button>
    </footer>
  </form>
}

view SceneOptions() {
  for index in desk.breakdown.story {
    scene = desk.scenes[index]
    <option value="{index}">"{scene.number} {scene.heading.location}"</option>
  }
}
