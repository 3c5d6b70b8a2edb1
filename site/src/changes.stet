// The form that marks a change in an item's condition, and the note that it leaves in the margin.
import icons { Icon }
import ./desk
import ./rules/condition { Change, Kind, Passage }
import ./rules/guesses { kind_suggested_by, likely_item }
import ./rules/words { Word }

pub view ChangeForm(passage: Passage, words: [Word], on.done) {
  var item_id = likely_item(passage, desk.report.mentions[passage.scene], desk.catalog)
  var kind = words.filter_map(word => kind_suggested_by(word.key)).first() else Kind.torn
  var chosen_permanence: Bool? = none

  // An actor's injuries are make-up, so they aren't permanent unless someone says so.
  live is_cast = desk.catalog.item(@item_id)?.category == :cast
  live is_permanent = if @kind.leaves_a_choice() {
    @chosen_permanence else (@kind.lasts and not @is_cast)
  } else {
    @kind.lasts
  }

  // Undo or another tab can take the item away.
  task forget_an_item_that_goes {
    run while @item_id is not none and desk.catalog.item(@item_id) is none

    @item_id = none
  }

  fn mark() {
    change = Change { passage, kind: @kind, is_permanent: @is_permanent }
    desk.change_item(@item_id else return, item => item.mark(change))
    on.done()
  }

  <form on.submit={mark()}>
    <div class="sentence">
      <select aria-label="Item that changes" value={edit @item_id}>
        if @item_id is none { <option value="">"Choose an item"</option> }
        for thread in desk.report.threads {
          <option value="{thread.id}">{thread.item.label}</option>
        }
      </select>
      "gets"
      <select
        aria-label="What happens to it"
        value={edit @kind}
        on.change={@chosen_permanence = none}
      >
        for choice in Kind.all { <option value={choice.name}>{choice.label()}</option> }
      </select>
    </div>
    <div class="row">
      <label>
        <input
          type="checkbox"
          checked={@is_permanent}
          disabled={not @kind.leaves_a_choice()}
          on.change={@chosen_permanence = checked}
        />
        "Permanent: can't be undone on set"
      </label>
      <button class="primary small end" disabled={@item_id is none}>"Mark it"</button>
    </div>
  </form>
}

pub view ChangeNote(item_id: Int, change: Change) {
  item = desk.catalog.item(item_id) else return

  <li class="note" class.permanent={change.is_permanent}>
    <span>
      <strong>{item.label}</strong>
      {change.text()}
    </span>
    <button
      class="ghost small icon"
      aria-label="Unmark {item.label} {change.kind.label()}"
      on.click={desk.change_item(item_id, it => it.changes.retain(other => other != change))}
    >
      <Icon name={icons.x}/>
    </button>
  </li>
}
