// Where flashbacks are moved to the time when they happen.
import icons { Icon }
import widgets/dialog { Dialog }
import ./desk
import ./rules/breakdown { as_written }
import ./rules/guesses { unplaced_flashback }
import ./stripboard { Stripboard }

var is_open = false

live is_as_written = desk.breakdown.story == as_written(desk.script)

pub view StoryOrderButton() {
  <button on.click={@is_open = true}><Icon name={icons.rewind}/>"Place flashbacks"</button>
}

// A flashback that's left where it's written would show damage that hasn't happened yet.
pub view FlashbackNotice() {
  flashback = unplaced_flashback(desk.scenes, desk.breakdown.story) else return

  <div class="notice">
    <p>
      "Scene {desk.number_of(flashback)} is a flashback. Say when it happens, so that things look as they did then."
    </p>
    <StoryOrderButton/>
  </div>
}

pub view StoryOrderDialog() {
  if not @is_open { return }
  <Dialog class="story" aria-label="Story order" on.close={@is_open = false}>
    <div class="stack">
      <hgroup>
        <h2>"Story order"</h2>
        <p>"Drag a flashback to when it happens. Every item's condition follows this order."</p>
      </hgroup>
      <Stripboard
        order={desk.breakdown.story}
        label="Scenes in story order"
        on.reorder={desk.set_story(value)}
      />
      <footer class="row">
        <button disabled={@is_as_written} on.click={desk.set_story(as_written(desk.script))}>
          "As written"
        </button>
        <button class="primary" on.click={@is_open = false}>"Done"</button>
      </footer>
    </div>
  </Dialog>
}
