// The needs sheets, which print one to a page.
import icons { Icon }
import ./desk
import ./rules/printout { Choice, opening_choice, scenes_to_print }
import ./sheet { NeedsSheet, SparesSheet }

pub view SheetsPage() {
  var choice = opening_choice(desk.breakdown)
  live choices =
    [Choice.all_scenes, Choice.still_to_film] + desk.scenes.map(it => Choice.only(it.index))
  live shown = scenes_to_print(desk.breakdown, @choice)

  <div class="sheets">
    <header class="screen-header">
      <hgroup>
        <h2>"Needs sheets"</h2>
        <p>"Each scene prints on a page of its own, in filming order."</p>
      </hgroup>
      <select
        aria-label="Sheets to print"
        value={@choices.find(@choice)}
        on.change={if value is some(at) { @choice = @choices[at] }}
      >
        for at, offered in @choices key at {
          <option value="{at}">{label_of(offered)}</option>
        }
      </select>
      <button class="primary" on.click={Window.print()}><Icon name={icons.printer}/>"Print"</button>
    </header>
    for scene in @shown { <NeedsSheet index={scene}/> }
    if @choice == :still_to_film and @shown.is_empty() {
      <p class="empty">"Everything is filmed."</p>
    } else if @choice is not :only(_) and desk.report.spare_count() > 0 {
      <SparesSheet/>
    }
  </div>
}

fn label_of(choice: Choice) -> Text {
  match choice {
    :all_scenes => "All scenes"
    :still_to_film => "Still to film"
    :only(scene) => "Scene {desk.number_of(scene)}"
  }
}
