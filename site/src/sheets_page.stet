// The needs sheets, which print one to a page.
import icons { Icon }
import ./desk
import ./sheet { NeedsSheet, SparesSheet }

pub view SheetsPage() {
  var only_scene: Size? = none
  live shown = desk.breakdown.filming.filter(scene => @only_scene is none or @only_scene == scene)

  <div class="sheets">
    <header class="screen-header">
      <hgroup>
        <h2>"Needs sheets"</h2>
        <p>"Each scene prints on a page of its own, in filming order."</p>
      </hgroup>
      <select aria-label="Sheets to print" value={edit @only_scene}>
        <option value="">"All scenes"</option>
        for scene in desk.scenes {
          <option value="{scene.index}">"Scene {scene.number}"</option>
        }
      </select>
      <button class="primary" on.click={Window.print()}><Icon name={icons.printer}/>"Print"</button>
    </header>
    for scene in @shown { <NeedsSheet index={scene}/> }
    if @only_scene is none and desk.report.spare_count() > 0 { <SparesSheet/> }
  </div>
}
