// The menu for starting, revising, saving and opening a breakdown, and the dialogs that it leads
// to.
import browser
import icons { Icon }
import json
import uploads { DropZone, FileButton }
import widgets/dialog { Dialog, confirm }
import widgets/menus { Menu, MenuItem }
import ./desk
import ./paste_dialog { NewScreenplayDialog, ReplacementWarning, ReviseDialog }
import ./rules/breakdown { Breakdown }
import ./rules/sample { sample }

type Errand = paste | revise | open

var errand: Errand? = none

pub fn ask_for_screenplay() { @errand = :paste }

pub view ScreenplayMenu() {
  <Menu aria-label="Screenplay menu">
    view label() {
      <Icon name={icons.folder_open}/>
      <span class="wide-only">"Screenplay"</span>
    }
    <MenuItem on.click={ask_for_screenplay()}>"New screenplay…"</MenuItem>
    <MenuItem on.click={@errand = :revise}>"Revise the text…"</MenuItem>
    <hr/>
    <MenuItem on.click={save_copy()}>"Save a copy"</MenuItem>
    <MenuItem on.click={@errand = :open}>"Open a saved copy…"</MenuItem>
    <MenuItem on.click={open_sample()}>"Open the sample"</MenuItem>
  </Menu>
}

// `on.start` is called when a new screenplay has been pasted.
pub view ScreenplayDialogs(on.start) {
  current = @errand else return

  match current {
    :paste => <NewScreenplayDialog on.start={on.start()} on.close={@errand = none}/>
    :revise => <ReviseDialog on.close={@errand = none}/>
    :open => <OpenDialog/>
  }
}

fn save_copy() {
  Files.download(File([json.encode(desk.breakdown)], "{desk.title}.breakdown.json"))
}

action open_sample() {
  skip if running

  detail = "It takes the place of “{desk.title}” and all its marks."
  if desk.is_sample or await confirm("Open the sample?", detail: detail, accept: "Replace") {
    desk.save(sample())
  }
}

view OpenDialog() {
  var has_bad_file = false

  action open_file(files: List<File>) {
    restart if running

    contents = await Files.read_text(files.first() else return)
    if contents is some(text) and json.try_decode<Breakdown>(text) is some(breakdown) {
      desk.save(breakdown)
      @errand = none
    } else {
      @has_bad_file = true
    }
  }

  <Dialog aria-label="Open a saved copy" on.close={@errand = none}>
    <div class="stack">
      <h2>"Open a saved copy"</h2>
      <DropZone class="empty" on.files={open_file(value)}>
        <p>"Drop a saved breakdown here."</p>
        <FileButton accept=".json" multiple={false} on.files={open_file(value)}>
          "Choose a file"
        </FileButton>
      </DropZone>
      if @has_bad_file {
        <p class="danger" role="alert">"That file isn't a saved breakdown."</p>
      }
      <ReplacementWarning/>
      <footer><button on.click={@errand = none}>"Cancel"</button></footer>
    </div>
  </Dialog>
}
