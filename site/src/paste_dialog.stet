// Where a screenplay is pasted in, or revised.
import router
import uploads { DropZone, FileButton }
import widgets/dialog { AlertDialog, confirm }
import ./desk
import ./rules/breakdown { Breakdown }
import ./rules/new_draft/concerns { Concern }
import ./rules/new_draft/revision { revise }
import ./rules/script { Script }
import ./warnings { warn_of }

// This outlasts the dialog, so that a stray Escape loses nothing.
var draft = ""

pub view NewScreenplayDialog(on.start, on.close) {
  fn start(script: Script) {
    desk.save(Breakdown(script))
    @draft = ""
    on.start()
    on.close()
  }

  <ScriptForm
    title="New screenplay"
    accept="Split into scenes"
    text={edit @draft}
    on.accept={start(value)}
    on.close={on.close()}
  >
    <ReplacementWarning/>
  </ScriptForm>
}

pub view ReplacementWarning() {
  if not desk.is_sample {
    <p class="alert warning">"This takes the place of “{desk.title}” and all its marks."</p>
  }
}

pub view ReviseDialog(on.close) {
  var original = desk.script.text()
  var text = desk.script.text()

  fn carry_over(script: Script) {
    revision = revise(desk.breakdown, script)
    desk.save(revision.breakdown)
    for concern in Concern.all { warn_of(concern.heading, revision.named(concern)) }
    on.close()
  }

  action cancel() {
    skip if running

    is_unchanged = @text == @original
    if is_unchanged
        or await confirm("Discard your edits?", accept: "Discard", decline: "Keep editing") {
      await on.close()
    }
  }

  <ScriptForm
    title="Revise the text"
    accept="Use this draft"
    text={edit @text}
    on.accept={carry_over(value)}
    on.close={cancel()}
  >
    <p class="muted">
      "Edit it, or paste a new draft. Your highlights, marks and filming order carry over."
    </p>
    if desk.script.text() != @original {
      <p class="alert warning" role="alert">
        "The screenplay has been changed in another tab. This draft would take its place."
      </p>
    }
  </ScriptForm>
}

view ScriptForm(
  title: Str,
  accept: Str,
  edit text: Text,
  children: view(),
  on.accept: Script,
  on.close,
) {
  var has_bad_file = false
  live script = Script.read(@text)

  task guard_the_text {
    run while not @text.is_blank() and @text != desk.script.text()

    await router.ask_before_leaving("Leave without using this text?")
  }

  action read_file(files: List<File>) {
    restart if running

    contents = await Files.read_text(files.first() else return)
    @has_bad_file = contents?.starts_with("%PDF") else true
    if not @has_bad_file and contents is some(plain) { @text = plain }
  }

  <AlertDialog class="paste" aria-label={title} on.close={on.close()}>
    <form on.submit={on.accept(@script)}>
      <h2>{title}</h2>
      <DropZone on.files={read_file(value)}>
        <textarea
          aria-label="Screenplay text"
          placeholder="INT. KITCHEN - DAY\n\nPaste the screenplay here, or drop a text file."
          spellcheck="false"
          autofocus
          value={edit @text}
          on.input={@has_bad_file = false}
        ></textarea>
      </DropZone>
      <p role="status" class="found">
        if @has_bad_file {
          <span class="danger">
            "That file isn't plain text. Open it, and paste its words here."
          </span>
        } else if @script.scenes.is_empty() {
          <span class={if @text.is_blank() { "muted" } else { "danger" }}>
            "No scenes yet. Each needs a heading that starts with INT. or EXT."
          </span>
        } else {
          <span class="success">"Found {@script.scenes.size.with_noun("scene", "scenes")}."</span>
        }
      </p>
      children()
      <footer>
        <FileButton
          class="ghost choose"
          accept=".txt,.fountain"
          multiple={false}
          on.files={read_file(value)}
        >
          "Choose a file"
        </FileButton>
        <button type="button" on.click={on.close()}>"Cancel"</button>
        <button class="primary" disabled={@script.scenes.is_empty()}>{accept}</button>
      </footer>
    </form>
  </AlertDialog>
}
