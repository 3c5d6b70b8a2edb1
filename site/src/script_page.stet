// The screenplay, set out as on paper, with its highlights.
import ./changes { ChangeNote }
import ./desk
import ./item_list { Help, ItemList }
import ./pen_box { PenBox }
import ./picking { highlight_id, paragraph_id, pick }
import ./rules/condition { Passage }
import ./rules/guesses { kind_suggested_by }
import ./rules/mentions { Mention }
import ./rules/reasons { Reasons }
import ./rules/runs { runs }
import ./rules/scenes { Paragraph, Scene }

pub view ScriptPage() {
  <div class="marking" on.keydown={picking.follow_arrow(event)}>
    <div class="above"><Help/></div>
    <Screenplay/>
    <ItemList/>
  </div>
}

view Screenplay() {
  <article class="script" aria-label="Screenplay">
    <FrontMatter/>
    for scene in desk.scenes {
      <section class="scene" id="scene-{scene.index}" aria-label="Scene {scene.number}">
        <button
          class="plain scene-number"
          aria-label="Pick a word in scene {scene.number}"
          on.click={pick(Passage.word(scene.index, 0, 0))}
        >
          {scene.number}
        </button>
        for index, paragraph in scene.paragraphs key index {
          <Line scene={scene.index} index={index} paragraph={paragraph}/>
        }
      </section>
    }
  </article>
  if picking.picked is some(passage) and not picking.is_stroking {
    <PenBox key={passage} passage={passage}/>
  }
}

// The top bar has the title, so this shows only if there's more than that.
view FrontMatter() {
  lines = desk.script.preamble()

  if lines.is_empty() { return }
  <div class="front">
    <small class="eyebrow">"Before the first heading, and so on no sheet"</small>
    for at, line in lines key at { <p>{line}</p> }
  </div>
}

view Line(scene: Size, index: Size, paragraph: Paragraph) {
  live mentions = desk.report.mentions[scene].filter(it => it.passage.paragraph == index)
  live changes = desk.catalog.changes_at(scene, index)
  live marked = @changes.map(((_, change)) => change.passage)

  // Only the line that has the picked words needs to be drawn again.
  live has_pick = picking.picked?.scene == scene and picking.picked?.paragraph == index
  live picked = if @has_pick { picking.picked } else { none }

  <div class="line {paragraph.style.name}">
    <p id={paragraph_id(scene, index)} tabindex="-1">
      for run in runs(paragraph.words.size, @mentions) {
        passage = Passage { scene, paragraph: index, start: run.start, end: run.end }
        {paragraph.words[run.start].before}
        if run.mention is some(mention) {
          <Highlight mention={mention}>
            <Words paragraph={paragraph} passage={passage} marked={@marked} picked={@picked}/>
          </Highlight>
        } else {
          <Words paragraph={paragraph} passage={passage} marked={@marked} picked={@picked}/>
        }
      }
      {paragraph.ending}
    </p>
    if not @changes.is_empty() {
      <ul class="notes" aria-label="Changes">
        for at, (id, change) in @changes key at { <ChangeNote item_id={id} change={change}/> }
      </ul>
    }
  </div>
}

// A click reaches the word first and then this, so it's the whole name that ends up picked.
view Highlight(mention: Mention, children: view()) {
  item = desk.catalog.item(mention.item) else return

  <mark
    id={highlight_id(mention.passage)}
    class="{item.category.name}"
    class.left-out={not item.is_needed(mention.passage.scene, Reasons { is_named: true })}
    role="button"
    tabindex="0"
    on.click={pick(mention.passage)}
    on.keydown.enter.prevent={pick(mention.passage)}
    on.keydown.space.prevent={pick(mention.passage)}
  >
    children()
  </mark>
}

// `marked` has the passages where something changes.
view Words(paragraph: Paragraph, passage: Passage, marked: [Passage], picked: Passage?) {
  for at in passage.start..passage.end {
    here = Passage.word(passage.scene, passage.paragraph, at)
    is_picked = picked?.overlaps(here) else false
    if at > passage.start { {paragraph.words[at].before} }
    <span
      class="word"
      role="presentation"
      class.marked={marked.any(other => other.overlaps(here))}
      class.hint={
        paragraph.style == :action and kind_suggested_by(paragraph.words[at].key) is not none
      }
      class.picked={is_picked}
      class.last-picked={is_picked and picked?.end == here.end}
      on.click={pick(here)}
      on.pointerdown={if event.button == 0 { picking.begin_stroke(here) }}
      on.pointerenter={picking.stroke_over(here)}
    >
      {paragraph.words[at].text}
    </span>
  }
}
