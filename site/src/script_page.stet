// The screenplay, set out as on paper, with its highlights.
import ./desk
import ./rules/mentions { Mention }
import ./rules/runs { runs }
import ./rules/scenes { Paragraph, Scene }

pub view ScriptPage() {
  <article class="script" aria-label="Screenplay">
    for scene in desk.scenes { <SceneText scene={scene}/> }
  </article>
}

view SceneText(scene: Scene) {
  live mentions = desk.report.mentions[scene.index]

  <section class="scene" id="scene-{scene.index}" aria-label="Scene {scene.number}">
    <span class="scene-number">{scene.number}</span>
    for index, paragraph in scene.paragraphs key index {
      <div class="line {paragraph.style.name}">
        <Words
          paragraph={paragraph}
          mentions={@mentions.filter(it => it.passage.paragraph == index)}
        />
      </div>
    }
  </section>
}

view Words(paragraph: Paragraph, mentions: List<Mention>) {
  <p>
    for run in runs(paragraph.words.size, mentions) {
      {paragraph.words[run.start].before}
      if run.mention is some(mention) {
        item = desk.breakdown.catalog.items[mention.item]
        <mark class="{item.category.name}">
          for at in run.start..run.end {
            if at > run.start { {paragraph.words[at].before} }
            <span>{paragraph.words[at].text}</span>
          }
        </mark>
      } else {
        for at in run.start..run.end {
          if at > run.start { {paragraph.words[at].before} }
          <span>{paragraph.words[at].text}</span>
        }
      }
    }
    {paragraph.ending}
  </p>
}
