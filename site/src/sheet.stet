// The sheets themselves: one for each scene, and one that sums up the spares.
import ./desk
import ./item_parts { Conditions, SpareTag }
import ./rules/breakdown { place_in }
import ./rules/items { Category }
import ./rules/report { Need }
import ./spare_cards { SpareCard }

pub view NeedsSheet(index: Size) {
  scene = desk.scenes.get(index) else return

  <article class="paper" id="sheet-{index}" aria-label="Sheet for scene {scene.number}">
    <p class="eyebrow running-head">
      <span>"{desk.title} · Needs sheet"</span>
      <span class="place">
        "{place_in(desk.breakdown.filming, index) + 1} of {desk.scenes.size}"
        if desk.breakdown.filmed.has(index) { " · Filmed" }
      </span>
    </p>
    <header>
      <p class="slate"><small>"Scene"</small>{scene.number}</p>
      <div>
        <h3>{scene.heading.text}</h3>
        if scene.paragraphs.first_where(it => it.style == :action) is some(opening) {
          <p class="opening">{opening.text()}</p>
        }
      </div>
    </header>
    <div class="boxes">
      for category in Category.all {
        needs = desk.report.sheets[index].filter(need => need.item.category == category)
        <section class="{category.name}">
          <h4 class="eyebrow">{category.plural}</h4>
          if needs.is_empty() { <p class="muted">"None"</p> }
          <ul>
            for need in needs { <NeedLine need={need}/> }
          </ul>
        </section>
      }
    </div>
    <p class="eyebrow room-for-notes">"Notes"</p>
  </article>
}

view NeedLine(need: Need) {
  shot = need.appearance

  <li class="need">
    <p>
      <strong>{need.item.label}</strong>
      if not need.item.changes.is_empty() { <Conditions appearance={shot}/> }
      <SpareTag appearance={shot}/>
      if need.has_spares and shot.spare == 0 { <span class="spare-tag original">"Original"</span> }
    </p>
    for note in need.notes(desk.scenes) { <small>{note}</small> }
  </li>
}

pub view SparesSheet() {
  <article class="paper" id="spares-sheet" aria-label="Spares to order">
    <p class="eyebrow running-head">{desk.title}</p>
    <header><h3>"SPARES TO ORDER: {desk.report.spare_count()}"</h3></header>
    <div class="stack">
      for thread in desk.report.threads {
        if thread.spare_count() > 0 { <SpareCard thread={thread}/> }
      }
    </div>
  </article>
}
