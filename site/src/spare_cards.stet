// The spares that the filming order calls for, and the reason for each.
import icons { Icon }
import ./desk { number_of }
import ./item_parts { ItemName }
import ./rules/continuity { Appearance, copy_name }
import ./rules/thread { Thread }

pub view SpareCards() {
  live count = desk.report.spare_count()

  <section class="stack" aria-label="Spares">
    <header class="screen-header">
      <hgroup role="status">
        <h2>
          if @count == 0 {
            "No spares needed"
          } else {
            "{@count.with_noun("spare", "spares")} needed"
          }
        </h2>
        <p>"Permanent damage can be added, but never taken away."</p>
      </hgroup>
    </header>
    if @count == 0 { <AllClear/> }
    for thread in desk.report.threads {
      if thread.spare_count() > 0 { <SpareCard thread={thread}/> }
    }
  </section>
}

view AllClear() {
  <p class="spare-card row">
    <Icon class="success" name={icons.circle_check}/>
    if desk.catalog.items.any((_, item) => item.changes.any(change => change.is_permanent)) {
      "Nothing is ruined before you've finished with it."
    } else {
      "No permanent change is marked in the script yet."
    }
  </p>
}

pub view SpareCard(thread: Thread) {
  spares = thread.spare_count()

  <article class="spare-card">
    <header class="row">
      <h3><ItemName item={thread.item}/></h3>
      <span class="spare-tag end">{spares.with_noun("spare", "spares")}</span>
      <small>"{spares + 1} in all"</small>
    </header>
    <div class="rails">
      for spare in 0..=spares { <Rail spare={spare} appearances={thread.appearances}/> }
    </div>
    <ul class="reasons">
      for shot in thread.appearances {
        clash = shot.clash else continue
        <li>
          "Scene {number_of(shot.scene)} needs it "
          <b>{shot.opening.text}</b>
          ", after it's filmed "
          <b>{clash.condition.text}</b>
          " in {number_of(clash.scene)}."
        </li>
      }
    </ul>
  </article>
}

// The scenes that one copy plays, from left to right as they're filmed. Each has the color of the
// condition that it begins in, and then of the one that it ends in.
view Rail(spare: Int, appearances: [Appearance]) {
  <div class="rail">
    <span class="copy">{copy_name(spare)}</span>
    for shot in appearances {
      <span class="slot">
        if shot.spare == spare {
          <span class="stop" data-tip="Scene {number_of(shot.scene)}: {shot.summary()}">
            <b class="{shot.opening.severity.name}">{number_of(shot.scene)}</b>
            if shot.closing.severity != shot.opening.severity {
              <i class="{shot.closing.severity.name}"></i>
            }
          </span>
        }
      </span>
    }
  </div>
}
