// The filming order, beside the spares that it calls for.
import icons { Icon }
import ./desk
import ./item_parts { Conditions, SpareTag }
import ./rules/progress { filmed_count }
import ./rules/schedule { by_location }
import ./spare_cards { SpareCards }
import ./stripboard { StripColors, Stripboard }

pub view FilmingPage() {
  live filmed = filmed_count(desk.breakdown)

  <div class="filming">
    <section class="stack">
      <header class="screen-header">
        <hgroup>
          <div class="title">
            <h2>"Filming order"</h2>
            <p class="progress" role="status">
              if @filmed > 0 { "{@filmed} of {desk.scenes.size} filmed" }
            </p>
          </div>
          <p>"Drag the strips into the order that you'll film them in."</p>
        </hgroup>
        <button on.click={desk.set_filming(by_location(desk.breakdown.filming, desk.scenes))}>
          <Icon name={icons.map_pin}/>
          "By location"
        </button>
        <button on.click={desk.set_filming(desk.breakdown.story)}>
          <Icon name={icons.book_open}/>
          "As the story goes"
        </button>
      </header>
      <Stripboard
        order={desk.breakdown.filming}
        label="Scenes in filming order"
        dimmed={desk.breakdown.filmed}
        on.reorder={desk.set_filming(value)}
      >
        view details(scene) { <Watched scene={scene}/> }
        view control(scene) { <FilmedBox scene={scene}/> }
      </Stripboard>
      <StripColors/>
    </section>
    <SpareCards/>
  </div>
}

// The strip doesn't hear a press here, or a click that slipped would start to drag it.
view FilmedBox(scene: Size) {
  <label class="filmed-box" on.pointerdown={event.stop_propagation()}>
    <input
      type="checkbox"
      aria-label="Filmed scene {desk.number_of(scene)}"
      checked={desk.breakdown.filmed.has(scene)}
      on.change={desk.set_filmed(scene, checked)}
    />
    "Filmed"
  </label>
}

// The items in a scene that change at some point in the story.
view Watched(scene: Size) {
  needs = desk.report.sheets.get(scene) else return

  <p class="watched">
    for need in needs {
      if need.item.changes.is_empty() { continue }
      <span>
        "{need.item.label} "
        <Conditions appearance={need.appearance}/>
        <SpareTag appearance={need.appearance}/>
      </span>
    }
  </p>
}
