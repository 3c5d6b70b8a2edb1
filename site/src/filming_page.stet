// The filming order, beside the spares that it calls for.
import icons { Icon }
import ./desk
import ./item_parts { Conditions, SpareTag }
import ./rules/schedule { by_location }
import ./spare_cards { SpareCards }
import ./stripboard { StripColors, Stripboard }

pub view FilmingPage() {
  <div class="filming">
    <section class="stack">
      <header class="screen-header">
        <hgroup>
          <h2>"Filming order"</h2>
          <p>"Drag the strips into the order that you'll film them in."</p>
        </hgroup>
        <button on.click={desk.set_filming(by_location(desk.breakdown.filming, desk.scenes))}>
          <Icon name={icons.map_pin}/>
          "By location"
        </button>
        <button on.click={desk.set_filming(desk.breakdown.story)}>
          <Icon name={icons.book_open}/>
          "As the story goes"
        </button>
      </header>
      <Stripboard
        order={desk.breakdown.filming}
        label="Scenes in filming order"
        on.reorder={desk.set_filming(value)}
      >
        view details(scene) { <Watched scene={scene}/> }
      </Stripboard>
      <StripColors/>
    </section>
    <SpareCards/>
  </div>
}

// The items in a scene that change at some point in the story.
view Watched(scene: Size) {
  needs = desk.report.sheets.get(scene) else return

  <p class="watched">
    for need in needs {
      if need.item.changes.is_empty() { continue }
      <span>
        "{need.item.label} "
        <Conditions appearance={need.appearance}/>
        <SpareTag appearance={need.appearance}/>
      </span>
    }
  </p>
}
