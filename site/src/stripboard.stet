// Scenes as strips to put in order, in the colors of a production board.
import extra/sortable { Move, Sortable }
import ./desk

// `details` goes below a strip's heading, and `control` at its end.
pub view Stripboard(
  order: [Size],
  label: Str,
  dimmed: [Size] = [],
  details: view(Size),
  control: view(Size),
  on.reorder: List<Size>,
) {
  fn reorder(move: Move<Size>) {
    var moved = order.list()
    move.apply(edit moved, index => index)
    on.reorder(moved)
  }

  <Sortable
    class="stripboard"
    items={order}
    id={index => index}
    name={index => "Scene {desk.number_of(index)}"}
    label={label}
    on.move={reorder(value)}
  >
    view row(index) {
      scene = desk.scenes.get(index) else return
      <div
        class="strip {scene.heading.setting.name}"
        class.night={scene.heading.is_night}
        class.dimmed={dimmed.has(index)}
      >
        <b class="strip-number">{scene.number}</b>
        <div>
          <p class="strip-heading">{scene.heading.text}</p>
          details(index)
        </div>
      </div>
      control(index)
    }
  </Sortable>
}

pub view StripColors() {
  <p class="key">
    <span class="interior">"Inside, day"</span>
    <span class="exterior">"Outside, day"</span>
    <span class="interior night">"Inside, night"</span>
    <span class="exterior night">"Outside, night"</span>
  </p>
}
