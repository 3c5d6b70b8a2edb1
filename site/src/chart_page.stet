// A chart of every item's condition in every scene.
import fields
import extra/data_table { DataTable, column }
import ./desk
import ./item_drawer
import ./item_parts { ItemName, SpareTag }
import ./rules/continuity { Appearance }
import ./story_order { StoryOrderButton }

data Row { id: Int, item: Text, category: Text, spares: Int }
pub Row is fields.Fields

var is_in_filming_order = false

live order = if @is_in_filming_order { desk.breakdown.filming } else { desk.breakdown.story }

pub view ChartPage() {
  live rows = desk.report.threads.map(thread => Row {
    id: thread.id,
    item: thread.item.label,
    category: thread.item.category.label,
    spares: thread.spare_count(),
  })

  // A scene's column has the scene's index for its field.
  live columns = [
    column("item", "Item"),
    column("category", "Category", filter: true, hidden: true),
  ]
    + @order.map(
      scene => column(
        "{scene}",
        "Scene {desk.number_of(scene)}",
        cell_class: "scene-cell",
        has_data: false,
      )
    )
    + [column("spares", "Spares", searchable: false)]
  live table = data_table.table(@rows, row => "{row.id}", @columns)

  <div class="stack">
    <header class="screen-header">
      <hgroup>
        <h2>"Continuity"</h2>
        <p>"Each item's condition follows the story, whatever order you film in."</p>
      </hgroup>
      <StoryOrderButton/>
      <div class="segmented" role="group" aria-label="Order of the scenes">
        <button aria-pressed={not @is_in_filming_order} on.click={@is_in_filming_order = false}>
          "Story order"
        </button>
        <button aria-pressed={@is_in_filming_order} on.click={@is_in_filming_order = true}>
          "Filming order"
        </button>
      </div>
    </header>
    <div class="chart">
      <DataTable
        table={@table}
        label="Continuity"
        class="pin-first"
        cards={false}
        empty="Highlight something in the script, and it will show here."
      >
        view cell(row, field) { <Cell id={row.id} field={field}/> }
      </DataTable>
    </div>
  </div>
}

view Cell(id: Int, field: Text) {
  thread = desk.report.thread(id) else return

  if field.to_int() is some(scene) {
    shot = thread.in_scene(scene) else return
    if thread.item.changes.is_empty() {
      <div class="bar {thread.item.category.name}" role="img" aria-label="Needed"></div>
    } else {
      <Band shot={shot}/>
    }
  } else if field == "item" {
    <button class="plain" on.click={item_drawer.open(id)}><ItemName item={thread.item}/></button>
  } else if field == "category" {
    {thread.item.category.label}
  } else if thread.spare_count() > 0 {
    <b>{thread.spare_count()}</b>
  }
}

view Band(shot: Appearance) {
  <div class="band">
    <span class="{shot.opening.severity.name}">{shot.opening.text}</span>
    if shot.closing != shot.opening {
      <span class="{shot.closing.severity.name}">"→ {shot.closing.text}"</span>
    }
    <SpareTag appearance={shot}/>
  </div>
}
