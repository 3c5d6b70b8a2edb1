// The list beside the screenplay, of all that has been highlighted.
import icons { Icon }
import ./desk
import ./item_drawer
import ./item_parts { ItemName }
import ./rules/guesses { unmarked_speakers }
import ./rules/items { Category }
import ./rules/thread { Thread }
import ./rules/words { name_key }

pub view ItemList() {
  <aside aria-label="Items">
    <div class="beside"><Help/></div>
    <Speakers/>
    for category in Category.all {
      threads = desk.report.threads.filter(thread => thread.item.category == category)
      if threads.is_empty() { continue }
      <section class="{category.name}">
        <h2 class="eyebrow">{category.plural}</h2>
        for thread in threads { <ItemRow thread={thread}/> }
      </section>
    }
    <AddForm/>
  </aside>
}

pub view Help() {
  <p class="help">
    <Icon name={icons.highlighter}/>
    <span>
      <strong>"Click a word, or drag across several,"</strong>
      " to highlight an item or mark a change to one."
      " Or press a scene's number, and use the arrow keys."
    </span>
  </p>
}

view Speakers() {
  live names = unmarked_speakers(desk.scenes, desk.report.mentions)

  fn add_all(speakers: List<Text>) {
    desk.change_catalog(catalog => {
      for name in speakers { catalog.add(name, :cast) }
    })
  }

  if @names.is_empty() { return }
  <div class="speakers cast">
    <p>"Speaking parts: " <strong>{@names.join(", ")}</strong></p>
    <button class="small" on.click={add_all(@names)}>
      <Icon name={icons.users}/>"Add them to the cast"
    </button>
  </div>
}

view ItemRow(thread: Thread) {
  <button class="plain item-row" on.click={item_drawer.open(thread.id)}>
    <ItemName item={thread.item}/>
    if thread.spare_count() > 0 {
      <span class="spare-tag">{thread.spare_count().with_noun("spare", "spares")}</span>
    }
    <small class="muted">{thread.appearances.size.with_noun("scene", "scenes")}</small>
  </button>
}

// For someone who would sooner type, and for things that the screenplay takes for granted.
view AddForm() {
  var name = ""
  var category = Category.prop
  live owner = desk.catalog.item(desk.catalog.owner_of(@name))

  fn add() {
    desk.change_catalog(catalog => catalog.add(@name, @category))
    @name = ""
  }

  <form on.submit={add()}>
    <input aria-label="New item's name" placeholder="Or type a name" value={edit @name}/>
    <select aria-label="New item's category" value={edit @category}>
      for choice in Category.all { <option value={choice.name}>{choice.label}</option> }
    </select>
    <button
      class="icon"
      aria-label="Add item"
      disabled={name_key(@name) == "" or @owner is not none}
    >
      <Icon name={icons.plus}/>
    </button>
    if @owner is some(item) {
      <small role="status">"That's already a name for {item.label}."</small>
    }
  </form>
}
