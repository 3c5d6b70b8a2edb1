// Small views of an item that several screens share.
import unicode
import widgets/combobox { Combobox }
import ./desk
import ./rules/condition { Condition }
import ./rules/continuity { Appearance, copy_name }
import ./rules/items { Item }

pub view ItemName(item: Item) {
  <span class="item-name {item.category.name}">{item.label}</span>
}

// How an item begins a scene, and how it ends it if that's different.
pub view Conditions(appearance: Appearance) {
  <span class="conditions">
    <ConditionTag condition={appearance.opening}/>
    if appearance.closing != appearance.opening {
      " → "
      <ConditionTag condition={appearance.closing}/>
    }
  </span>
}

pub view ConditionTag(condition: Condition) {
  <span class="condition {condition.severity.name}">{condition.text}</span>
}

pub view SpareTag(appearance: Appearance) {
  if appearance.spare > 0 {
    <span class="spare-tag">{copy_name(appearance.spare)}</span>
  }
}

// A field in which to find an item, by its label or by any of its names.
pub view ItemPicker(label: Str, except: Int? = none, on.pick: Int) {
  var search = ""
  live ids = desk.report.threads
    .filter(thread => thread.id != except and is_match(thread.item, @search))
    .map(thread => thread.id)

  <Combobox
    aria-label={label}
    placeholder={label}
    mode={:auto_highlight}
    no_options="No item has that name."
    text={@search}
    options={@ids}
    on.input={@search = value}
    on.pick={
      @search = ""
      on.pick(value)
    }
  >
    view row(id) {
      if desk.catalog.item(id) is some(item) { <ItemName item={item}/> }
    }
  </Combobox>
}

fn is_match(item: Item, search: Str) -> Bool {
  (item.names + [item.label]).any(name => unicode.name_key(name).contains(unicode.name_key(search)))
}
