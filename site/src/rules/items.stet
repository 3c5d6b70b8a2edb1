// The people and things that have been highlighted, and what's been said about each.
import json { Json }
import unicode
import ./condition { Change, is_read_before }
import ./reasons { Reasons, ReasonsByScene, reasons_for }
import ./stretches { Stretch }
import ./words { name_key }

pub table Category | label: Str | plural: Str {
  cast             | "Cast"     | "Cast"
  prop             | "Prop"     | "Props"
  costume          | "Costume"  | "Costumes"
  effect           | "Effect"   | "Effects"
}

pub Category is Json

pub fn Category.can_be_held(self) -> Bool { self is :costume | :prop }

pub data Item is Json {
  label: Text,  // What the sheets call it.
  category: Category,
  names: List<Text>,          // What the screenplay calls it.
  added_to: List<Size> = [],  // The scenes that need it without naming it.
  // Its unticks are saved as two lists of scenes: those where they beat names, and the others.
  // Change them through `unticks` and `set_unticks`.
  left_out_of: List<Size> = [],
  taken_back_from: List<Size> = [],
  changes: List<Change> = [],
  stretches: List<Stretch> = [],
}

pub fn Item.changes_in(self, scene: Size) -> Bool {
  claim result == any change in @changes { change.passage.scene == scene }

  @changes.any(change => change.passage.scene == scene)
}

// What happens to it in one scene, in the order of the words.
pub fn Item.changes_during(self, scene: Size) -> List<Change> {
  claim is_permutation(result, @changes.filter(change => change.passage.scene == scene))
  claim every later in 0..result.size {
    every earlier in 0..later { not is_read_before(result[later], result[earlier]) }
  }

  @changes
    .filter(change => change.passage.scene == scene)
    .sorted_by(change => change.place_in_scene())
}

pub fn Item.is_needed(self, scene: Size, reasons: Reasons) -> Bool {
  // Nothing that a scene names is missed, unless someone has chosen to leave it out.
  claim if reasons.is_named and not @left_out_of.has(scene) { result }

  // Nor is anything that's worn or carried there, unless it's been unticked.
  claim if reasons.is_held and not @is_unticked(scene) { result }

  // Nor is anything that someone has ticked for it.
  claim if @added_to.has(scene) { result }

  // Nothing is called for without a reason, and a stretch is none where it's been unticked.
  claim if result {
    reasons.is_named
      or @added_to.has(scene)
      or @changes_in(scene)
      or (reasons.is_held and not @is_unticked(scene))
  }

  // Nothing is torn in a scene that doesn't have it.
  claim every change in @changes {
    if change.passage.scene == scene { result }
  }

  is_due = reasons.is_named or (reasons.is_held and not @taken_back_from.has(scene))
  @changes_in(scene) or @added_to.has(scene) or (is_due and not @left_out_of.has(scene))
}

// A choice that a scene doesn't need an item. It always beats a stretch. It beats the item's names
// too, unless it only took back a tick, since a name that's added later would then be missed.
pub data Untick { scene: Size, beats_names: Bool }

pub fn Item.unticks(self) -> List<Untick> {
  claim @has_just_these(result)

  @left_out_of.map(scene => Untick { scene, beats_names: true })
    + @taken_back_from.map(scene => Untick { scene, beats_names: false })
}

pub fn Item.set_unticks(edit self, unticks: [Untick]) {
  claim @has_just_these(unticks)

  @left_out_of = unticks.filter(it => it.beats_names).map(it => it.scene)
  @taken_back_from = unticks.filter(it => not it.beats_names).map(it => it.scene)
}

spec fn Item.has_just_these(self, unticks: [Untick]) -> Bool {
  every scene: Size {
    @left_out_of.has(scene) == unticks.has(Untick { scene, beats_names: true })
      and @taken_back_from.has(scene) == unticks.has(Untick { scene, beats_names: false })
  }
}

// Those that have something to beat: its names, or else a stretch.
pub fn Item.unticks_in_force(self) -> List<Untick> {
  @unticks().filter(it => it.beats_names or not @stretches.is_empty())
}

pub fn Item.is_unticked(self, scene: Size) -> Bool {
  @left_out_of.has(scene) or @taken_back_from.has(scene)
}

pub fn Item.set_needed(edit self, scene: Size, reasons: Reasons, is_needed: Bool) {
  claim @is_needed(scene, reasons) == (is_needed or @changes_in(scene))

  // An untick also beats a stretch that comes later.
  claim @is_needed(scene, Reasons { ..reasons, is_held: true }) == (is_needed or @changes_in(scene))

  // No other scene's sheet changes.
  claim every other: Size {
    every there: Reasons {
      other == scene or @is_needed(other, there) == (old self).is_needed(other, there)
    }
  }

  has_a_reason = reasons.is_named or reasons.is_held
  @added_to.retain(other => other != scene)
  if is_needed and not has_a_reason { @added_to.push(scene) }
  var unticks = @unticks().filter(it => it.scene != scene)
  if not is_needed { unticks.push(Untick { scene, beats_names: has_a_reason }) }
  @set_unticks(unticks)
}

// Marking the same change on any of the same words corrects the first mark, and isn't a second
// tear.
pub fn Item.mark(edit self, change: Change) {
  claim @changes.has(change) and @changes.count(other => change.repeats(other)) == 1
  claim every other in old @changes { change.repeats(other) or @changes.has(other) }
  claim every other in @changes { other == change or (old @changes).has(other) }

  @changes.retain(other => not change.repeats(other))
  @changes.push(change)
}

// Makes one item of two.
pub fn Item.joined(
  self,
  reasons: ReasonsByScene,
  other: Item,
  other_reasons: ReasonsByScene,
) -> Item {
  claim result.names == @names + other.names
  claim result.stretches == @stretches + other.stretches

  // It's needed in just the scenes that needed either.
  claim every scene: Size {
    (own, others) = (reasons.at(scene), other_reasons.at(scene))
    either = Reasons {
      is_named: own.is_named or others.is_named,
      is_held: own.is_held or others.is_held,
    }

    result.is_needed(scene, either) == (@is_needed(scene, own) or other.is_needed(scene, others))
  }

  // It has the changes of both, and no others. One that both had counts once.
  claim every change in @changes + other.changes { is_kept(change, result.changes) }
  claim every change in result.changes { @changes.has(change) or other.changes.has(change) }
  claim has_no_repeats(result.changes)

  var both = Item {
    ..self,
    names: @names + other.names,
    added_to: @added_to + other.added_to,
    changes: without_repeats(@changes + other.changes),
    stretches: @stretches + other.stretches,
  }

  unticks = (@unticks() + other.unticks()).filter(untick => {
    scene = untick.scene
    not @is_needed(scene, reasons.at(scene)) and not other.is_needed(scene, other_reasons.at(scene))
  })

  both.set_unticks(unticks)
  both
}

// Of two marks for one change, a permanent one wins, so that no spare is lost. Otherwise it's the
// one that ends first, so that a long mark can't swallow two short ones.
fn without_repeats(changes: [Change]) -> List<Change> {
  claim every change in changes { is_kept(change, result) }
  claim every change in result { changes.has(change) }
  claim has_no_repeats(result)

  ranked = changes.sorted_by(it => (not it.is_permanent, it.passage.end, it.passage.start))
  var kept = List<Change>()
  for at, change in ranked {
    invariant every done in ranked[..at] { is_kept(done, kept) }
    invariant every winner in kept { ranked[..at].has(winner) }

    if not kept.any(other => change.repeats(other)) { kept.push(change) }
  }

  kept
}

// It's still marked, and still permanent if it was.
spec fn is_kept(change: Change, changes: [Change]) -> Bool {
  any kept in changes {
    change.repeats(kept) and (kept.is_permanent or not change.is_permanent)
  }
}

spec fn has_no_repeats(changes: [Change]) -> Bool {
  every later in 0..changes.size {
    every earlier in 0..later { not changes[later].repeats(changes[earlier]) }
  }
}

// The items by their ids. No name belongs to two of them.
pub data Catalog is Json { items: Map<Int, Item> = Map() }

pub fn Catalog.item(self, id: Int?) -> read Item? { @items.get(try id) }

pub fn Catalog.owner_of(self, name: Str) -> Int? {
  key = name_key(name)
  for id, item in @items {
    if item.names.any(other => name_key(other) == key) { return id }
  }

  none
}

fn Catalog.is_free(self, name: Str) -> Bool { name_key(name) != "" and @owner_of(name) is none }

// These two do nothing if the name is taken, or has no words in it.
pub fn Catalog.add(edit self, name: Str, category: Category) {
  // A new item never takes another's place.
  claim every other, item in old @items { @items.get(other) == item }

  if not @is_free(name) { return }
  id = (@items.keys().max() else 0) + 1
  @items[id] = Item { label: label_for(name, category), category, names: [unicode.trim(name)] }
}

pub fn Catalog.add_name(edit self, id: Int, name: Str) {
  if @is_free(name) and edit @items.get(id) is some(item) { item.names.push(unicode.trim(name)) }
}

pub fn Catalog.set_names(edit self, id: Int, names: [Text]) {
  if edit @items.get(id) is some(item) { item.names.clear() }
  for name in names { @add_name(id, name) }
}

fn Catalog.remove_name(edit self, name: Str) {
  key = name_key(name)
  for _, edit item in @items { item.names.retain(other => name_key(other) != key) }
}

// An item goes with its last name, unless it's still wanted for a change, a scene or a stretch.
pub fn Catalog.erase(edit self, name: Str) {
  claim every other, was in old @items {
    if not was.changes.is_empty() { @items.get(other)?.changes == was.changes }
  }

  claim every other, was in old @items {
    if not was.stretches.is_empty() { @items.get(other)?.stretches == was.stretches }
  }

  id = @owner_of(name) else return
  @remove_name(name)
  item = @items[id]
  is_wanted =
    not (item.changes.is_empty() and item.added_to.is_empty() and item.stretches.is_empty())
  if item.names.is_empty() and not is_wanted { @remove(id) }
}

pub fn Catalog.remove(edit self, id: Int) { @items.retain((other, _) => other != id) }

// The other item becomes part of the first, which also takes over whatever it wore or carried.
pub fn Catalog.join(
  edit self,
  id: Int,
  reasons: ReasonsByScene,
  other_id: Int,
  other_reasons: ReasonsByScene,
) {
  require id != other_id and @items.has(id) and @items.has(other_id)

  claim @items.get(id)
    == (old @items[id]).joined(reasons, old @items[other_id], other_reasons)
      .handed_over(other_id, id)
  claim not @items.has(other_id)
  claim every third: Int {
    third == id
      or third == other_id
      or @items.get(third) == (old @items).get(third).map(it => it.handed_over(other_id, id))
  }

  @items[id] = @items[id].joined(reasons, @items[other_id], other_reasons)
  @remove(other_id)
  spec merged = @items
  for _, edit item in @items {
    invariant every other, was in merged {
      @items.get(other) == if _rest.has(other) { was } else { was.handed_over(other_id, id) }
    }

    item = item.handed_over(other_id, id)
  }
}

fn Item.handed_over(take self, from: Int, to: Int) -> Item {
  claim result == Item { ..self, stretches: result.stretches }
  claim result.stretches.size == @stretches.size and every at, was in @stretches {
    result.stretches[at] == if was.person == from { Stretch { ..was, person: to } } else { was }
  }

  Item {
    ..self,
    stretches: @stretches.map(it => if it.person == from {
      Stretch { ..it, person: to }
    } else {
      it
    }),
  }
}

// The changes that are marked in one paragraph, each after its item's id.
pub fn Catalog.changes_at(self, scene: Size, paragraph: Size) -> List<(Int, Change)> {
  var found = List<(Int, Change)>()
  for id, item in @items {
    for change in item.changes {
      if (change.passage.scene, change.passage.paragraph) == (scene, paragraph) {
        found.push((id, change))
      }
    }
  }

  found.sorted_by(((_, change)) => change.place_in_scene())
}

// The ids of the items on a scene's sheet. `named` has an id for each time that the scene names
// one, and `held` has those of the items that someone there wears or carries.
pub fn Catalog.needs(self, scene: Size, named: [Int], held: [Int]) -> List<Int> {
  // However often an item is named, it's on the sheet once.
  claim every id, item in @items {
    reasons = Reasons { is_named: named.has(id), is_held: held.has(id) }
    result.count_of(id) == if item.is_needed(scene, reasons) { 1 } else { 0 }
  }

  claim every id in result { @items.has(id) }

  var needed = List<Int>()
  for id, item in @items {
    invariant every done, it in @items {
      is_listed = not _rest.has(done) and it.is_needed(scene, reasons_for(done, named, held))
      needed.count_of(done) == if is_listed { 1 } else { 0 }
    }

    if item.is_needed(scene, reasons_for(id, named, held)) { needed.push(id) }
  }

  needed
}

// By custom the cast are in capitals. A screenplay shouts other things too, but a sheet needn't.
fn label_for(name: Str, category: Category) -> Text {
  written = unicode.trim(name)
  capitals = unicode.upper(written)
  if category == :cast { return capitals }
  quiet = if written == capitals and written.size > 2 {
    unicode.lower(written)
  } else {
    Text(written)
  }

  initial = unicode.first_graphemes(quiet, 1)
  unicode.upper(initial) + quiet[initial.size..]
}
