// Joins two items of a breakdown, from what its report says of each.
import ./items { Catalog, Item }
import ./reasons { ReasonsByScene }
import ./stretches { Stretch, drop_strays, is_destroyed_before }
import ./thread { Thread }

// The other item becomes part of the one that's kept. Returns the stretches that don't suit the
// category of that one, as they were before the join.
pub fn join_items(
  edit catalog: Catalog,
  kept: Thread,
  other: Thread,
  story: [Size],
) -> List<(Int, Stretch)> {
  catalog.items[other.id].category = kept.item.category
  gone = drop_strays(edit catalog)
  catalog.join(
    kept.id,
    reasons_beside(kept, other.item, story),
    other.id,
    reasons_beside(other, kept.item, story),
  )
  gone
}

// Once they're one item, the partner's destruction stops this one's stretches too.
fn reasons_beside(thread: Thread, partner: Item, story: [Size]) -> ReasonsByScene {
  held_in = thread.reasons.held_in.filter(scene => not is_destroyed_before(partner, scene, story))
  ReasonsByScene { ..thread.reasons, held_in }
}
