// Why a scene may need an item, apart from the ticks and marks that the item has itself.

// An item is held if a stretch gives it to someone who's in the scene.
pub data Reasons { is_named: Bool = false, is_held: Bool = false }

// One item's reasons, for the whole screenplay.
pub data ReasonsByScene { named_in: List<Size> = [], held_in: List<Size> = [] }

pub fn ReasonsByScene.at(self, scene: Size) -> Reasons {
  Reasons { is_named: @named_in.has(scene), is_held: @held_in.has(scene) }
}

// An item's reasons in a scene, given the ids of all the items that are named and held there.
pub fn reasons_for(id: Int, named: [Int], held: [Int]) -> Reasons {
  Reasons { is_named: named.has(id), is_held: held.has(id) }
}
