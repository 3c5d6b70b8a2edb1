fn prop() -> Item { Item { label: "Key", category: :prop, names: [] } }

expect held_by(Item { ..prop(), category: :costume }, ["ANA"]) == "Worn by ANA"
expect held_by(prop(), ["ANA", "BEN"]) == "Carried by ANA and BEN"
expect held_by(prop(), ["ANA", "BEN", "CY"]) == "Carried by ANA, BEN and CY"

fn covered(first: Size, last: Size?) -> List<Size> {
  story: List<Size> = [3, 0, 4, 1, 2]
  story.filter(scene => Stretch { person: 1, first, last }.covers(scene, story))
}

test covered {
  0, 1    => [0, 4, 1]
  1, 0    => [0, 4, 1]
  4, 4    => [4]
  4, none => [4, 1, 2]
  2, none => [2]
}
