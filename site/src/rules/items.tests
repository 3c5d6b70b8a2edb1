import ./condition { Passage }
import ./fixtures { tear_at }

fn coat_and_key() -> Catalog {
  var catalog = Catalog {}
  catalog.add("RED COAT", :costume)
  catalog.add("key", :prop)
  catalog
}

fn tear(start: Size, end: Size) -> Change {
  tear_at(Passage { scene: 3, paragraph: 1, start, end })
}

expect label_for("Ana", :cast) == "ANA"
expect label_for("RED COAT", :costume) == "Red coat"
expect label_for(" old Ford", :prop) == "Old Ford"
expect label_for("TV", :prop) == "TV"

test "a name belongs to one item, however it's written" {
  var catalog = coat_and_key()
  catalog.add("red  coat", :prop)
  catalog.add("?", :prop)
  catalog.add_name(2, "Red Coat")
  expect catalog == coat_and_key()
  catalog.remove_name("red coat")
  catalog.add_name(2, "Red Coat")
  expect catalog.owner_of("RED COAT") == 2
}

test "erasing an item's last name doesn't lose its changes" {
  var catalog = coat_and_key()
  catalog.items[1].mark(tear(0, 1))
  catalog.erase("red coat")
  catalog.erase("key")
  expect catalog.items.keys() == [1]
}

test "an item that's named twice is needed once" {
  expect coat_and_key().needs(0, [2, 2], []) == [2]
}

test "a tear that's marked twice is one tear" {
  var coat = copy coat_and_key().items[1]
  coat.mark(tear(0, 1))
  coat.mark(tear(0, 2))
  coat.mark(tear(2, 3))
  expect coat.changes == [tear(0, 2), tear(2, 3)]
}

test "a joined item has the changes of both, but a tear that both had only once" {
  coat = Item { label: "Coat", category: :costume, names: ["coat"], changes: [tear(0, 1)] }
  mac = Item { label: "Mac", category: :prop, names: ["mac"], changes: [tear(0, 1), tear(5, 6)] }
  expect coat.joined(ReasonsByScene {}, mac, ReasonsByScene {}) == Item {
    label: "Coat",
    category: :costume,
    names: ["coat", "mac"],
    changes: [tear(0, 1), tear(5, 6)],
  }
}

fn coat_with(changes: [Change]) -> Item {
  var item = Item { label: "Coat", category: :costume, names: [] }
  for change in changes { item.mark(change) }
  item
}

fn joined_changes(own: [Change], others: [Change]) -> List<Change> {
  coat_with(own).joined(ReasonsByScene {}, coat_with(others), ReasonsByScene {}).changes
}

test "a change that's permanent for either item is permanent once they're joined" {
  mendable = Change { ..tear(0, 1), is_permanent: false }
  expect joined_changes([mendable], [tear(0, 1)]) == [tear(0, 1)]
  expect joined_changes([tear(0, 1)], [mendable]) == [tear(0, 1)]
}

test "two tears are still two after a join with one mark that spans them both" {
  two = [tear(0, 1), tear(4, 5)]
  expect joined_changes([tear(0, 5)], two) == two and joined_changes(two, [tear(0, 5)]) == two
}

// With so few words to start on, the marks often overlap.
type Few = Size where it < 4
data Tear { start: Few, more_words: Few, is_permanent: Bool }

fn Tear.change(self) -> Change {
  Change { ..tear(@start, @start + @more_words + 1), is_permanent: @is_permanent }
}

test "whichever item is joined to the other, it has no fewer tears than either had" (
  own: List<Tear>,
  others: List<Tear>,
) {
  coat = coat_with(own.map(it => it.change())).changes
  mac = coat_with(others.map(it => it.change())).changes
  both = joined_changes(coat, mac)
  expect both.count(it => it.is_permanent) >= coat.count(it => it.is_permanent)
  expect both == joined_changes(mac, coat)
}

// Those with the same `meaning` are one name.
table Spelling | text: Str  | meaning: Int {
  plain        | "red coat" | 1
  shouted      | "RED-COAT" | 1
  short        | "coat"     | 2
  key          | "Key"      | 3
  wordless     | "?"        | 0
}

type Naming =
  | add(Spelling)
  | add_name(Few, Spelling)
  | set_names(Few, Spelling, Spelling)
  | erase(Spelling)
  | join(Few, Few)

test "however items are named, joined and erased, no name belongs to two" (steps: List<Naming>) {
  var catalog = Catalog {}
  for step in steps {
    match step {
      :add(name) => {
        catalog.add(name.text, :prop)
        expect (catalog.owner_of(name.text) is none) == (name == :wordless)
      }
      :add_name(id, name) => catalog.add_name(id, name.text)
      :set_names(id, first, second) => catalog.set_names(id, [first.text, second.text])
      :erase(name) => {
        catalog.erase(name.text)
        expect catalog.owner_of(name.text) is none
      }
      :join(id, other) => if id != other and catalog.items.has(id) and catalog.items.has(other) {
        catalog.join(id, ReasonsByScene {}, other, ReasonsByScene {})
      }
    }

    meanings = catalog.items.values()
      .flat_map(item => item.names)
      .map(name => Spelling.all.first_where(it => it.text == name)?.meaning)
    expect meanings.all(meaning => meaning != 0 and meanings.count(it => it == meaning) == 1)
  }
}

test "erasing an item's last name doesn't lose its stretches" {
  var catalog = coat_and_key()
  catalog.add("Ana", :cast)
  catalog.items[2].stretches.push(Stretch { person: 3, first: 0, last: none })
  catalog.erase("key")
  expect catalog.items[2].names == [] and catalog.items[2].stretches.size == 1
}
