import ./guesses { kind_suggested_by }

fn event(
  time: Size,
  kind: Kind,
  is_permanent: Bool? = none,
  paragraph: Size = 1,
  word: u8 = 0,
) -> Event {
  passage = Passage { scene: time, paragraph, start: word, end: Int(word) + 1 }
  Event { time, change: Change { passage, kind, is_permanent: is_permanent else kind.lasts } }
}

// The condition as each of five scenes begins.
fn story(events: [Event]) -> List<Text> {
  List.filled_by(5, time => condition_at(events, time).text)
}

test "a tear stays, and a soaking lasts until the item is dried" {
  events = [event(3, :cleaned), event(0, :torn), event(1, :soaked)]
  expect story(events) == ["intact", "torn", "torn, soaked", "torn, soaked", "torn"]
}

test "a soaking that's marked permanent doesn't dry out" {
  expect story([event(0, :soaked, is_permanent: true), event(1, :cleaned)])[4] == "soaked for good"
}

test "tears are counted, and nothing else matters once an item is destroyed" {
  events = [event(0, :torn), event(1, :torn), event(2, :destroyed), event(3, :cleaned)]
  expect story(events) == ["intact", "torn", "torn ×2", "destroyed", "destroyed"]
}

test "changes in one scene happen in reading order" {
  expect story([event(0, :cleaned, word: 9), event(0, :soaked, word: 2)])[1] == "intact"
  expect story([event(0, :soaked, paragraph: 2), event(0, :cleaned, word: 9)])[1] == "soaked"
  expect story([event(0, :soaked), event(0, :cleaned)])[1] == "intact"
}

test "the severity is that of the worst damage" {
  events = [event(0, :muddied), event(1, :burnt), event(2, :destroyed)]
  expect List.filled_by(4, time => condition_at(events, time).severity) == Severity.all
}

test "permanent and passing damage are each named once, and only the permanent is counted" {
  events = [
    event(0, :broken),
    event(0, :burnt),
    event(0, :bloodied),
    event(0, :muddied),
    event(0, :soaked),
    event(0, :torn),
    event(1, :soaked),
    event(1, :burnt),
    event(1, :torn, is_permanent: false),
  ]
  expect story(events)[2] == "torn, torn for now, soaked, muddied, bloodied, burnt ×2, broken"
}

// What the crew has to know: how many times each kind of damage is done for real, and whether it's
// also to be faked.
fn to_prepare(damage: [Event]) -> List<(Int, Bool)> {
  Kind.all.map(kind => {
    own = damage.map(it => it.change).filter(it => it.kind == kind)
    (own.count(it => it.is_permanent), own.any(it => not it.is_permanent))
  })
}

type Mishap = Kind where it.leaves_a_choice()

test "two conditions read the same just when the crew would prepare them alike" (
  shared: List<(Mishap, Bool)>,
  one: (Mishap, Bool)?,
  other: (Mishap, Bool)?,
) {
  both = [one, other].map(extra => {
    damage = shared + [extra].filter_map(it => it)
    damage.map(((kind, is_permanent)) => event(0, kind, is_permanent: is_permanent))
  })

  reads_the_same = condition_at(both[0], 1).text == condition_at(both[1], 1).text
  expect reads_the_same == (to_prepare(both[0]) == to_prepare(both[1]))
}

test "whatever an item has been through, a drying takes just its water, and a wash all that passes" (
  damage: List<(Mishap, Bool)>,
) {
  word = each("dries", "dried", "washes", "washed", "cleans", "cleaned")
  kind = kind_suggested_by(word) else panic("it should suggest a change")
  before = damage.map(((mishap, is_permanent)) => event(0, mishap, is_permanent: is_permanent))
  left = before.filter(it => {
    it.change.is_permanent or (word.starts_with("dri") and it.change.kind != :soaked)
  })

  // It comes on the same word as the damage, on a later word, or in a later scene.
  remedy = each(event(0, kind), event(0, kind, word: 1), event(1, kind))
  expect damage_at([remedy] + before, 2) == left
}
