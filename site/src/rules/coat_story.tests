// A short story in which a coat and a letter change hands, for the tests of stretches to share.
import ./breakdown { Breakdown }
import ./condition { Change, Passage }
import ./fixtures { tear_at }
import ./script { Script }
import ./stretches { Stretch }

const lines = """
  1 INT. HUT - DAY
  Ana buttons her coat. She pockets a letter.
  2 EXT. LAKE - DAY
  Ana walks on the ice.
  3 EXT. ROAD - DAY
  Ben waits. A nurse passes.
  4 EXT. WOODS - DAY
  A branch rips the coat. Ana runs.
  5 INT. CAFE - NIGHT
  Ana meets Ben.
  Ana pays and leaves.
  6 INT. KITCHEN - NIGHT
  Ben burns the letter.
  7 EXT. STATION - DAY
  Ana and Ben board a train.
  """

// The items' ids.
pub const ana = 1
pub const ben = 2
pub const coat = 3
pub const letter = 4

// The coat is torn in scene 4, which is filmed second. The letter is destroyed in scene 6.
pub fn coat_story() -> Breakdown {
  var breakdown = Breakdown(Script.read(lines.replace("\n", "\n\n")))
  breakdown.filming = [0, 3, 1, 2, 4, 5, 6]
  edit catalog = breakdown.catalog
  catalog.add("Ana", :cast)
  catalog.add("Ben", :cast)
  catalog.add("coat", :costume)
  catalog.add("letter", :prop)
  catalog.items[coat].mark(tear_at(Passage.word(3, 1, 2)))
  catalog.items[letter].mark(Change {
    passage: Passage.word(5, 1, 1),
    kind: :destroyed,
    is_permanent: true,
  })

  breakdown
}

// Ana wears the coat from scene 1 to 5.
pub fn with_the_coat_worn() -> Breakdown {
  var breakdown = coat_story()
  breakdown.catalog.items[coat].stretches.push(Stretch { person: ana, first: 0, last: 4 })
  breakdown
}
