// The breakdown that the page opens with, so that there's something to try.
import ./breakdown { Breakdown }
import ./condition { Change, Kind, Passage }
import ./items { Catalog, Category, Item }
import ./scenes { Scene, read_scenes }
import ./script { Script }
import ./stretches { Stretch }

const screenplay: Str = embed "sample.txt"

pub fn sample() -> Breakdown {
  script = Script.read(screenplay)
  var catalog = Catalog {}
  for index, item in sample_items(read_scenes(script)) { catalog.items[index + 1] = item }
  Breakdown { script, catalog, story: [4, 0, 1, 2, 3, 5, 6, 7], filming: [1, 6, 2, 5, 3, 0, 7, 4] }
}

fn sample_items(scenes: [Scene]) -> List<Item> {
  (mara, june) = (1, 2)  // An item's id is its place in this list.
  dried = change(scenes[5], "dried", :dried)
  soaked = change(scenes[2], "drenches", :soaked)
  [
    Item { ..item(:cast, "MARA", ["Mara"]), changes: [soaked, dried] },
    Item { ..item(:cast, "JUNE", ["June", "ferrywoman"]), left_out_of: [0] },
    item(:cast, "TOBIAS", ["Tobias", "keeper"]),
    Item {
      ..item(:prop, "Letter", ["letter", "envelope"]),
      left_out_of: [7],
      changes: [change(scenes[5], "feeds", :destroyed)],
    },
    Item {
      ..item(:prop, "Storm lantern", ["storm lantern", "lantern", "lamp"]),
      changes: [change(scenes[3], "shatters", :broken)],
      stretches: [Stretch { person: mara, first: 0, last: 3 }],
    },
    item(:prop, "Teapot", ["teapot"]),
    Item {
      ..item(:costume, "Yellow raincoat", ["yellow raincoat", "raincoat", "oilskin"]),
      changes: [change(scenes[1], "rips", :torn), soaked, dried],
    },
    Item {
      ..item(:costume, "Captain's cap", ["captain's cap", "cap"]),
      stretches: [Stretch { person: june, first: 2, last: none }],
    },
    item(:effect, "Fog", ["fog"]),
    item(:effect, "Rain", ["rain"]),
    item(:effect, "Wave", ["wave"]),
    item(:effect, "Fire", ["fire", "flames"]),
  ]
}

fn item(category: Category, label: Str, names: List<Text>) -> Item {
  Item { label, category, names }
}

// A change that's marked where the scene first has this word.
fn change(scene: Scene, word: Str, kind: Kind) -> Change {
  for index, paragraph in scene.paragraphs {
    start = paragraph.words.find_where(it => it.key == word) else continue
    passage = Passage.word(scene.index, index, start)
    return Change { passage, kind, is_permanent: kind.lasts }
  }

  panic("the sample has that word")
}
