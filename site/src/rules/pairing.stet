// Tells which of the old draft's scenes each one in a new draft comes from.
import ./alignment { line_up }
import ./scenes { Scene }

// Two scenes may be the same one if they share a heading, or this percentage of their words.
const least_likeness = 50

// Returns each new scene's index in the old draft, pairing off the most alike first. Scenes that
// read the same are told apart by where they stand among the others.
pub fn find_origins(before: [Scene], after: [Scene]) -> List<Size?> {
  claim result.size == after.size

  likeness = compare_scenes(before, after)
  in_line = Set.of(line_up(likeness))
  var pairs = List<(Int, Bool, Size, Size)>()
  for from in 0..before.size {
    for to in 0..after.size {
      if likeness[from][to] < least_likeness { continue }
      pairs.push((-likeness[from][to], not in_line.has((from, to)), from, to))
    }
  }

  var origins: List<Size?> = List.filled(after.size, none)
  for (_, _, from, to) in pairs.sorted() {
    if origins[to] is none and not origins.has(from) { origins[to] = from }
  }

  origins
}

// The indexes of the new scenes that come from an old one.
pub fn successors(scene: Size, origins: [Size?]) -> List<Size> {
  claim every to: Size { result.has(to) == (to < origins.size and origins[to] == scene) }

  List.filled_by(origins.size, to => Size(to)).filter(to => origins[to] == scene)
}

// How alike each old scene is to each new one.
fn compare_scenes(before: [Scene], after: [Scene]) -> List<List<Int>> {
  new_words = after.map(scene => Set.of(keys_of(scene)))
  before.map(was => {
    old_words = Set.of(keys_of(was))
    after.map(now => {
      bonus = if was.heading.text == now.heading.text { least_likeness } else { 0 }
      percent_shared(old_words, new_words[now.index]) + bonus
    })
  })
}

fn percent_shared(one: Set<Text>, other: Set<Text>) -> Int {
  var in_both = 0
  for word in one {
    if other.has(word) { in_both += 1 }
  }

  100 * in_both / (one.size + other.size - in_both)
}

pub fn keys_of(scene: Scene) -> List<Text> {
  scene.paragraphs.flat_map(paragraph => paragraph.words.map(word => word.key))
}
