// Tells which of the old draft's scenes each one in a new draft comes from.
import ./alignment { Fit, line_up }
import ./revision { sentences_of }
import ./scenes { Paragraph, Scene }

// Two scenes may be the same one if they share a heading, or this percentage of their words.
const least_likeness = 50

// Scenes that read the same are more alike than any that just have the same heading and words.
const word_for_word = least_likeness + 101

// Returns each new scene's index in the old draft. The pieces of a scene that's been split stand in
// a row, and all come from it.
pub fn find_origins(before: [Scene], after: [Scene]) -> List<Size?> {
  claim result.size == after.size

  var origins = pair_alike(before, after)
  pair_by_number(edit origins, before, after)
  for to in 1..after.size { join_if_a_piece(to, to - 1, edit origins, before, after) }
  for to in reverse 1..after.size { join_if_a_piece(to - 1, to, edit origins, before, after) }
  origins
}

// An old scene that may have become `size` new ones in a row. `shared` is the percentage of their
// words that are in both.
data Pair { from: Size, to: Size, size: Size = 1, likeness: Int, shared: Int, has_its_number: Bool }

fn Pair.is_possible(self) -> Bool { @likeness >= least_likeness }

fn Pair.is_by_words(self) -> Bool { @shared >= least_likeness }

// The most alike are paired first. But a few words in common don't say which of the scenes with one
// heading is which, so those that have no more are paired again as equals.
fn pair_alike(before: [Scene], after: [Scene]) -> List<Size?> {
  all = compare_scenes(before, after)
  sizes = (before.size, after.size)
  by_words = pair_off(all, [], sizes).filter(it => it.is_by_words())
  equals = all
    .filter(it => not it.is_by_words())
    .map(it => Pair { ..it, likeness: min(it.likeness, least_likeness) })

  var origins: List<Size?> = List.filled(after.size, none)
  for pair in pair_off(all, pair_off(equals, by_words, sizes), sizes) {
    origins[pair.to..pair.to + pair.size].fill(pair.from)
  }

  origins
}

// Adds to the `settled` pairs from those that are `offered`, the most alike first. Those that are
// as alike are told apart by where they stand, and then by their numbers. `sizes` counts the scenes
// of both drafts.
fn pair_off(offered: [Pair], settled: [Pair], sizes: (Size, Size)) -> List<Pair> {
  var taken = Taken.by(settled), chosen = settled.list()
  open = offered.filter(it => not taken.has_any_of(it))
  in_line = Set.of(line_up(fits_of(settled + open, sizes)))
  possible = open.filter(it => it.is_possible())
  lined_up = Taken.by(possible.filter(it => in_line.has((it.from, it.to, it.size))))
  ranked = possible.sorted_by(
    it => (
      -it.likeness,
      not in_line.has((it.from, it.to, it.size)),
      not it.has_its_number,
      lined_up.has_any_of(it),
      -it.shared,
      it.size,
    )
  )
  for pair in ranked {
    if taken.has_any_of(pair) { continue }
    taken.add(pair)
    chosen.push(pair)
  }

  chosen
}

// Where a scene stands is judged first by the scenes that have kept their words.
fn fits_of(pairs: [Pair], sizes: (Size, Size)) -> List<List<List<Fit>>> {
  var fits = List.filled(sizes.0, List.filled(sizes.1, List<Fit>()))
  for pair in pairs {
    likeness = if pair.is_by_words() { pair.likeness } else if pair.is_possible() { 1 } else { 0 }
    numbers = if pair.is_possible() and pair.has_its_number { 1 } else { 0 }
    fits[pair.from][pair.to].push(Fit { likeness, hints: (numbers, pair.shared), size: pair.size })
  }

  fits
}

// The scenes of each draft that are in some pair.
data Taken { before: Set<Size> = Set(), after: Set<Size> = Set() }

fn Taken.by(pairs: [Pair]) -> Taken {
  var taken = Taken {}
  for pair in pairs { taken.add(pair) }
  taken
}

fn Taken.add(edit self, pair: Pair) {
  @before.add(pair.from)
  for to in pair.to..pair.to + pair.size { @after.add(to) }
}

fn Taken.has_any_of(self, pair: Pair) -> Bool {
  for to in pair.to..pair.to + pair.size {
    if @after.has(to) { return true }
  }

  @before.has(pair.from)
}

// An old scene and a new one that are both left over are the same, if they have the same number.
fn pair_by_number(edit origins: [Size?], before: [Scene], after: [Scene]) {
  require origins.size == after.size

  // A number never undoes a pair, and never makes one if the page made it up.
  claim every to, origin in origins {
    origin == (old origins)[to]
      or ((old origins)[to] is none
        and origin is some(from)
        and not (old origins).has(from)
        and from < before.size
        and before[from].heading.number is not none
        and before[from].heading.number == after[to].heading.number)
  }

  for to, now in after {
    number = own_number(now) else continue
    from = before.find_where(was => own_number(was) == number) else continue
    if origins[to] is none and not origins.has(from) { origins[to] = from }
  }
}

// The number that the screenplay gives a scene, unless an earlier scene has taken it.
fn own_number(scene: Scene) -> Text? {
  if scene.heading.number == scene.number { scene.number } else { none }
}

// A new scene that's left over is a rewritten piece of its neighbor, if it has a sentence which
// that has lost.
fn join_if_a_piece(
  to: Size,
  neighbor: Size,
  edit origins: [Size?],
  before: [Scene],
  after: [Scene],
) {
  if origins[to] is not none { return }
  from = origins[neighbor] else return
  kept = pieces_of(from, origins, after).flat_map(prose_of)
  lost = prose_of(before[from]).filter(sentence => not kept.has(sentence))
  if prose_of(after[to]).any(sentence => lost.has(sentence)) { origins[to] = from }
}

// The sentences of action and speech. Any scene might have the same speaker, or the same CUT TO.
fn prose_of(scene: Scene) -> List<List<Text>> {
  sentences_of(Scene {
    ..scene,
    paragraphs: scene.paragraphs.filter(it => it.style is :action | :speech),
  })
}

// The indexes of the new scenes that come from an old one.
pub fn successors(scene: Size, origins: [Size?]) -> List<Size> {
  claim every to: Size {
    result.has(to) == (to < origins.size and origins[to] == scene)
  }

  claim result.size == origins.count_of(scene)

  var found = List<Size>()
  for to, origin in origins {
    if origin == scene { found.push(to) }
  }

  found
}

// What has become of an old scene: nothing, one scene, or its pieces.
pub fn pieces_of(scene: Size, origins: [Size?], after: [Scene]) -> List<Scene> {
  successors(scene, origins).map(to => after[to])
}

// How alike each old scene is to each new one, and to its own pieces if they start there.
fn compare_scenes(before: [Scene], after: [Scene]) -> List<Pair> {
  new_words = after.map(scene => Set.of(keys_of(scene.paragraphs)))
  bodies = after.map(body_of)
  var pairs = List<Pair>()
  for from, was in before {
    (old_words, body) = (Set.of(keys_of(was.paragraphs)), body_of(was))
    for to, now in after {
      shared = percent_shared(old_words, new_words[to])
      has_its_number = own_number(was) is some(number) and own_number(now) == number
      pair = Pair { from, to, likeness: shared, shared, has_its_number }
      if was.heading.text != now.heading.text {
        pairs.push(pair)
        continue
      }

      if count_pieces(body, bodies[to..]) is some(size) {
        pairs.push(Pair { ..pair, size, likeness: word_for_word, shared: 100 })
      }

      likeness = if body == bodies[to] { word_for_word } else { shared + least_likeness }
      pairs.push(Pair { ..pair, likeness })
    }
  }

  pairs
}

// Headings have been put into the scene, and none of its words has changed.
pub fn is_only_split(was: Scene, pieces: [Scene]) -> Bool {
  pieces.size > 1
    and pieces[0].heading.text == was.heading.text
    and pieces.flat_map(body_of) == body_of(was)
}

// How many of the bodies, from the first on, make up the whole one. It's none unless that takes two
// or more.
fn count_pieces(whole: [Text], bodies: [List<Text>]) -> Size? {
  var rest = whole
  for at, body in bodies {
    rest = try rest.strip_prefix(body)
    if rest.is_empty() {
      return if at == 0 { none } else { at + 1 }
    }
  }

  none
}

// The words below a scene's heading.
pub fn body_of(scene: Scene) -> List<Text> { keys_of(scene.paragraphs[1..]) }

fn percent_shared(one: Set<Text>, other: Set<Text>) -> Int {
  var in_both = 0
  for word in one {
    if other.has(word) { in_both += 1 }
  }

  100 * in_both / (one.size + other.size - in_both)
}

pub fn keys_of(paragraphs: [Paragraph]) -> List<Text> {
  paragraphs.flat_map(paragraph => paragraph.words.map(word => word.key))
}
