// Tells which of the old draft's scenes each one in a new draft comes from.
import ../scenes { Scene }
import ../wording { body_of, keys_of, sentences_of }
import ./alignment { Fit, line_up }
import ./drafts { Drafts, Origin }

// Two scenes may be the same one if they share a heading, or this percentage of their words.
const least_likeness = 50

// Scenes that read the same are more alike than any that just have the same heading and words.
const word_for_word = least_likeness + 101

pub fn pair_scenes(take before: List<Scene>, take after: List<Scene>) -> Drafts {
  claim result.before == before and result.after == after and result.origins.size == after.size

  origins = pair_alike(before, after)
  var drafts = Drafts { before, after, origins }
  pair_by_number(edit drafts)
  for to in 1..drafts.after.size { adopt_if_a_piece(edit drafts, to, neighbor: to - 1) }
  for to in reverse 1..drafts.after.size { adopt_if_a_piece(edit drafts, to - 1, neighbor: to) }
  drafts
}

// Some old scenes in a row, and the new ones that they may have become. One of the two sizes is 1.
// `shared` is the percentage of their words that are in both.
data Pair {
  from: Size,
  to: Size,
  old_size: Size = 1,
  new_size: Size = 1,
  likeness: Int,
  shared: Int,
  has_its_number: Bool,
}

fn Pair.old_scenes(self) -> List<Size> { List.filled_by(@old_size, at => @from + at) }

fn Pair.new_scenes(self) -> List<Size> { List.filled_by(@new_size, at => @to + at) }

fn Pair.place(self) -> (Size, Size, Size, Size) { (@from, @to, @old_size, @new_size) }

fn Pair.is_possible(self) -> Bool { @likeness >= least_likeness }

fn Pair.is_by_words(self) -> Bool { @shared >= least_likeness }

// The most alike are paired first. But a few words in common don't say which of the scenes with one
// heading is which, so those that have no more are paired again as equals.
fn pair_alike(before: [Scene], after: [Scene]) -> List<Origin> {
  all = compare_scenes(before, after)
  sizes = (before.size, after.size)
  by_words = pair_off(all, [], sizes).filter(it => it.is_by_words())
  equals = all
    .filter(it => not it.is_by_words())
    .map(it => Pair { ..it, likeness: min(it.likeness, least_likeness) })

  var origins = List.filled(after.size, List<Size>())
  for pair in pair_off(all, pair_off(equals, by_words, sizes), sizes) {
    for to in pair.new_scenes() { origins[to] = pair.old_scenes() }
  }

  origins
}

// Adds to the `settled` pairs from those that are `offered`, the most alike first. Those that are
// as alike are told apart by where they stand, and then by their numbers. `sizes` counts the scenes
// of both drafts.
fn pair_off(offered: [Pair], settled: [Pair], sizes: (Size, Size)) -> List<Pair> {
  var taken = Taken.by(settled), chosen = settled.list()
  open = offered.filter(it => not taken.has_any_of(it))
  possible = open.filter(it => it.is_possible())
  if possible.is_empty() { return chosen }
  in_line = Set.of(line_up(fits_of(settled + open, sizes)))
  lined_up = Taken.by(possible.filter(it => in_line.has(it.place())))
  ranked = possible.sorted_by(
    it => (
      -it.likeness,
      not in_line.has(it.place()),
      not it.has_its_number,
      lined_up.has_any_of(it),
      -it.shared,
      it.old_size + it.new_size,
    )
  )
  for pair in ranked {
    if taken.has_any_of(pair) { continue }
    taken.add(pair)
    chosen.push(pair)
  }

  chosen
}

// Where a scene stands is judged first by the scenes that have kept their words.
fn fits_of(pairs: [Pair], sizes: (Size, Size)) -> List<List<List<Fit>>> {
  var fits = List.filled(sizes.0, List.filled(sizes.1, List<Fit>()))
  for pair in pairs {
    likeness = if pair.is_by_words() { pair.likeness } else if pair.is_possible() { 1 } else { 0 }
    numbers = if pair.is_possible() and pair.has_its_number { 1 } else { 0 }
    fits[pair.from][pair.to].push(Fit {
      likeness,
      hints: (numbers, pair.shared),
      rows: pair.old_size,
      columns: pair.new_size,
    })
  }

  fits
}

// The scenes of each draft that are in some pair.
data Taken { before: Set<Size> = Set(), after: Set<Size> = Set() }

fn Taken.by(pairs: [Pair]) -> Taken {
  var taken = Taken {}
  for pair in pairs { taken.add(pair) }
  taken
}

fn Taken.add(edit self, pair: Pair) {
  for from in pair.old_scenes() { @before.add(from) }
  for to in pair.new_scenes() { @after.add(to) }
}

fn Taken.has_any_of(self, pair: Pair) -> Bool {
  has_any(@before, pair.from, pair.old_size) or has_any(@after, pair.to, pair.new_size)
}

fn has_any(scenes: Set<Size>, first: Size, count: Size) -> Bool {
  for scene in first..first + count {
    if scenes.has(scene) { return true }
  }

  false
}

// An old scene and a new one that are both left over are the same, if they have the same number.
fn pair_by_number(edit drafts: Drafts) {
  require drafts.origins.size == drafts.after.size

  // A number never undoes a pair, and never makes one if the page made it up.
  claim every to, origin in drafts.origins {
    origin == (old drafts).origins[to]
      or ((old drafts).origins[to].is_empty()
        and origin is [from]
        and not (old drafts).survives(from)
        and from < drafts.before.size
        and drafts.before[from].heading.number is not none
        and drafts.before[from].heading.number == drafts.after[to].heading.number)
  }

  for to in 0..drafts.after.size {
    number = own_number(drafts.after[to]) else continue
    from = drafts.before.find_where(was => own_number(was) == number) else continue
    if drafts.origins[to].is_empty() and not drafts.survives(from) { drafts.origins[to] = [from] }
  }
}

// The number that the screenplay gives a scene, unless an earlier scene has taken it.
fn own_number(scene: Scene) -> Text? {
  if scene.heading.number == scene.number { scene.number } else { none }
}

// A new scene that's left over is a rewritten piece of its neighbor, if it has a sentence which
// that has lost.
fn adopt_if_a_piece(edit drafts: Drafts, to: Size, neighbor: Size) {
  if not drafts.origins[to].is_empty() { return }
  [from] = copy drafts.origins[neighbor] else return
  kept = drafts.pieces_of(from).flat_map(prose_of)
  lost = prose_of(drafts.before[from]).filter(sentence => not kept.has(sentence))
  if prose_of(drafts.after[to]).any(sentence => lost.has(sentence)) { drafts.origins[to] = [from] }
}

// The sentences of action and speech. Any scene might have the same speaker, or the same CUT TO.
fn prose_of(scene: Scene) -> List<List<Text>> {
  sentences_of(Scene {
    ..scene,
    paragraphs: scene.paragraphs.filter(it => it.style is :action | :speech),
  })
}

// How alike each old scene is to each new one, and whether a split or a join starts there.
fn compare_scenes(before: [Scene], after: [Scene]) -> List<Pair> {
  new_words = after.map(scene => Set.of(keys_of(scene.paragraphs)))
  (old_bodies, new_bodies) = (before.map(body_of), after.map(body_of))
  new_numbers = after.map(own_number)
  var pairs = List<Pair>()
  for from, was in before {
    (old_words, number) = (Set.of(keys_of(was.paragraphs)), own_number(was))
    for to, now in after {
      shared = percent_shared(old_words, new_words[to])
      has_its_number = number is not none and new_numbers[to] == number
      pair = Pair { from, to, likeness: shared, shared, has_its_number }
      if was.heading.text != now.heading.text {
        pairs.push(pair)
        continue
      }

      exact = Pair { ..pair, likeness: word_for_word, shared: 100 }
      if count_pieces(old_bodies[from], new_bodies[to..]) is some(new_size) {
        pairs.push(Pair { ..exact, new_size })
      }

      if count_pieces(new_bodies[to], old_bodies[from..]) is some(old_size) {
        pairs.push(Pair { ..exact, old_size })
      }

      alike = Pair { ..pair, likeness: shared + least_likeness }
      pairs.push(if old_bodies[from] == new_bodies[to] { exact } else { alike })
    }
  }

  pairs
}

// How many of the bodies, from the first on, make up the whole one. It's none unless that takes two
// or more.
fn count_pieces(whole: [Text], bodies: [List<Text>]) -> Size? {
  var rest = whole
  for at, body in bodies {
    rest = try rest.strip_prefix(body)
    if rest.is_empty() {
      return if at == 0 { none } else { at + 1 }
    }
  }

  none
}

fn percent_shared(one: Set<Text>, other: Set<Text>) -> Int {
  var in_both = 0
  for word in one {
    if other.has(word) { in_both += 1 }
  }

  100 * in_both / (one.size + other.size - in_both)
}
