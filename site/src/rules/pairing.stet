// Tells which of the old draft's scenes each one in a new draft comes from.
import ./alignment { Fit, line_up }
import ./revision { sentences_of }
import ./scenes { Paragraph, Scene }

// Two scenes may be the same one if they share a heading, or this percentage of their words.
const least_likeness = 50

// Returns each new scene's index in the old draft. The pieces of a scene that's been split stand in
// a row, and all come from it.
pub fn find_origins(before: [Scene], after: [Scene]) -> List<Size?> {
  claim result.size == after.size

  var origins = pair_alike(before, after)
  pair_by_number(edit origins, before, after)
  for to in 1..after.size { join_if_a_piece(to, to - 1, edit origins, before, after) }
  for to in reverse 1..after.size { join_if_a_piece(to - 1, to, edit origins, before, after) }
  origins
}

// Pairs off the most alike first. Scenes that read the same are told apart by where they stand
// among the others.
fn pair_alike(before: [Scene], after: [Scene]) -> List<Size?> {
  fits = compare_scenes(before, after)
  in_line = Set.of(line_up(fits))
  var pairs = List<(Int, Bool, Size, Size, Size)>()
  for from in 0..before.size {
    for to in 0..after.size {
      for fit in fits[from][to] {
        if fit.likeness < least_likeness { continue }
        pairs.push((-fit.likeness, not in_line.has((from, to, fit.size)), fit.size, from, to))
      }
    }
  }

  var origins: List<Size?> = List.filled(after.size, none)
  for (_, _, size, from, to) in pairs.sorted() {
    if origins[to..to + size].all(it => it is none) and not origins.has(from) {
      origins[to..to + size].fill(from)
    }
  }

  origins
}

// An old scene and a new one that are both left over are the same, if they have the same number.
fn pair_by_number(edit origins: [Size?], before: [Scene], after: [Scene]) {
  require origins.size == after.size

  // A number never undoes a pair, and never makes one if the page made it up.
  claim every to, origin in origins {
    origin == (old origins)[to]
      or ((old origins)[to] is none
        and origin is some(from)
        and not (old origins).has(from)
        and from < before.size
        and before[from].heading.number is not none
        and before[from].heading.number == after[to].heading.number)
  }

  for to, now in after {
    number = own_number(now) else continue
    from = before.find_where(was => own_number(was) == number) else continue
    if origins[to] is none and not origins.has(from) { origins[to] = from }
  }
}

// The number that the screenplay gives a scene, unless an earlier scene has taken it.
fn own_number(scene: Scene) -> Text? {
  if scene.heading.number == scene.number { scene.number } else { none }
}

// A new scene that's left over is a rewritten piece of its neighbor, if it has a sentence which
// that has lost.
fn join_if_a_piece(
  to: Size,
  neighbor: Size,
  edit origins: [Size?],
  before: [Scene],
  after: [Scene],
) {
  if origins[to] is not none { return }
  from = origins[neighbor] else return
  kept = pieces_of(from, origins, after).flat_map(prose_of)
  lost = prose_of(before[from]).filter(sentence => not kept.has(sentence))
  if prose_of(after[to]).any(sentence => lost.has(sentence)) { origins[to] = from }
}

// The sentences of action and speech. Any scene might have the same speaker, or the same CUT TO.
fn prose_of(scene: Scene) -> List<List<Text>> {
  sentences_of(Scene {
    ..scene,
    paragraphs: scene.paragraphs.filter(it => it.style is :action | :speech),
  })
}

// The indexes of the new scenes that come from an old one.
pub fn successors(scene: Size, origins: [Size?]) -> List<Size> {
  claim every to: Size {
    result.has(to) == (to < origins.size and origins[to] == scene)
  }

  claim result.size == origins.count_of(scene)

  var found = List<Size>()
  for to, origin in origins {
    if origin == scene { found.push(to) }
  }

  found
}

// What has become of an old scene: nothing, one scene, or its pieces.
pub fn pieces_of(scene: Size, origins: [Size?], after: [Scene]) -> List<Scene> {
  successors(scene, origins).map(to => after[to])
}

// How alike each old scene is to each new one, and to its own pieces if they start there.
fn compare_scenes(before: [Scene], after: [Scene]) -> List<List<List<Fit>>> {
  new_words = after.map(scene => Set.of(keys_of(scene.paragraphs)))
  bodies = after.map(body_of)
  before.map(was => {
    (old_words, body) = (Set.of(keys_of(was.paragraphs)), body_of(was))
    after.map(now => {
      has_its_heading = was.heading.text == now.heading.text
      var fits = List<Fit>()
      if has_its_heading and count_pieces(body, bodies[now.index..]) is some(size) {
        fits.push(Fit { likeness: 100 + least_likeness, size })
      }

      bonus = if has_its_heading { least_likeness } else { 0 }
      fits.push(Fit { likeness: percent_shared(old_words, new_words[now.index]) + bonus })
      fits
    })
  })
}

// Headings have been put into the scene, and none of its words has changed.
pub fn is_only_split(was: Scene, pieces: [Scene]) -> Bool {
  pieces.size > 1
    and pieces[0].heading.text == was.heading.text
    and pieces.flat_map(body_of) == body_of(was)
}

// How many of the bodies, from the first on, make up the whole one. It's none unless that takes two
// or more.
fn count_pieces(whole: [Text], bodies: [List<Text>]) -> Size? {
  var rest = whole
  for at, body in bodies {
    rest = try rest.strip_prefix(body)
    if rest.is_empty() {
      return if at == 0 { none } else { at + 1 }
    }
  }

  none
}

// The words below a scene's heading.
pub fn body_of(scene: Scene) -> List<Text> { keys_of(scene.paragraphs[1..]) }

fn percent_shared(one: Set<Text>, other: Set<Text>) -> Int {
  var in_both = 0
  for word in one {
    if other.has(word) { in_both += 1 }
  }

  100 * in_both / (one.size + other.size - in_both)
}

pub fn keys_of(paragraphs: [Paragraph]) -> List<Text> {
  paragraphs.flat_map(paragraph => paragraph.words.map(word => word.key))
}
