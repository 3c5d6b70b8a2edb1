// Measures how alike each old scene is to each new one. pairing.stet chooses among them.
import ../scenes { Scene }
import ../wording { body_of, keys_of }
import ./alignment { Span }

// What two scenes have in common, which is their words if at least half are in both. A scene that's
// only been split or joined is the same word for word.
pub type Bond = word_for_word | heading_and_words | words | heading | nothing

// The `span` is one scene on each side, or else a split or a join. `shared` is the percentage of
// their words that are in both.
pub data Pair { span: Span, bond: Bond, shared: Int, has_its_number: Bool }

const half = 50

// The same heading is enough to pair two scenes, so it counts for as much as half of their words.
const heading_bonus = half

// Scenes that read the same are more alike than any that just have the same heading and words.
const most_likeness = 100 + heading_bonus + 1

pub fn Pair.likeness(self) -> Int {
  match @bond {
    :word_for_word => most_likeness
    :heading_and_words | :heading => @shared + heading_bonus
    :words | :nothing => @shared
  }
}

pub fn Pair.is_by_words(self) -> Bool { @bond is :word_for_word | :heading_and_words | :words }

// It has a pair for every old scene with every new one, and for each split and join.
pub data Comparison { pairs: List<Pair>, old_count: Size, new_count: Size }

pub fn compare_scenes(before: [Scene], after: [Scene]) -> Comparison {
  new_words = after.map(scene => Set.of(keys_of(scene.paragraphs)))
  (old_bodies, new_bodies) = (before.map(body_of), after.map(body_of))
  new_numbers = after.map(own_number)
  var pairs = List<Pair>()
  for from, was in before {
    (old_words, number) = (Set.of(keys_of(was.paragraphs)), own_number(was))
    for to, now in after {
      (span, shared) = (Span { from, to }, percent_shared(old_words, new_words[to]))
      has_its_number = number is not none and new_numbers[to] == number
      if was.heading.text != now.heading.text {
        bond: Bond = if shared >= half { :words } else { :nothing }
        pairs.push(Pair { span, bond, shared, has_its_number })
        continue
      }

      exact = Pair { span, bond: :word_for_word, shared: 100, has_its_number }
      if count_pieces(old_bodies[from], new_bodies[to..]) is some(new_size) {
        pairs.push(Pair { ..exact, span: Span { from, to, new_size } })
      }

      if count_pieces(new_bodies[to], old_bodies[from..]) is some(old_size) {
        pairs.push(Pair { ..exact, span: Span { from, to, old_size } })
      }

      bond: Bond = if shared >= half { :heading_and_words } else { :heading }
      is_exact = old_bodies[from] == new_bodies[to]
      pairs.push(if is_exact { exact } else { Pair { span, bond, shared, has_its_number } })
    }
  }

  Comparison { pairs, old_count: before.size, new_count: after.size }
}

// The number that the screenplay gives a scene, unless an earlier scene has taken it.
pub fn own_number(scene: Scene) -> Text? {
  if scene.heading.number == scene.number { scene.number } else { none }
}

// How many of the bodies, from the first on, make up the whole one. It's none unless that takes two
// or more.
fn count_pieces(whole: [Text], bodies: [List<Text>]) -> Size? {
  var rest = whole
  for at, body in bodies {
    rest = try rest.strip_prefix(body)
    if rest.is_empty() {
      return if at == 0 { none } else { at + 1 }
    }
  }

  none
}

fn percent_shared(one: Set<Text>, other: Set<Text>) -> Int {
  var in_both = 0
  for word in one {
    if other.has(word) { in_both += 1 }
  }

  100 * in_both / (one.size + other.size - in_both)
}
