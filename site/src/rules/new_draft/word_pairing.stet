// Tells which of a scene's words in a new draft are those that it had, so that marks can follow.
import diff
import ../condition { Passage }
import ../scenes { Scene }
import ../wording { places_of, sentences_of }
import ./drafts { Lineage }

// Each word's old place and its new one, where headings have only been put in or taken out.
pub fn count_off_words(lineage: Lineage) -> List<(Passage, Passage)> {
  (old_places, new_places) =
    (places_under_one_heading(lineage.parts), places_under_one_heading(lineage.pieces))
  List.filled_by(old_places.size, at => (old_places[at], new_places[at]))
}

fn places_under_one_heading(scenes: [Scene]) -> List<Passage> {
  places_of(scenes[0]) + scenes[1..].flat_map(places_of).filter(it => it.paragraph > 0)
}

// The same for a scene that may have been rewritten, of which only some words are left.
pub fn pair_words(before: Scene, pieces: [Scene]) -> List<(Passage, Passage)> {
  (old_places, new_places) = (places_of(before), pieces.flat_map(places_of))
  compare_words(sentences_of(before), pieces.flat_map(sentences_of))
    .map(((from, to)) => (old_places[from], new_places[to]))
}

// A word is only paired within its own section of the scene, so a mark can't stray to another
// sentence that's like its own. Each sentence that stands as it did is a section, and so is what's
// been rewritten between two of those. Both are numbered by how many such sentences come before.
// A sentence that has moved is in a section that the other draft doesn't have.
type Section = standing(Int) | rewritten(Int) | moved_away | moved_in

// `start` is the index of its first word in the scene.
data Sentence { section: Section, start: Size, keys: List<Text> }

// Compares two drafts of a scene, and returns each kept word's old index and its new one.
fn compare_words(old_sentences: [List<Text>], new_sentences: [List<Text>]) -> List<(Size, Size)> {
  (before, after) = cut_into_sections(old_sentences, new_sentences)
  in_place = diff.items(words_by_section(before), words_by_section(after))
    .filter_map(step => if step is :same(was, now) { (was, now) } else { none })
  (in_place + pair_moved_words(before, after)).sorted()
}

fn cut_into_sections(
  old_sentences: [List<Text>],
  new_sentences: [List<Text>],
) -> (List<Sentence>, List<Sentence>) {
  steps = diff.items(old_sentences, new_sentences)
  gone = steps.filter_map(step => if step is :removed(was) { old_sentences[was] } else { none })
  moved = steps
    .filter_map(step => if step is :added(now) { new_sentences[now] } else { none })
    .filter(sentence => gone.has(sentence))

  var before = List<Sentence>(), after = List<Sentence>(), standing = 0
  for step in steps {
    match step {
      :removed(was) if moved.has(old_sentences[was]) =>
        append(edit before, :moved_away, old_sentences[was])
      :added(now) if moved.has(new_sentences[now]) =>
        append(edit after, :moved_in, new_sentences[now])
      :removed(was) => append(edit before, :rewritten(standing), old_sentences[was])
      :added(now) => append(edit after, :rewritten(standing), new_sentences[now])
      :same(was, now) => {
        append(edit before, :standing(standing), old_sentences[was])
        append(edit after, :standing(standing), new_sentences[now])
        standing += 1
      }
    }
  }

  (before, after)
}

fn append(edit sentences: List<Sentence>, section: Section, keys: List<Text>) {
  start: Size = if sentences.last() is some(last) { last.start + last.keys.size } else { 0 }
  sentences.push(Sentence { section, start, keys })
}

fn words_by_section(sentences: [Sentence]) -> List<(Section, Text)> {
  sentences.flat_map(sentence => sentence.keys.map(key => (sentence.section, key)))
}

// A sentence that has moved is paired whole. Several that read the same are paired in order.
fn pair_moved_words(before: [Sentence], after: [Sentence]) -> List<(Size, Size)> {
  var arrivals = after.filter(it => it.section == :moved_in), paired = List<(Size, Size)>()
  for was in before {
    if was.section != :moved_away { continue }
    now = arrivals.remove(arrivals.find_where(it => it.keys == was.keys) else continue)
    for word in 0..was.keys.size { paired.push((was.start + word, now.start + word)) }
  }

  paired
}
