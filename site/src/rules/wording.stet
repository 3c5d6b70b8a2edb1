// Reads a scene as words and sentences. Words are compared by their keys, which have no case.
import ./condition { Passage }
import ./scenes { Paragraph, Scene }

pub fn keys_of(paragraphs: [Paragraph]) -> List<Text> {
  paragraphs.flat_map(paragraph => paragraph.words.map(word => word.key))
}

// The words below a scene's heading.
pub fn body_of(scene: Scene) -> List<Text> { keys_of(scene.paragraphs[1..]) }

// Each of a scene's words as a passage, in reading order.
pub fn places_of(scene: Scene) -> List<Passage> {
  claim every place in result { place.scene == scene.index }

  var places = List<Passage>()
  for index, paragraph in scene.paragraphs {
    for word in 0..paragraph.words.size { places.push(Passage.word(scene.index, index, word)) }
  }

  places
}

// The passage from the first of these words to the last of them that's in the same paragraph.
pub fn passage_over(places: [Passage]) -> Passage? {
  claim if result is some(passage) { places.size > 0 and passage.scene == places[0].scene }

  first = try places.first()
  beside = places.filter(it => (it.scene, it.paragraph) == (first.scene, first.paragraph))
  Passage { ..first, end: try beside.map(it => it.end).max() }
}

// Each sentence is given as its words' keys.
pub fn sentences_of(scene: Scene) -> List<List<Text>> {
  var sentences = List<List<Text>>()
  for paragraph in scene.paragraphs {
    for at, word in paragraph.words {
      if at == 0 or ends_sentence(paragraph.words[at - 1].key, word.before) { sentences.push([]) }
      sentences[sentences.size - 1].push(word.key)
    }
  }

  sentences
}

// "Ana wears Mr. Lee's coat" is one sentence, or its coat wouldn't be in a new one when "wears" is.
fn ends_sentence(word: Str, gap: Str) -> Bool {
  is_title = word is "mr" | "mrs" | "ms" | "dr" and gap.trim() == "."
  not is_title and gap.bytes.any(c => c is '.' | '!' | '?')
}

// Each sentence that has a word of the passage.
pub fn sentences_around(passage: Passage, scenes: [Scene]) -> List<List<Text>> {
  scene = scenes[passage.scene]
  places = places_of(scene)
  var found = List<List<Text>>(), start = 0
  for sentence in sentences_of(scene) {
    end = start + sentence.size
    if places[start..end].any(place => place.overlaps(passage)) { found.push(sentence) }
    start = end
  }

  found
}
