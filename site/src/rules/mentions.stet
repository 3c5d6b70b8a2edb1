// Finds where the screenplay names each item.
import ./condition { Passage }
import ./items { Catalog }
import ./scenes { Scene }
import ./words { Word, phrase_key }

pub data Mention { item: Int, passage: Passage }

data Name { item: Int, key: Text, word_count: Size }

// Returns each scene's mentions, in reading order.
pub fn find_mentions(scenes: [Scene], catalog: Catalog) -> List<List<Mention>> {
  names = names_by_first_word(catalog)
  scenes.map(scene => mentions_in(scene, names))
}

fn names_by_first_word(catalog: Catalog) -> Map<Text, List<Name>> {
  var names = Map<Text, List<Name>>()
  for id, item in catalog.items {
    for written in item.names {
      (parts, _) = words.split(written)
      first = parts.first() else continue
      name = Name { item: id, key: phrase_key(parts), word_count: parts.size }
      names.get_or_insert(first.key, []).push(name)
    }
  }

  names
}

// A name that's wholly inside a longer one doesn't count, so a coat hook needs no coat.
fn mentions_in(scene: Scene, names: Map<Text, List<Name>>) -> List<Mention> {
  var found = List<Mention>()
  for index, paragraph in scene.paragraphs {
    var covered = 0
    for start, word in paragraph.words {
      candidates = names.get(word.key) else continue
      name = longest_match(paragraph.words[start..], candidates) else continue
      end = start + name.word_count
      if end <= covered { continue }
      passage = Passage { scene: scene.index, paragraph: index, start, end }
      found.push(Mention { item: name.item, passage })
      covered = end
    }
  }

  found
}

fn longest_match(text: [Word], candidates: [Name]) -> Name? {
  candidates
    .filter(name => phrase_key(text.first_items(name.word_count)) == name.key)
    .max_by(name => name.word_count)
}
