// Finds where the screenplay names each item.
import ./condition { Passage }
import ./items { Catalog }
import ./scenes { Scene }
import ./words { Word, phrase_key }

pub data Mention { item: Int, passage: Passage }

data Name { item: Int, key: Text, word_count: Size, needs_capital: Bool }

// Without a capital these are everyday words, and don't call anyone to the set.
const everyday_names = "art bill bob chase dawn don faith frank grace guy hope jack joy mark may pat ray rob rose sue will"

// Returns each scene's mentions, in reading order.
pub fn find_mentions(scenes: [Scene], catalog: Catalog) -> List<List<Mention>> {
  names = names_by_first_word(catalog)
  scenes.map(scene => mentions_in(scene, names))
}

fn names_by_first_word(catalog: Catalog) -> Map<Text, List<Name>> {
  var names = Map<Text, List<Name>>()
  for id, item in catalog.items {
    for written in item.names {
      (parts, _) = words.split(written)
      first = parts.first() else continue
      key = phrase_key(parts)
      needs_capital =
        item.category == :cast and written != key and everyday_names.split(' ').any(it => it == key)
      name = Name { item: id, key, word_count: parts.size, needs_capital }
      names.get_or_insert(first.key, []).push(name)
    }
  }

  names
}

// A name that's wholly inside a longer one doesn't count, so a coat hook needs no coat.
fn mentions_in(scene: Scene, names: Map<Text, List<Name>>) -> List<Mention> {
  var found = List<Mention>()
  for index, paragraph in scene.paragraphs {
    var covered = 0
    for start, word in paragraph.words {
      candidates = names.get(word.key) else continue
      name = longest_match(paragraph.words[start..], candidates) else continue
      end = start + name.word_count
      if end <= covered { continue }
      passage = Passage { scene: scene.index, paragraph: index, start, end }
      found.push(Mention { item: name.item, passage })
      covered = end
    }
  }

  found
}

fn longest_match(text: [Word], candidates: [Name]) -> Name? {
  candidates
    .filter(name => phrase_key(text.first_items(name.word_count)) == name.key)
    .filter(name => not name.needs_capital or text[0].text != name.key)
    .max_by(name => name.word_count)
}
