// Splits text into words, which are the smallest things that can be highlighted.
import unicode

// `before` is the spaces and punctuation since the last word, and `key` is the word in lower case.
pub data Word { before: Text, text: Text, key: Text }

// Returns the words, and whatever follows the last of them.
pub fn split(text: Str) -> (List<Word>, Text) {
  var words = List<Word>(), rest = text
  loop {
    (before, from_word) = unicode.split_prefix_where(rest, c => not unicode.is_word_char(c))
    if from_word.is_empty() { return (words, before) }
    (word, after) = cut_word(from_word)
    words.push(Word { before, text: word, key: unicode.name_key(word).replace("’", "'") })
    rest = after
  }
}

// "don't" is one word, so Don isn't in it. But "Mara's" is two, so Mara is.
fn cut_word(text: Str) -> (Str, Str) {
  (stem, rest) = unicode.split_prefix_where(text, unicode.is_word_char)
  after_apostrophe = (rest.strip_prefix("'") else rest.strip_prefix("’")) else return (stem, rest)
  (ending, after) = unicode.split_prefix_where(after_apostrophe, unicode.is_word_char)
  if ending is "" | "s" | "S" { (stem, rest) } else { (text.trim_suffix(after), after) }
}

// The words as they were written, from the start of the first to the end of the last.
pub fn phrase(words: [Word]) -> Text {
  var text = ""
  for at, word in words {
    text += if at == 0 { word.text } else { word.before + word.text }
  }

  text
}

// Two phrases are the same name if they have the same key. Case, spaces and hyphens make no
// difference, but other punctuation does, so "red. Coat" isn't a red coat.
pub fn phrase_key(words: [Word]) -> Text {
  var key = ""
  for at, word in words {
    if at > 0 { key += "{punctuation(word.before)} " }
    key += word.key
  }

  key
}

// A hyphen has a space after it where a line was wrapped, but only a dash has one before it.
fn punctuation(gap: Str) -> Text {
  is_hyphen = gap.trim_suffix(" ") is "-" | "\u{2010}" | "\u{2011}"
  if is_hyphen { "" } else { unicode.trim(gap).replace("’", "'") }
}

// It's empty if the name has no words.
pub fn name_key(name: Str) -> Text { phrase_key(split(name).0) }
