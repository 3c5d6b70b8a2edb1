// Reads the line above a speech, such as "MARA (V.O.) & JUNE".
import unicode
import ./words { name_key }

// `first_word` is where the name begins among the cue's words.
pub data Speaker { name: Text, first_word: Size }

// Names may be joined by &, / or AND, outside the brackets.
pub fn speakers_in(line: Str) -> List<Speaker> {
  cue = unicode.words(line).map(word => "{word} ").join("")

  // Each replacement keeps its size, so that `start` is a place in `cue` too.
  joined = blot_brackets(cue).replace("/", "&").replace(" AND ", " &&& ")
  var found = List<Speaker>(), start = 0
  for part in joined.split('&') {
    name = before_brackets(cue[start..start + part.size])
    if name_key(name) != "" {
      found.push(Speaker { name, first_word: words.split(cue[..start]).0.size })
    }

    start += part.size + 1
  }

  found
}

pub fn before_brackets(cue: Str) -> Str { cue.cut('(').0.trim() }

// Turns each byte of the brackets and what's in them into "(". One that isn't closed runs to the
// end of the line.
pub fn blot_brackets(line: Str) -> Text {
  var blotted = "", depth = 0
  for c in line.chars {
    if c is '(' | '[' { depth += 1 }
    if depth == 0 {
      blotted.push_char(c)
    } else {
      blotted += "(".repeat(c.utf8_size())
      if c is ')' | ']' { depth -= 1 }
    }
  }

  blotted
}
