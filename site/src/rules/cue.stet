// Reads the line above a speech, such as "MARA (V.O.) & JUNE".
import unicode
import ./words { name_key }

// The name is the cue's words from `start` up to `end`.
pub data Speaker { name: Text, start: Size, end: Size }

// Names may be joined by &, / or AND, outside the brackets.
pub fn speakers_in(line: Str) -> List<Speaker> {
  cue = unicode.words(line).map(word => "{word} ").join("")

  // Each replacement keeps its size, so that `start` is a place in `cue` too.
  joined = blot_brackets(cue).replace("/", "&").replace(" AND ", " &&& ")
  var found = List<Speaker>(), start = 0
  for part in joined.split('&') {
    name = before_brackets(cue[start..start + part.size]).cut_text(" [").0
    if name_key(name) != "" {
      first_word = words.split(cue[..start]).0.size
      found.push(Speaker { name, start: first_word, end: first_word + words.split(name).0.size })
    }

    start += part.size + 1
  }

  found
}

pub fn before_brackets(cue: Str) -> Str { cue.cut('(').0.trim() }

// Turns each byte of the brackets and what's in them into "(". One that isn't closed runs to the
// end of the line.
pub fn blot_brackets(line: Str) -> Text {
  var blotted = "", depth = 0
  for c in line.chars {
    if c is '(' | '[' { depth += 1 }
    if depth == 0 {
      blotted.push_char(c)
    } else {
      blotted += "(".repeat(c.utf8_size())
      if c is ')' | ']' { depth -= 1 }
    }
  }

  blotted
}
