// Lays each scene out as paragraphs of action and speech.
import unicode
import ./cue { before_brackets, blot_brackets }
import ./heading { Heading }
import ./margin { without_margin }
import ./numbering { number_scenes }
import ./script { Script }
import ./words { Word }

pub type Style = heading | action | cue | aside | speech | transition
pub data Paragraph { style: Style, words: List<Word>, ending: Text }

// The rest of the program knows a scene by its `index` in the script, and people by its `number`.
// Its first paragraph is its heading.
pub data Scene { key index: Size, number: Text, heading: Heading, paragraphs: List<Paragraph> }

pub fn read_scenes(script: Script) -> List<Scene> {
  claim result.size == script.scenes.size
  claim every at, scene in result { scene.index == at and scene.paragraphs.size > 0 }

  // No two scenes share a number.
  claim every at, scene in result {
    every earlier in 0..at { result[earlier].number != scene.number }
  }

  // The first scene to be given a number keeps it.
  claim every at, scene in result {
    if scene.heading.number is some(given) {
      scene.number == given or any earlier in 0..at { result[earlier].heading.number == given }
    }
  }

  // So the panic below can't happen, which upgrading an old breakdown relies on.
  prove every lines in script.scenes { lines.size > 0 and Heading.read(lines[0]) is not none }
  headings =
    script.scenes.map(lines => Heading.read(lines[0]) else panic("a scene begins with its heading"))
  numbers = number_scenes(headings.map(heading => heading.number))
  var scenes = List<Scene>()
  for index, lines in script.scenes {
    invariant scenes.size == index and every at, scene in scenes {
      scene.number == numbers[at] and scene.heading == headings[at]
    }

    heading = headings[index]
    var paragraphs: List<Paragraph> = [Paragraph(:heading, heading.text)]
    for (style, text) in join_wrapped_lines(lines[1..]) { paragraphs.push(Paragraph(style, text)) }
    scenes.push(Scene { index, number: numbers[index], heading, paragraphs })
  }

  scenes
}

pub fn Paragraph.new(style: Style, text: Str) -> Paragraph {
  (found, ending) = words.split(text)
  Paragraph { style, words: found, ending }
}

pub fn Paragraph.text(self) -> Text {
  @words.map(word => word.before + word.text).join("") + @ending
}

// Text that's copied from a PDF has a break at the end of every line, even in the middle of a name.
fn join_wrapped_lines(lines: [Text]) -> List<(Style, Text)> {
  var joined = List<(Style, Text)>()
  trimmed = lines.map(line => Text(unicode.trim(without_margin(line))))
  for block in trimmed.split_where(line => line.is_empty()) {
    var previous: Style? = none
    for at, line in block {
      style = style_of(line, previous, is_last: at == block.size - 1)
      if previous == style and edit joined.last() is some((_, text)) {
        text += " {line}"
      } else {
        joined.push((style, line))
      }

      previous = style
    }
  }

  joined
}

// `previous` and `is_last` place the line among those that have no blank line between them.
fn style_of(line: Str, previous: Style?, is_last: Bool) -> Style {
  if calls_a_shot(line) { return :action }
  if is_capitals(line) and (line.ends_with("TO:") or line.starts_with("FADE ")) {
    return :transition
  }

  if is_cue(line) and not is_last and previous != :cue { return :cue }
  if previous is not some(:cue | :aside | :speech) { return :action }
  if line.starts_with("(") and line.ends_with(")") { :aside } else { :speech }
}

// These only count in capitals, since a line of speech may well begin "back to".
const shots: List<Text> = ["INSERT", "CLOSE ON", "ANGLE ON", "BACK TO"]

fn calls_a_shot(line: Str) -> Bool {
  (first, rest) = unicode.split_prefix_where(line, unicode.is_word_char)
  (second, _) = unicode.split_prefix_where(unicode.trim(rest), unicode.is_word_char)
  shots.has(first) or shots.has("{first} {second}")
}

fn is_cue(line: Str) -> Bool {
  name = before_brackets(line)
  is_capitals(name)
    and name.bytes.last() is not some('.' | ',' | '!' | '?')
    and not blot_brackets(line).char_list().any(unicode.is_lower)
}

pub fn is_capitals(text: Str) -> Bool {
  text == unicode.upper(text) and text != unicode.lower(text)
}
