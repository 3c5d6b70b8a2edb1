// Opens a breakdown that was saved in version 1. Its marks and its orders count scenes and
// paragraphs as that version's rules found them, so they have to move when the text is read again.
import json { Json }
import unicode
import ./breakdown { Breakdown, as_written }
import ./condition { Change, Passage }
import ./items { Catalog, Item }
import ./revision { first_stretch, places_of }
import ./scenes { Paragraph, Scene, Style, is_capitals, read_scenes }
import ./script { Script, is_heading }
import ./words

pub data ScriptV1 is Json { front: List<Text>, scenes: List<List<Text>> }
  where scenes.all(lines => lines.size > 0 and is_heading(kept_as_heading(lines[0])))

pub data BreakdownV1 { script: ScriptV1, catalog: Catalog, story: List<Size>, filming: List<Size> }
  where story.sorted() == List.filled_by(script.scenes.size, index => index)
    and filming.sorted() == story.sorted()
    and catalog.items.all(
      (_, item) => item.changes.all(it => it.passage.scene < script.scenes.size)
    )

pub BreakdownV1 is Json

pub fn BreakdownV1.upgraded(self) -> Breakdown {
  claim never panics

  (script, pieces) = @script.divided()
  scenes = read_scenes(script)
  var catalog = Catalog {}
  for id, item in @catalog.items {
    var changes = List<Change>()
    for change in item.changes {
      invariant every done in changes { done.passage.scene < scenes.size }

      was_in = change.passage.scene
      passage = moved(change.passage, @script.scenes[was_in], pieces[was_in], script, scenes)
      changes.push(Change { ..change, passage })
    }

    catalog.items[id] = Item {
      ..item,
      names: item.names + starless_names(item).filter(name => @catalog.owner_of(name) is none),
      added_to: pieces_of(item.added_to, pieces),
      left_out_of: pieces_of(item.left_out_of, pieces),
      changes,
    }
  }

  story = in_order(script, pieces_of(@story, pieces))
  Breakdown { script, catalog, story, filming: in_order(script, pieces_of(@filming, pieces)) }
}

// A heading that was missed divides its scene into pieces. Returns the script as it's now split,
// and the indexes there of each old scene's pieces.
fn ScriptV1.divided(self) -> (Script, List<List<Size>>) {
  claim never panics
  claim result.1.size == @scenes.size and every own in result.1 {
    own.size > 0 and every piece in own { piece < result.0.scenes.size }
  }

  above = Script.split(@front)
  var scenes = copy above.scenes, pieces = List<List<Size>>()
  for lines in @scenes {
    invariant every scene in scenes { scene.size > 0 and is_heading(scene[0]) }

    var own = List<Size>()
    for piece in Script.split([kept_as_heading(lines[0])] + lines[1..]).scenes {
      own.push(scenes.size)
      scenes.push(piece)
    }

    pieces.push(own)
  }

  (Script { front: above.front, scenes }, pieces)
}

// The scenes that were above the first heading had no place in the order, and go first.
fn in_order(script: Script, order: [Size]) -> List<Size> {
  claim result.sorted() == as_written(script)

  as_written(script).sorted_by(scene => order.find(scene) else -1)
}

// "EXT *" was a heading, though "EXT" isn't. A period takes its star out of the margin, so that the
// scene isn't lost.
fn kept_as_heading(line: Str) -> Text {
  if is_heading(line) { line } else { "{line}." }
}

// A name that was highlighted across a margin star has that star in it.
fn starless_names(item: Item) -> List<Text> {
  item.names
    .filter(name => name.has('*'))
    .map(name => unicode.words(name).filter(it => it != "*").map(it => Text(it)).join(" "))
}

fn pieces_of(scenes: [Size], pieces: [List<Size>]) -> List<Size> {
  scenes.filter_map(scene => pieces.get(scene)).flatten()
}

// Finds a passage in the pieces of its old scene, which had these lines. A scene's words keep their
// order however they're laid out, so it's enough to count them.
fn moved(
  passage: Passage,
  lines: [Text],
  pieces: [Size],
  script: Script,
  scenes: [Scene],
) -> Passage {
  require lines.size > 0 and pieces.size > 0 and scenes.size == script.scenes.size
  require pieces.all(
    it => it < scenes.size and scenes[it].index == it and scenes[it].paragraphs.size > 0
  )
  claim never panics
  claim result.scene < scenes.size

  first = scenes[pieces[0]]
  paragraphs = [first.paragraphs[0]] + old_paragraphs(lines[1..])
  before = places_of(Scene { ..first, index: passage.scene, paragraphs })
  after = places_of(first)
    + pieces[1..].flat_map(piece => places_as_pasted(script.scenes[piece][0], scenes[piece]))

  // Without this, the search for the claim on the result is a long one.
  prove every place in after { place.scene < scenes.size }
  var kept = List<Passage>()
  for at, place in after {
    if before.get(at) is some(was) and was.overlaps(passage) { kept.push(place) }
  }

  // All that can be missing is a scene number that had been taken for a word of the heading.
  first_stretch(kept) else Passage.word(first.index, 0, 0)
}

// A place for each of a scene's pasted words. Its number gets that of the heading's nearest word.
fn places_as_pasted(heading_line: Str, scene: Scene) -> List<Passage> {
  require scene.paragraphs.size > 0
  claim every place in result { place.scene == scene.index }

  shown = scene.paragraphs[0].words
  var places = List<Passage>(), at: Size = 0
  for word in words.split(heading_line).0 {
    places.push(Passage.word(scene.index, 0, at))
    if at + 1 < shown.size and unicode.upper(word.text) == shown[at].text { at += 1 }
  }

  places + places_of(scene).filter(word => word.paragraph > 0)
}

// The paragraphs that version 1 made of the lines below a heading. This and `style_of` are that
// version's rules, and mustn't follow those in scenes.stet.
fn old_paragraphs(lines: [Text]) -> List<Paragraph> {
  var joined = List<(Style, Text)>()
  trimmed = lines.map(line => Text(unicode.trim(line)))
  for block in trimmed.split_where(line => line.is_empty()) {
    var previous: Style? = none
    for at, line in block {
      style = style_of(line, previous, is_last: at == block.size - 1)
      if previous == style and edit joined.last() is some((_, text)) {
        text += " {line}"
      } else {
        joined.push((style, line))
      }

      previous = style
    }
  }

  joined.map(((style, text)) => Paragraph(style, text))
}

fn style_of(line: Str, previous: Style?, is_last: Bool) -> Style {
  if is_capitals(line) and (line.ends_with("TO:") or line.starts_with("FADE ")) {
    return :transition
  }

  name = line.cut('(').0.trim()
  is_cue = is_capitals(name) and name.bytes.last() is not some('.' | ',' | '!' | '?')
  if is_cue and not is_last and previous != :cue { return :cue }
  if previous is not some(:cue | :aside | :speech) { return :action }
  if line.starts_with("(") and line.ends_with(")") { :aside } else { :speech }
}
