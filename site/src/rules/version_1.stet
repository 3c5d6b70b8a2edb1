// Opens a breakdown that was saved in version 1. Its marks and its orders count scenes and
// paragraphs as that version's rules found them, so they have to move when the text is read again.
import json { Json }
import unicode
import ./breakdown { Breakdown }
import ./condition { Change, Passage }
import ./items { Catalog }
import ./revision { first_stretch, places_of }
import ./scenes { Scene, Style, is_capitals, read_scenes }
import ./script { Script, is_heading }
import ./words

pub data ScriptV1 is Json { front: List<Text>, scenes: List<List<Text>> }
  where scenes.all(lines => lines.size > 0 and is_heading(kept_as_heading(lines[0])))

pub data BreakdownV1 { script: ScriptV1, catalog: Catalog, story: List<Size>, filming: List<Size> }
  where story.sorted() == List.filled_by(script.scenes.size, index => index)
    and filming.sorted() == story.sorted()
    and catalog.items.all(
      (_, item) => item.changes.all(it => it.passage.scene < script.scenes.size)
    )

pub BreakdownV1 is Json

pub fn BreakdownV1.upgraded(self) -> Breakdown {
  old_scenes = @script.scenes.map(lines => [kept_as_heading(lines[0])] + lines[1..])
  script = Script.split(@script.front + old_scenes.flatten())
  scenes = read_scenes(script)

  // A heading that was missed divides its scene into pieces, which take that scene's place.
  from_front: List<Size> = List.filled_by(@script.front.count(line => is_heading(line)), at => at)
  var pieces = List<List<Size>>(), next = from_front.size
  for lines in old_scenes {
    count = lines.count(line => is_heading(line))
    pieces.push(List.filled_by(count, at => next + at))
    next += count
  }

  var catalog = copy @catalog
  for _, edit item in catalog.items {
    item.added_to = pieces_of(item.added_to, pieces)
    item.left_out_of = pieces_of(item.left_out_of, pieces)
    item.changes = item.changes.map(change => {
      was_in = change.passage.scene
      now_in = pieces[was_in].map(index => scenes[index])
      Change { ..change, passage: moved(change.passage, old_scenes[was_in], now_in, script) }
    })
  }

  // A name that was highlighted across a margin star has that star in it.
  for id, item in @catalog.items {
    for name in item.names.filter(it => it.has('*')) {
      catalog.add_name(
        id,
        unicode.words(name).filter(it => it != "*").map(it => Text(it)).join(" "),
      )
    }
  }

  story = from_front + pieces_of(@story, pieces)
  Breakdown { script, catalog, story, filming: from_front + pieces_of(@filming, pieces) }
}

// "EXT *" was a heading, though "EXT" isn't. A period takes its star out of the margin, so that the
// scene isn't lost.
fn kept_as_heading(line: Str) -> Text {
  if is_heading(line) { line } else { "{line}." }
}

fn pieces_of(scenes: [Size], pieces: [List<Size>]) -> List<Size> {
  scenes.filter_map(scene => pieces.get(scene)).flatten()
}

// Finds a passage in the pieces of its old scene, which had these lines. A scene's words keep their
// order however they're laid out, so it's enough to count them.
fn moved(passage: Passage, lines: [Text], pieces: [Scene], script: Script) -> Passage {
  is_in_heading = passage.paragraph == 0
  var places = places_of(pieces[0]).filter(word => (word.paragraph == 0) == is_in_heading)
  var words_before = 0
  if not is_in_heading {
    for piece in pieces[1..] {
      places += places_as_pasted(script.scenes[piece.index][0], piece)
    }

    words_before = paragraph_sizes(lines[1..]).first_items(passage.paragraph - 1).sum()
  }

  reached = places[words_before..].first_items(passage.end)

  // All that can be missing is a scene number that had been taken for a word of the heading.
  first_stretch(reached[min(passage.start, reached.size)..])
    else Passage.word(pieces[0].index, 0, 0)
}

// A place for each of a scene's pasted words. Its number gets that of the heading's nearest word.
fn places_as_pasted(heading_line: Str, scene: Scene) -> List<Passage> {
  shown = scene.paragraphs[0].words
  var places = List<Passage>(), at: Size = 0
  for word in words.split(heading_line).0 {
    places.push(Passage.word(scene.index, 0, at))
    if at + 1 < shown.size and unicode.upper(word.text) == shown[at].text { at += 1 }
  }

  places + places_of(scene).filter(word => word.paragraph > 0)
}

// How many words version 1 put in each paragraph below a heading. This and `style_of` are that
// version's rules, and mustn't follow those in scenes.stet.
fn paragraph_sizes(lines: [Text]) -> List<Int> {
  var sizes = List<Int>()
  trimmed = lines.map(line => Text(unicode.trim(line)))
  for block in trimmed.split_where(line => line.is_empty()) {
    var previous: Style? = none
    for at, line in block {
      style = style_of(line, previous, is_last: at == block.size - 1)
      if previous != style { sizes.push(0) }
      sizes[sizes.size - 1] += words.split(line).0.size
      previous = style
    }
  }

  sizes
}

fn style_of(line: Str, previous: Style?, is_last: Bool) -> Style {
  if is_capitals(line) and (line.ends_with("TO:") or line.starts_with("FADE ")) {
    return :transition
  }

  name = line.cut('(').0.trim()
  is_cue = is_capitals(name) and name[name.size - 1] is not '.' | ',' | '!' | '?'
  if is_cue and not is_last and previous != :cue { return :cue }
  if previous is not some(:cue | :aside | :speech) { return :action }
  if line.starts_with("(") and line.ends_with(")") { :aside } else { :speech }
}
