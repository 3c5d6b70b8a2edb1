// Opens a breakdown that was saved in version 1. Its marks and its orders count scenes and
// paragraphs as that version's rules found them, so they have to move when the text is read again.
import json { Json }
import unicode
import ./breakdown { Breakdown }
import ./items { Catalog, Item }
import ./scenes { Paragraph, Style, is_capitals }
import ./script { Script, is_heading }
import ./version_2 { BreakdownV2, read_again }

pub data ScriptV1 is Json { front: List<Text>, scenes: List<List<Text>> }
  where scenes.all(lines => lines.size > 0 and is_heading(kept_as_heading(lines[0])))

pub data BreakdownV1 { script: ScriptV1, catalog: Catalog, story: List<Size>, filming: List<Size> }
  where story.sorted() == List.filled_by(script.scenes.size, index => index)
    and filming.sorted() == story.sorted()
    and catalog.items.all(
      (_, item) => item.changes.all(it => it.passage.scene < script.scenes.size)
    )

pub BreakdownV1 is Json

pub fn BreakdownV1.upgraded(self) -> BreakdownV2 {
  claim never panics

  scenes = @script.scenes.map(lines => [kept_as_heading(lines[0])] + lines[1..])
  layouts = @script.scenes.map(lines => old_paragraphs(lines[1..]))
  Breakdown { script, catalog, story, filming, .. } = take read_again(
    Script { front: @script.front, scenes },
    layouts,
    with_starless_names(@catalog),
    @story,
    @filming,
  )
  BreakdownV2 { script, catalog, story, filming }
}

// "EXT *" was a heading, though "EXT" isn't. A period takes its star out of the margin, so that the
// scene isn't lost.
fn kept_as_heading(line: Str) -> Text {
  if is_heading(line) { line } else { "{line}." }
}

// A name that was highlighted across a margin star has that star in it.
fn with_starless_names(catalog: Catalog) -> Catalog {
  var renamed = Catalog {}
  for id, item in catalog.items {
    names = item.names + starless_names(item).filter(name => catalog.owner_of(name) is none)
    renamed.items[id] = Item { ..item, names }
  }

  renamed
}

fn starless_names(item: Item) -> List<Text> {
  item.names
    .filter(name => name.has('*'))
    .map(name => unicode.words(name).filter(it => it != "*").map(it => Text(it)).join(" "))
}

// The paragraphs that version 1 made of the lines below a heading. This and `style_of` are that
// version's rules, and mustn't follow those in scenes.stet.
fn old_paragraphs(lines: [Text]) -> List<Paragraph> {
  var joined = List<(Style, Text)>()
  trimmed = lines.map(line => Text(unicode.trim(line)))
  for block in trimmed.split_where(line => line.is_empty()) {
    var previous: Style? = none
    for at, line in block {
      style = style_of(line, previous, is_last: at == block.size - 1)
      if previous == style and edit joined.last() is some((_, text)) {
        text += " {line}"
      } else {
        joined.push((style, line))
      }

      previous = style
    }
  }

  joined.map(((style, text)) => Paragraph(style, text))
}

fn style_of(line: Str, previous: Style?, is_last: Bool) -> Style {
  if is_capitals(line) and (line.ends_with("TO:") or line.starts_with("FADE ")) {
    return :transition
  }

  name = line.cut('(').0.trim()
  is_cue = is_capitals(name) and name.bytes.last() is not some('.' | ',' | '!' | '?')
  if is_cue and not is_last and previous != :cue { return :cue }
  if previous is not some(:cue | :aside | :speech) { return :action }
  if line.starts_with("(") and line.ends_with(")") { :aside } else { :speech }
}
