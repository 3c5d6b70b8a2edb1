// Opens a breakdown that was saved in version 2, which read fewer lines as headings. Its marks,
// ticks and orders count the scenes that it found, so they have to move when the text is read
// again.
import json { Json }
import unicode
import ./breakdown { Breakdown, as_written }
import ./condition { Change, Passage }
import ./items { Catalog, Item }
import ./scenes { Paragraph, Scene, read_scenes }
import ./script { Script, is_heading }
import ./version_1 { BreakdownV1 }
import ./wording { passage_over, places_of }
import ./words

pub data BreakdownV2 { script: Script, catalog: Catalog, story: List<Size>, filming: List<Size> }
  where story.sorted() == as_written(script)
    and filming.sorted() == as_written(script)
    and catalog.items.all(
      (_, item) => item.changes.all(it => it.passage.scene < script.scenes.size)
    )

pub BreakdownV2 is Json {
  version = 2
  fn upgrade(take old: BreakdownV1) -> BreakdownV2 { old.upgraded() }
}

// Version 2 laid out the lines below a heading as scenes.stet does. If that changes, keep its old
// rules here.
pub fn BreakdownV2.upgraded(self) -> Breakdown {
  claim never panics

  read_again(
    @script,
    read_scenes(@script).map(scene => scene.paragraphs[1..].list()),
    @catalog,
    @story,
    @filming,
  )
}

// `layouts` has the paragraphs that the marks were counted in, below each of the old headings.
pub fn read_again(
  old_script: Script,
  layouts: [List<Paragraph>],
  old_catalog: Catalog,
  story: [Size],
  filming: [Size],
) -> Breakdown {
  require layouts.size == old_script.scenes.size
  require old_catalog.items.all(
    (_, item) => item.changes.all(it => it.passage.scene < layouts.size)
  )
  claim never panics

  (script, pieces) = divided(old_script)
  scenes = read_scenes(script)
  var catalog = Catalog {}
  for id, item in old_catalog.items {
    invariant every _, done in catalog.items { done.stretches.is_empty() }

    var changes = List<Change>()
    for change in item.changes {
      invariant every done in changes { done.passage.scene < scenes.size }

      was_in = change.passage.scene
      passage = moved(change.passage, layouts[was_in], pieces[was_in], script, scenes)
      changes.push(Change { ..change, passage })
    }

    catalog.items[id] = Item {
      ..item,
      added_to: new_indexes(item.added_to, pieces),
      left_out_of: new_indexes(item.left_out_of, pieces),
      changes,
      stretches: [],
    }
  }

  Breakdown {
    script,
    catalog,
    story: in_order(script, new_indexes(story, pieces)),
    filming: in_order(script, new_indexes(filming, pieces)),
  }
}

// A heading that was missed divides its scene into pieces. Returns the script as it's now split,
// and the indexes there of each old scene's pieces.
fn divided(saved: Script) -> (Script, List<List<Size>>) {
  claim never panics
  claim result.1.size == saved.scenes.size and every own in result.1 {
    own.size > 0 and every piece in own { piece < result.0.scenes.size }
  }

  above = Script.split(saved.front)
  var scenes = copy above.scenes, pieces = List<List<Size>>()
  for lines in saved.scenes {
    invariant every scene in scenes { scene.size > 0 and is_heading(scene[0]) }

    var own = List<Size>()
    for piece in Script.split(lines).scenes {
      own.push(scenes.size)
      scenes.push(piece)
    }

    pieces.push(own)
  }

  (Script { front: above.front, scenes }, pieces)
}

// The scenes that were above the first heading had no place in the order, and go first.
fn in_order(script: Script, order: [Size]) -> List<Size> {
  claim result.sorted() == as_written(script)

  as_written(script).sorted_by(scene => order.find(scene) else -1)
}

fn new_indexes(scenes: [Size], pieces: [List<Size>]) -> List<Size> {
  scenes.filter_map(scene => pieces.get(scene)).flatten()
}

// Finds a passage in the pieces of its old scene, which had this layout. A scene's words keep their
// order however they're laid out, so it's enough to count them.
fn moved(
  passage: Passage,
  layout: [Paragraph],
  pieces: [Size],
  script: Script,
  scenes: [Scene],
) -> Passage {
  require pieces.size > 0 and scenes.size == script.scenes.size
  require pieces.all(
    it => it < scenes.size and scenes[it].index == it and scenes[it].paragraphs.size > 0
  )
  claim never panics
  claim result.scene < scenes.size

  first = scenes[pieces[0]]
  paragraphs = [first.paragraphs[0]] + layout
  before = places_of(Scene { ..first, index: passage.scene, paragraphs })
  after = places_of(first)
    + pieces[1..].flat_map(piece => places_as_pasted(script.scenes[piece][0], scenes[piece]))

  // Without this, the search for the claim on the result is a long one.
  prove every place in after { place.scene < scenes.size }
  var kept = List<Passage>()
  for at, place in after {
    if before.get(at) is some(was) and was.overlaps(passage) { kept.push(place) }
  }

  // All that can be missing is a scene number that had been taken for a word of the heading.
  passage_over(kept) else Passage.word(first.index, 0, 0)
}

// A place for each of a scene's pasted words. Its number gets that of the heading's nearest word.
fn places_as_pasted(heading_line: Str, scene: Scene) -> List<Passage> {
  require scene.paragraphs.size > 0
  claim every place in result { place.scene == scene.index }

  shown = scene.paragraphs[0].words
  var places = List<Passage>(), at: Size = 0
  for word in words.split(heading_line).0 {
    places.push(Passage.word(scene.index, 0, at))
    if at + 1 < shown.size and unicode.upper(word.text) == shown[at].text { at += 1 }
  }

  places + places_of(scene).filter(word => word.paragraph > 0)
}
