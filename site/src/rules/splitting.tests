// What a new draft keeps of a scene that has had a heading put into it, or its own taken out.
import random
import ./breakdown { Breakdown }
import ./coat_story { coat, with_the_coat_worn }
import ./condition { Change, Passage }
import ./generated_drafts { Length, Place }
import ./fixtures { report_on, with_a_torn_coat }
import ./items { Item }
import ./revision { passage_over, places_of, revise }
import ./scenes { read_scenes }
import ./script { Script }
import ./stretches { Stretch }

// With so few, pieces often read alike. Some wrap, and some are set by what's above them.
table Line  | text: Str {
  action    | "Ana rips the coat."
  wrapped   | "Ana rips the"
  paragraph | "\nThe hut. The coat."
  cue       | "BEN"
  aside     | "(to the coat)"
}

// A scene of the new draft. Unless its heading has been put in, it began one in the old draft too.
data Piece { is_put_in: Bool, place: Place, line: Line, more: Line? }

fn script_of(pieces: [Piece], is_split: Bool) -> Script {
  var text = ""
  for at, piece in pieces {
    if is_split or at == 0 or not piece.is_put_in { text += "EXT. {piece.place.name}\n" }
    text += "{piece.line.text}\n{piece.more?.text else ""}\n".replace("\n\n", "\n")
  }

  Script.read(text)
}

// The old scene that each piece was in.
fn origins_of(pieces: [Piece]) -> List<Size> {
  List.filled_by(pieces.size, at => pieces[1..=at].count(piece => not piece.is_put_in))
}

fn places_below_headings(script: Script) -> List<Passage> {
  read_scenes(script).flat_map(places_of).filter(place => place.paragraph > 0)
}

test "wherever headings are put in, each piece has its scene's ticks and its place in both orders" (
  pieces: [Piece; 6],
  seed: u8,
) {
  var earlier = Breakdown(script_of(pieces, is_split: false)), rng = random.new(seed)
  rng.shuffle(edit earlier.story)
  rng.shuffle(edit earlier.filming)
  half = earlier.story.size / 2
  (added_to, left_out_of) = (earlier.story[..half].list(), earlier.story[half..].list())
  earlier.catalog.items[1] = Item {
    label: "Coat",
    category: :prop,
    names: ["coat"],
    added_to,
    left_out_of,
  }

  revised = revise(earlier, script_of(pieces, is_split: true)).breakdown
  (origins, carried) = (origins_of(pieces), revised.catalog.items[1])
  for (was, now) in [
    (earlier.story, revised.story),
    (earlier.filming, revised.filming),
    (added_to, carried.added_to),
    (left_out_of, carried.left_out_of),
  ] {
    expect now == was.flat_map(scene => revised.story.sorted().filter(it => origins[it] == scene))
  }
}

test "wherever headings are put in, a piece is crossed off just if its scene was" (
  pieces: [Piece; 6],
  is_filmed: [Bool; 6],
) {
  var earlier = Breakdown(script_of(pieces, is_split: false))
  earlier.filmed = earlier.story.filter(scene => is_filmed[scene])
  revision = revise(earlier, script_of(pieces, is_split: true))
  expect revision.rewritten == []
  for piece, scene in origins_of(pieces) {
    expect revision.breakdown.filmed.has(piece) == is_filmed[scene]
  }
}

test "wherever headings are put in, each mark stays on its words, as far as their paragraph goes" (
  pieces: [Piece; 5],
) {
  expect_marks_to_stay(script_of(pieces, is_split: false), script_of(pieces, is_split: true))
}

// The two drafts differ only in their headings.
fn expect_marks_to_stay(before: Script, after: Script) {
  length = each(1, 3)
  (old_places, new_places) = (places_below_headings(before), places_below_headings(after))
  var tears = List<Passage>(), expected = List<Passage?>()
  for at in 0..old_places.size {
    passage = passage_over(old_places[at..].first_items(length)) else panic("it has a word")
    tears.push(passage)
    expected.push(passage_over(new_places[at..].first_items(passage.end - passage.start)))
  }

  revision = revise(with_a_torn_coat(before, tears), after)
  expect revision.lost == []
  expect revision.breakdown.catalog.items[1].changes.map(it => some(it.passage)) == expected
}

test "a heading that's put in lifts the untick of an item that it names, in its own half" {
  var earlier = Breakdown(Script.read("INT. HUT\nAna misses her car.\nShe drives."))
  earlier.catalog.items[1] = Item {
    label: "Car",
    category: :prop,
    names: ["car"],
    left_out_of: [0],
  }

  revision = revise(earlier, Script.read("INT. HUT\nAna misses her car.\nINT. CAR\nShe drives."))
  expect revision.lifted == ["Car in scene 2"]
  expect revision.breakdown.catalog.items[1].left_out_of == [0]
}

test "cutting the lines that the next scene repeats splits nothing" {
  var earlier = Breakdown(Script.read("INT. HUT\nAna waits.\nRain.\nEXT. LAKE\nRain."))
  earlier.filming = [1, 0]
  draft = Script.read("INT. HUT\nAna waits.\nEXT. LAKE\nRain.")
  expect revise(earlier, draft).breakdown.filming == [1, 0]
}

// Each piece keeps one sentence, and gets some more. Any of them may be the most like the old
// scene.
test "pieces that are rewritten still have their scene's work, if each keeps a sentence" (
  lengths: [(Length, Length); 3],
) {
  var before = "INT. HUT\n", after = ""
  for at, (kept, more) in lengths {
    sentence = "Rip{List.filled_by(3 * kept, word => " w{at}x{word}").join("")}.\n"
    before += "{sentence}Old w{at}.\n"
    after += "INT. {["HUT", "BARN", "LOFT"][at]}\n{"New w{at}. ".repeat(more)}{sentence}"
  }

  script = Script.read("EXT. LAKE\n{before}")
  var earlier = Breakdown {
    ..with_a_torn_coat(script, rips_in(script)),
    story: [1, 0],
    filming: [1, 0],
  }

  earlier.catalog.items[1].added_to = [1]

  revised = revise(earlier, Script.read("EXT. LAKE\n{after}")).breakdown
  expect revised.story == [1, 2, 3, 0] and revised.filming == [1, 2, 3, 0]
  expect revised.catalog.items[1].added_to == [1, 2, 3]
  expect revised.catalog.items[1].changes.map(it => it.passage) == rips_in(revised.script)
}

fn rips_in(script: Script) -> List<Passage> {
  scenes = read_scenes(script)
  places_below_headings(script)
    .filter(it => scenes[it.scene].paragraphs[it.paragraph].words[it.start].key == "rip")
}

// The filming order, from [1, 0], once a hut scene has been given this draft.
fn filming_after(hut: Str) -> List<Size> {
  old_hut = "INT. HUT\nAna waits by the cold stove. Rain falls.\n\nBEN\nHello.\n\nCUT TO:"
  earlier = Breakdown { ..Breakdown(Script.read("EXT. LAKE\n{old_hut}")), filming: [1, 0] }
  revise(earlier, Script.read("EXT. LAKE\n{hut}")).breakdown.filming
}

test filming_after {
  "INT. HUT\nAna waits.\nINT. BARN\nBEN\nHello."                   => [1, 2, 0]
  "INT. BARN\nRain falls.\nINT. HUT\nAna waits."                   => [1, 2, 0]
  "INT. HUT\nAna waits.\nINT. BARN\nBEN\nGoodbye.\n\nCUT TO:"      => [1, 0, 2]
  "INT. HUT\nRain falls.\nINT. BARN\nRain falls."                  => [1, 0, 2]
  "INT. HUT\nAna waits.\nINT. BARN\nHard rain falls."              => [1, 0, 2]
  "INT. HUT\nAna waits.\nINT. LOFT\nDust.\nINT. BARN\nRain falls." => [1, 0, 2, 3]
}

// The rest take headings out, so the pieces are the old scenes, and `origins_of` has the new ones.

test "wherever headings are taken out, each mark stays on its words, as far as their paragraph goes" (
  pieces: [Piece; 5],
) {
  expect_marks_to_stay(script_of(pieces, is_split: true), script_of(pieces, is_split: false))
}

type Choice = left_alone | ticked | unticked

// What's been said of the coat and of Ben in one scene.
data Choices { coat: Choice, ben: Choice }

fn choose(edit item: Item, scene: Size, choice: Choice, is_named: Bool) {
  if choice != :left_alone { item.set_needed(scene, is_named, false, choice == :ticked) }
}

fn labels_by_scene(breakdown: Breakdown) -> List<List<Text>> {
  report_on(breakdown).sheets.map(it => it.map(need => need.item.label))
}

test "wherever headings are taken out, a joined scene needs just what any of its parts did" (
  pieces: [Piece; 6],
  choices: [Choices; 6],
) {
  var earlier = Breakdown(script_of(pieces, is_split: true))
  earlier.catalog.add("coat", :costume)
  earlier.catalog.add("Ben", :cast)
  named = labels_by_scene(earlier)
  for scene, chosen in choices {
    choose(edit earlier.catalog.items[1], scene, chosen.coat, named[scene].has("Coat"))
    choose(edit earlier.catalog.items[2], scene, chosen.ben, named[scene].has("BEN"))
  }

  revision = revise(earlier, script_of(pieces, is_split: false))
  expect revision.lifted == []
  (was, joined_into) = (labels_by_scene(earlier), origins_of(pieces))
  for to, labels in labels_by_scene(revision.breakdown) {
    parts = earlier.story.filter(from => joined_into[from] == to)
    for id, item in earlier.catalog.items {
      is_needed = parts.any(from => was[from].has(item.label))
      now = revision.breakdown.catalog.items[id]
      expect labels.has(item.label) == is_needed
      expect now.added_to.has(to) == parts.any(from => item.added_to.has(from))
      expect now.is_unticked(to) == (not is_needed and parts.any(from => item.is_unticked(from)))
    }
  }
}

test "wherever headings are taken out, a joined scene has its first part's places, and any end" (
  pieces: [Piece; 6],
  seed: u8,
) {
  var earlier = Breakdown(script_of(pieces, is_split: true)), rng = random.new(seed)
  rng.shuffle(edit earlier.story)
  rng.shuffle(edit earlier.filming)
  earlier.catalog.add("coat", :costume)
  earlier.catalog.add("Ben", :cast)
  (first, last) = (Size(rng.below(6)), each(some(Size(rng.below(6))), none))
  earlier.catalog.items[1].stretches = [Stretch { person: 2, first, last }]

  revision = revise(earlier, script_of(pieces, is_split: false))
  (revised, joined_into) = (revision.breakdown, origins_of(pieces))
  for (was, now) in [(earlier.story, revised.story), (earlier.filming, revised.filming)] {
    expect now == was.filter(it => it == 0 or not pieces[it].is_put_in).map(it => joined_into[it])
  }

  expect revised.catalog.items[1].stretches
    == [Stretch { person: 2, first: joined_into[first], last: last.map(it => joined_into[it]) }]
  expect revision.stretches.gone + revision.stretches.shortened == []
}

test "wherever headings are taken out, a scene is crossed off if all of it was, or named if some was" (
  pieces: [Piece; 6],
  is_filmed: [Bool; 6],
) {
  var earlier = Breakdown(script_of(pieces, is_split: true))
  earlier.filmed = earlier.story.filter(scene => is_filmed[scene])
  revision = revise(earlier, script_of(pieces, is_split: false))
  expect revision.rewritten == []
  for to in revision.breakdown.story {
    boxes =
      earlier.story.filter(from => origins_of(pieces)[from] == to).map(from => is_filmed[from])
    expect revision.breakdown.filmed.has(to) == not boxes.has(false)
    expect revision.partly_filmed.has("scene {to + 1}") == (boxes.has(true) and boxes.has(false))
  }
}

test "an untick goes when its scene is joined to one that the item is worn in" {
  var earlier = with_the_coat_worn()
  earlier.catalog.items[coat].set_needed(1, false, true, false)
  earlier.catalog.items[coat].set_needed(3, true, true, false)
  earlier.catalog.items[coat].changes.clear()
  draft = earlier.script.text().replace("3 EXT. ROAD - DAY", "").replace("5 INT. CAFE - NIGHT", "")
  expect revise(earlier, Script.read(draft)).breakdown.catalog.items[coat].left_out_of == [1]
}

// What becomes of a lake scene that has a mark, and is the only one crossed off.
fn fate_of_the_lake(draft: Str) -> (List<Size>, List<Text>) {
  script = Script.read("INT. HUT\nAna waits by the stove.\nEXT. LAKE\nRain soaks her.")
  var earlier = Breakdown { ..Breakdown(script), filmed: [1] }
  earlier.catalog.add("hat", :costume)
  earlier.catalog.items[1].mark(Change {
    passage: Passage.word(1, 1, 1),
    kind: :soaked,
    is_permanent: false,
  })

  revision = revise(earlier, Script.read("INT. HUT\nAna waits by the stove.\n{draft}"))
  (revision.breakdown.filmed, revision.lost + revision.partly_filmed)
}

// Nothing is joined if the words are also rewritten, or are only copied.
test fate_of_the_lake {
  "Rain soaks her."                             => ([], ["scene 1"])
  "Hard rain soaks her."                        => ([], ["Hat soaked in scene 2"])
  "Rain soaks her.\nEXT. LAKE\nRain soaks her." => ([1], [])
}
