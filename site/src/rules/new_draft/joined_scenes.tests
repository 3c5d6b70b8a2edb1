// What a new draft keeps of scenes that are joined, when the headings between them are taken out.
// Here the pieces are the old scenes, and `origins_of` has the new ones.
import random
import ../breakdown { Breakdown }
import ../coat_story { coat, with_the_coat_worn }
import ../condition { Change, Passage }
import ../fixtures { report_on }
import ../items { Item }
import ./moved_headings { Piece, expect_marks_to_stay, origins_of, script_of }
import ../reasons { Reasons }
import ./revision { revise }
import ../script { Script }
import ../stretches { Stretch }

test "wherever headings are taken out, each mark stays on its words, as far as their paragraph goes" (
  pieces: [Piece; 5],
) {
  expect_marks_to_stay(script_of(pieces, is_split: true), script_of(pieces, is_split: false))
}

type Choice = left_alone | ticked | unticked

// What's been said of the coat and of Ben in one scene.
data Choices { coat: Choice, ben: Choice }

fn choose(edit item: Item, scene: Size, choice: Choice, is_named: Bool) {
  if choice != :left_alone {
    item.set_needed(scene, Reasons { is_named }, is_needed: choice == :ticked)
  }
}

fn labels_by_scene(breakdown: Breakdown) -> List<List<Text>> {
  report_on(breakdown).sheets.map(it => it.map(need => need.item.label))
}

test "wherever headings are taken out, a joined scene needs just what any of its parts did" (
  pieces: [Piece; 6],
  choices: [Choices; 6],
) {
  var earlier = Breakdown(script_of(pieces, is_split: true))
  earlier.catalog.add("coat", :costume)
  earlier.catalog.add("Ben", :cast)
  named = labels_by_scene(earlier)
  for scene, chosen in choices {
    choose(edit earlier.catalog.items[1], scene, chosen.coat, named[scene].has("Coat"))
    choose(edit earlier.catalog.items[2], scene, chosen.ben, named[scene].has("BEN"))
  }

  revision = revise(earlier, script_of(pieces, is_split: false))
  expect revision.named(:lifted_untick) == []
  (was, joined_into) = (labels_by_scene(earlier), origins_of(pieces))
  for to, labels in labels_by_scene(revision.breakdown) {
    parts = earlier.story.filter(from => joined_into[from] == to)
    for id, item in earlier.catalog.items {
      is_needed = parts.any(from => was[from].has(item.label))
      now = revision.breakdown.catalog.items[id]
      expect labels.has(item.label) == is_needed
      expect now.added_to.has(to) == parts.any(from => item.added_to.has(from))
      expect now.is_unticked(to) == (not is_needed and parts.any(from => item.is_unticked(from)))
    }
  }
}

test "wherever headings are taken out, a joined scene has its first part's places, and any end" (
  pieces: [Piece; 6],
  seed: u8,
) {
  var earlier = Breakdown(script_of(pieces, is_split: true)), rng = random.new(seed)
  rng.shuffle(edit earlier.story)
  rng.shuffle(edit earlier.filming)
  earlier.catalog.add("coat", :costume)
  earlier.catalog.add("Ben", :cast)
  (first, last) = (Size(rng.below(6)), each(some(Size(rng.below(6))), none))
  earlier.catalog.items[1].stretches = [Stretch { person: 2, first, last }]

  revision = revise(earlier, script_of(pieces, is_split: false))
  (revised, joined_into) = (revision.breakdown, origins_of(pieces))
  for (was, now) in [(earlier.story, revised.story), (earlier.filming, revised.filming)] {
    expect now == was.filter(it => it == 0 or not pieces[it].is_put_in).map(it => joined_into[it])
  }

  expect revised.catalog.items[1].stretches
    == [Stretch { person: 2, first: joined_into[first], last: last.map(it => joined_into[it]) }]
  expect revision.named(:lost_stretch) + revision.named(:shortened_stretch) == []
}

test "wherever headings are taken out, a scene is crossed off if all of it was, or named if some was" (
  pieces: [Piece; 6],
  is_filmed: [Bool; 6],
) {
  var earlier = Breakdown(script_of(pieces, is_split: true))
  earlier.filmed = earlier.story.filter(scene => is_filmed[scene])
  revision = revise(earlier, script_of(pieces, is_split: false))
  expect revision.named(:rewritten_scene) == []
  for to in revision.breakdown.story {
    boxes =
      earlier.story.filter(from => origins_of(pieces)[from] == to).map(from => is_filmed[from])
    expect revision.breakdown.filmed.has(to) == not boxes.has(false)
    expect revision.named(:partly_filmed_scene).has("scene {to + 1}")
      == (boxes.has(true) and boxes.has(false))
  }
}

test "an untick goes when its scene is joined to one that the item is worn in" {
  var earlier = with_the_coat_worn()
  earlier.catalog.items[coat].set_needed(1, Reasons { is_held: true }, is_needed: false)
  earlier.catalog.items[coat].set_needed(
    3,
    Reasons { is_named: true, is_held: true },
    is_needed: false,
  )
  earlier.catalog.items[coat].changes.clear()
  draft = earlier.script.text().replace("3 EXT. ROAD - DAY", "").replace("5 INT. CAFE - NIGHT", "")
  expect revise(earlier, Script.read(draft)).breakdown.catalog.items[coat].left_out_of == [1]
}

// What becomes of a lake scene that has a mark, and is the only one crossed off.
fn fate_of_the_lake(draft: Str) -> (List<Size>, List<Text>) {
  script = Script.read("INT. HUT\nAna waits by the stove.\nEXT. LAKE\nRain soaks her.")
  var earlier = Breakdown { ..Breakdown(script), filmed: [1] }
  earlier.catalog.add("hat", :costume)
  earlier.catalog.items[1].mark(Change {
    passage: Passage.word(1, 1, 1),
    kind: :soaked,
    is_permanent: false,
  })

  revision = revise(earlier, Script.read("INT. HUT\nAna waits by the stove.\n{draft}"))
  (revision.breakdown.filmed, revision.named(:lost_mark) + revision.named(:partly_filmed_scene))
}

// Nothing is joined if the words are also rewritten, or are only copied.
test fate_of_the_lake {
  "Rain soaks her."                             => ([], ["scene 1"])
  "Hard rain soaks her."                        => ([], ["Hat soaked in scene 2"])
  "Rain soaks her.\nEXT. LAKE\nRain soaks her." => ([1], [])
}
