// Which scene is which, as shown by where its box, its ticks and its marks go.
import random
import ../breakdown { Breakdown, as_written }
import ../condition { Passage }
import ../fixtures { tear_at }
import ../items { Item }
import ../script { Script }
import ./generated_drafts { Length }
import ./revision { revise }
import ./small_scripts { in_a_hut, marked }

// Twins read the same. Roads have their heading, but words of their own. A room has its own
// heading.
type Look = twin | road | room

// `echo` picks another scene, whose first words a road gains if it's rewritten.
data Entry { look: Look, is_in_both: Bool, is_rewritten: Bool, echo: u8 }

fn Entry.text(self, id: Size) -> Text {
  match @look {
    :twin => "EXT. ROAD\nA dog barks far away.\n"
    :road => "EXT. ROAD\nA{id} b{id} c{id} d{id} e{id}.\n"
    :room => "INT. R{id}\nW{id}.\n"
  }
}

fn Entry.new_text(self, id: Size) -> Text {
  if not @is_rewritten or @look == :room { return @text(id) }
  "EXT. ROAD\nA{@echo % 7} b{@echo % 7} v{id} x{id} y{id} z{id}.\n"
}

// Crosses off one old scene, and returns the new ones that are then crossed off.
fn boxes_after(before: Str, filmed: Size, after: Str) -> List<Size> {
  earlier = Breakdown { ..Breakdown(Script.read(before)), filmed: [filmed] }
  revise(earlier, Script.read(after)).breakdown.filmed
}

test "where scenes keep their numbers, each keeps its own box as others are cut, or are added" (
  entries: [Entry; 7],
) {
  all: List<Size> = List.filled_by(entries.size, id => id)
  staying = all.filter(id => entries[id].is_in_both)

  // A new twin of a scene that's been rewritten would be more like the old scene than that is.
  (old_ids, new_ids) = each(
    (all, staying),
    (staying, all.filter(id => entries[id].is_in_both or entries[id].look != :twin)),
  )
  before = old_ids.map(id => "{id + 1} {entries[id].text(id)}").join("")
  after = new_ids.map(id => "{id + 1} {entries[id].new_text(id)}").join("")
  for from, id in old_ids {
    expect boxes_after(before, from, after).map(to => new_ids[to]) == new_ids.filter(it => it == id)
  }
}

test "whatever the numbers say, a scene that stands between the same two keeps its own box" (
  entries: [Entry; 5],
  seed: u8,
) {
  var rng = random.new(seed), before = "", after = ""
  for id, entry in entries {
    wall = "INT. WALL{id}\nBrick{id}.\n"
    before += "{rng.below(6)} {entry.text(id)}{wall}"
    after += "{rng.below(6)} {entry.new_text(id)}{wall}"
  }

  after += "{rng.below(6)} EXT. ROAD\nA0 b0 c0 new words come last.\n"

  for scene in as_written(Script.read(before)) {
    expect boxes_after(before, scene, after) == [scene]
  }
}

// Where the box of an old scene 2 goes, in this draft of what follows scene 1.
fn box_goes_to(draft: Str) -> List<Size> {
  hut = "1 INT. HUT - DAY\nAna wakes.\n"
  before = "{hut}2 EXT. ROAD - DAY\nBen waits by a gate.\n3 EXT. ROAD - DAY\nA gate waits by Ben."
  boxes_after(before, 1, hut + draft)
}

test box_goes_to {
  "3 EXT. ROAD - DAY\nA gate waits by Ben.\n2 EXT. ROAD - DAY\nBen waits by a gate." => [2]
  "2 EXT. ROAD - DAY\nA gate waits by Ben." => []
}

test "a rewritten scene is still the same one, though a new one elsewhere has half of its words" {
  before = "3 EXT. ROAD - DAY\nBen waits by a gate."
  after = "3 EXT. ROAD - DAY\nBen paces and smokes.\n4 EXT. FARM - DAY\nAna waits by a gate."
  expect boxes_after(before, 0, after) == [0]
}

test "a scene goes by its words after all, once another has taken the one with its heading" {
  before = "1 EXT. ROAD - DAY\nBen waits by a gate.\n2 EXT. ROAD - DAY\nA dog barks."
  after = "EXT. FARM - DAY\nAna waits by a gate.\n2 EXT. ROAD - DAY\nBen paces."
  expect boxes_after(before, 0, after) == [0] and boxes_after(before, 1, after) == [1]
}

test "a twin that's been moved doesn't take the box of one that's rewritten where it stands" {
  (twin, hall) = ("EXT. ROAD\nA dog barks.\n", "INT. HALL\nBen waits.\n")
  (attic, yard) = ("INT. ATTIC\nAna hides.\n", "EXT. YARD\nSnow falls.\n")
  before = [twin, hall, twin, attic, yard].join("")
  after = ["EXT. ROAD\nA dog barks twice.\n", hall, attic, yard, twin].join("")
  expect boxes_after(before, 0, after) == [0] and boxes_after(before, 2, after) == [4]
}

test "under a new heading, a scene is the same one only if half the words are in both" {
  earlier = marked(in_a_hut("Rip!"), [(0, 1)])
  expect revise(earlier, Script.read("INT. BARN\nRip!")).named(:lost_mark) == []
  expect revise(earlier, Script.read("INT. BARN\nRip it!")).named(:lost_mark)
    == ["Prop 1 torn in scene 1"]
}

test "a tear stays in its scene when that's reworded, though a later scene read the same" {
  road = "EXT. ROAD\nAna snags the coat.\n"
  earlier = marked(Script.read("{road}INT. HUT\nShe sews.\n{road}"), [(1, 1)])
  revised = revise(earlier, Script.read("{road}Rain.\nINT. HUT\nShe sews.\n{road}")).breakdown
  expect revised.catalog.items[1].changes.map(change => change.passage.scene) == [0]
}

// What becomes of a scene that's like others. It may be given some more words, or none.
type Twin = cut | kept(more_words: Length?)

test "however many scenes read the same, each keeps its own mark, ticks and place in the filming" (
  twins: [Twin; 4],
) {
  // Each scene comes with an id, which is odd for the rooms between the twins.
  var alike = List<(Size, Text)>(), edited = List<(Size, Text)>()
  for at, twin in twins {
    road = Text("EXT. ROAD\nRip.")
    room: (Size, Text) = (2 * at + 1, "INT. R{at}\nw{at}")
    alike.extend([(2 * at, road), room])
    if twin is :kept(more_words) {
      more = List.filled_by(more_words else 0, word => " m{word}").join("")
      edited.push((2 * at, road + more))
    }

    edited.push(room)
  }

  for (before, after) in [(alike, edited), (edited, alike)] {
    var earlier = Breakdown(Script.read(before.map(it => it.1).join("\n")))
    earlier.filming = earlier.filming.reversed()
    for scene, (id, _) in before {
      earlier.catalog.items[id] = Item {
        label: "Hat",
        category: :prop,
        names: [],
        added_to: [scene],
        changes: [tear_at(Passage.word(scene, 1, 0))],
      }
    }

    revised = revise(earlier, Script.read(after.map(it => it.1).join("\n"))).breakdown
    staying = before.map(it => it.0).filter(id => after.any(it => it.0 == id))
    expect revised.filming.first_items(staying.size).map(at => after[at].0) == staying.reversed()
    for id in staying {
      hat = revised.catalog.items[id]
      expect hat.added_to.map(at => after[at].0) == [id]
      expect hat.changes.map(change => after[change.passage.scene].0) == [id]
    }
  }
}

// With only three, a number is often given twice, or is one that the page would make up.
table Numbering | written: Str {
  unnumbered    | ""
  one           | "1"
  two           | "2"
  late          | "1A"
}

// The number that's a scene's own. One that's given twice is only the first scene's.
fn numbering_kept(numbers: [Numbering], at: Size) -> Numbering? {
  if numbers[at] == :unnumbered or numbers[..at].has(numbers[at]) { none } else { numbers[at] }
}

test "however scenes are numbered, words pair them first, and then only their own numbers" (
  scenes: [(Numbering, Numbering, Bool); 4],
) {
  (old_numbers, new_numbers) = (scenes.map(it => it.0), scenes.map(it => it.1))
  is_replaced = scenes.map(it => it.2)
  var before = "", after = ""
  for at in 0..scenes.size {
    before += "{old_numbers[at].written} INT. R{at}\nw{at}\n"
    scene = if is_replaced[at] { "EXT. N{at}\nn{at}" } else { "INT. R{at}\nw{at}" }
    after += "{new_numbers[at].written} {scene}\n"
  }

  // Each old scene has a hat of its own, which shows where it goes.
  var earlier = Breakdown(Script.read(before))
  for from in 0..scenes.size {
    earlier.catalog.items[from] = Item {
      label: "Hat",
      category: :prop,
      names: [],
      added_to: [from],
    }
  }

  revised = revise(earlier, Script.read(after)).breakdown
  for from in 0..scenes.size {
    number = numbering_kept(old_numbers, from)
    expect revised.catalog.items[from].added_to == as_written(revised.script).filter(to => {
      if not is_replaced[from] { return to == from }
      is_replaced[to] and number is not none and numbering_kept(new_numbers, to) == number
    })
  }
}
