// Telling apart the scenes that have one heading.
import random
import ../breakdown { Breakdown, as_written }
import ./revision { revise }
import ../script { Script }

// Twins read the same. Roads have their heading, but words of their own. A room has its own
// heading.
type Look = twin | road | room

// `echo` picks another scene, whose first words a road gains if it's rewritten.
data Entry { look: Look, is_in_both: Bool, is_rewritten: Bool, echo: u8 }

fn Entry.text(self, id: Size) -> Text {
  match @look {
    :twin => "EXT. ROAD\nA dog barks far away.\n"
    :road => "EXT. ROAD\nA{id} b{id} c{id} d{id} e{id}.\n"
    :room => "INT. R{id}\nW{id}.\n"
  }
}

fn Entry.new_text(self, id: Size) -> Text {
  if not @is_rewritten or @look == :room { return @text(id) }
  "EXT. ROAD\nA{@echo % 7} b{@echo % 7} v{id} x{id} y{id} z{id}.\n"
}

// Crosses off one old scene, and returns the new ones that are then crossed off.
fn boxes_after(before: Str, filmed: Size, after: Str) -> List<Size> {
  earlier = Breakdown { ..Breakdown(Script.read(before)), filmed: [filmed] }
  revise(earlier, Script.read(after)).breakdown.filmed
}

test "where scenes keep their numbers, each keeps its own box as others are cut, or are added" (
  entries: [Entry; 7],
) {
  all: List<Size> = List.filled_by(entries.size, id => id)
  staying = all.filter(id => entries[id].is_in_both)

  // A new twin of a scene that's been rewritten would be more like the old scene than that is.
  (old_ids, new_ids) = each(
    (all, staying),
    (staying, all.filter(id => entries[id].is_in_both or entries[id].look != :twin)),
  )
  before = old_ids.map(id => "{id + 1} {entries[id].text(id)}").join("")
  after = new_ids.map(id => "{id + 1} {entries[id].new_text(id)}").join("")
  for from, id in old_ids {
    expect boxes_after(before, from, after).map(to => new_ids[to]) == new_ids.filter(it => it == id)
  }
}

test "whatever the numbers say, a scene that stands between the same two keeps its own box" (
  entries: [Entry; 5],
  seed: u8,
) {
  var rng = random.new(seed), before = "", after = ""
  for id, entry in entries {
    wall = "INT. WALL{id}\nBrick{id}.\n"
    before += "{rng.below(6)} {entry.text(id)}{wall}"
    after += "{rng.below(6)} {entry.new_text(id)}{wall}"
  }

  after += "{rng.below(6)} EXT. ROAD\nA0 b0 c0 new words come last.\n"

  for scene in as_written(Script.read(before)) {
    expect boxes_after(before, scene, after) == [scene]
  }
}

// Where the box of an old scene 2 goes, in this draft of what follows scene 1.
fn box_goes_to(draft: Str) -> List<Size> {
  hut = "1 INT. HUT - DAY\nAna wakes.\n"
  before = "{hut}2 EXT. ROAD - DAY\nBen waits by a gate.\n3 EXT. ROAD - DAY\nA gate waits by Ben."
  boxes_after(before, 1, hut + draft)
}

test box_goes_to {
  "3 EXT. ROAD - DAY\nA gate waits by Ben.\n2 EXT. ROAD - DAY\nBen waits by a gate." => [2]
  "2 EXT. ROAD - DAY\nA gate waits by Ben." => []
}

test "a rewritten scene is still the same one, though a new one elsewhere has half of its words" {
  before = "3 EXT. ROAD - DAY\nBen waits by a gate."
  after = "3 EXT. ROAD - DAY\nBen paces and smokes.\n4 EXT. FARM - DAY\nAna waits by a gate."
  expect boxes_after(before, 0, after) == [0]
}

test "a twin that's been moved doesn't take the box of one that's rewritten where it stands" {
  (twin, hall) = ("EXT. ROAD\nA dog barks.\n", "INT. HALL\nBen waits.\n")
  (attic, yard) = ("INT. ATTIC\nAna hides.\n", "EXT. YARD\nSnow falls.\n")
  before = [twin, hall, twin, attic, yard].join("")
  after = ["EXT. ROAD\nA dog barks twice.\n", hall, attic, yard, twin].join("")
  expect boxes_after(before, 0, after) == [0] and boxes_after(before, 2, after) == [4]
}
