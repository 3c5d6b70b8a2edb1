// What a new draft keeps of a scene that has had a heading put into it.
import random
import ../breakdown { Breakdown }
import ../condition { Passage }
import ../fixtures { with_a_torn_coat }
import ./generated_drafts { Length }
import ../items { Item }
import ./moved_headings {
  Piece, expect_marks_to_stay, origins_of, places_below_headings, script_of,
}
import ./revision { revise }
import ../scenes { read_scenes }
import ../script { Script }

test "wherever headings are put in, each piece has its scene's ticks and its place in both orders" (
  pieces: [Piece; 6],
  seed: u8,
) {
  var earlier = Breakdown(script_of(pieces, is_split: false)), rng = random.new(seed)
  rng.shuffle(edit earlier.story)
  rng.shuffle(edit earlier.filming)
  half = earlier.story.size / 2
  (added_to, left_out_of) = (earlier.story[..half].list(), earlier.story[half..].list())
  earlier.catalog.items[1] = Item {
    label: "Coat",
    category: :prop,
    names: ["coat"],
    added_to,
    left_out_of,
  }

  revised = revise(earlier, script_of(pieces, is_split: true)).breakdown
  (origins, carried) = (origins_of(pieces), revised.catalog.items[1])
  for (was, now) in [
    (earlier.story, revised.story),
    (earlier.filming, revised.filming),
    (added_to, carried.added_to),
    (left_out_of, carried.left_out_of),
  ] {
    expect now == was.flat_map(scene => revised.story.sorted().filter(it => origins[it] == scene))
  }
}

test "wherever headings are put in, a piece is crossed off just if its scene was" (
  pieces: [Piece; 6],
  is_filmed: [Bool; 6],
) {
  var earlier = Breakdown(script_of(pieces, is_split: false))
  earlier.filmed = earlier.story.filter(scene => is_filmed[scene])
  revision = revise(earlier, script_of(pieces, is_split: true))
  expect revision.named(:rewritten_scene) == []
  for piece, scene in origins_of(pieces) {
    expect revision.breakdown.filmed.has(piece) == is_filmed[scene]
  }
}

test "wherever headings are put in, each mark stays on its words, as far as their paragraph goes" (
  pieces: [Piece; 5],
) {
  expect_marks_to_stay(script_of(pieces, is_split: false), script_of(pieces, is_split: true))
}

test "a heading that's put in lifts the untick of an item that it names, in its own half" {
  var earlier = Breakdown(Script.read("INT. HUT\nAna misses her car.\nShe drives."))
  earlier.catalog.items[1] = Item {
    label: "Car",
    category: :prop,
    names: ["car"],
    left_out_of: [0],
  }

  revision = revise(earlier, Script.read("INT. HUT\nAna misses her car.\nINT. CAR\nShe drives."))
  expect revision.named(:lifted_untick) == ["Car in scene 2"]
  expect revision.breakdown.catalog.items[1].left_out_of == [0]
}

test "cutting the lines that the next scene repeats splits nothing" {
  var earlier = Breakdown(Script.read("INT. HUT\nAna waits.\nRain.\nEXT. LAKE\nRain."))
  earlier.filming = [1, 0]
  draft = Script.read("INT. HUT\nAna waits.\nEXT. LAKE\nRain.")
  expect revise(earlier, draft).breakdown.filming == [1, 0]
}

// Each piece keeps one sentence, and gets some more. Any of them may be the most like the old
// scene.
test "pieces that are rewritten still have their scene's work, if each keeps a sentence" (
  lengths: [(Length, Length); 3],
) {
  var before = "INT. HUT\n", after = ""
  for at, (kept, more) in lengths {
    sentence = "Rip{List.filled_by(3 * kept, word => " w{at}x{word}").join("")}.\n"
    before += "{sentence}Old w{at}.\n"
    after += "INT. {["HUT", "BARN", "LOFT"][at]}\n{"New w{at}. ".repeat(more)}{sentence}"
  }

  script = Script.read("EXT. LAKE\n{before}")
  var earlier = Breakdown {
    ..with_a_torn_coat(script, rips_in(script)),
    story: [1, 0],
    filming: [1, 0],
  }

  earlier.catalog.items[1].added_to = [1]

  revised = revise(earlier, Script.read("EXT. LAKE\n{after}")).breakdown
  expect revised.story == [1, 2, 3, 0] and revised.filming == [1, 2, 3, 0]
  expect revised.catalog.items[1].added_to == [1, 2, 3]
  expect revised.catalog.items[1].changes.map(it => it.passage) == rips_in(revised.script)
}

fn rips_in(script: Script) -> List<Passage> {
  scenes = read_scenes(script)
  places_below_headings(script)
    .filter(it => scenes[it.scene].paragraphs[it.paragraph].words[it.start].key == "rip")
}

// The filming order, from [1, 0], once a hut scene has been given this draft.
fn filming_after(hut: Str) -> List<Size> {
  old_hut = "INT. HUT\nAna waits by the cold stove. Rain falls.\n\nBEN\nHello.\n\nCUT TO:"
  earlier = Breakdown { ..Breakdown(Script.read("EXT. LAKE\n{old_hut}")), filming: [1, 0] }
  revise(earlier, Script.read("EXT. LAKE\n{hut}")).breakdown.filming
}

test filming_after {
  "INT. HUT\nAna waits.\nINT. BARN\nBEN\nHello."                   => [1, 2, 0]
  "INT. BARN\nRain falls.\nINT. HUT\nAna waits."                   => [1, 2, 0]
  "INT. HUT\nAna waits.\nINT. BARN\nBEN\nGoodbye.\n\nCUT TO:"      => [1, 0, 2]
  "INT. HUT\nRain falls.\nINT. BARN\nRain falls."                  => [1, 0, 2]
  "INT. HUT\nAna waits.\nINT. BARN\nHard rain falls."              => [1, 0, 2]
  "INT. HUT\nAna waits.\nINT. LOFT\nDust.\nINT. BARN\nRain falls." => [1, 0, 2, 3]
}
