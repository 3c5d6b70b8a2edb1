// Which scenes a new draft leaves crossed off, and which of those the page names.
import test_tabs { BrowserTab }
import ../filmed_spares { on_a_spare, the_tear }
import ../steps {
  all_sheets, crossed_off, filmed_as_written, highlight, open_shoot, open_shoot_with_cast,
  open_with, printout, progress, redraft, rewrite, show, toggle_filmed, toggle_needed, warnings,
}

with test_tabs

test "both halves of a split scene stay crossed off, and a new scene isn't" {
  tab = open_shoot()
  toggle_filmed(tab, [2])
  redraft(tab, [
    ("She stops", "2A EXT. SHORE - DAY\n\nShe stops"),
    ("meets Ben.", "meets Ben.\n\n6 EXT. STATION - DAY\n\nA train pulls in."),
  ])
  expect progress(tab) == ("2 2A", "2 of 7 filmed")
  expect printout(tab) == ("Still to film", "3 4 1 5 6 SPARES TO ORDER: 1")
  show(tab, each("Filming", "Sheets"))
  tab.click("Undo")
  expect progress(tab) == ("2", "1 of 5 filmed")
}

const lake = "2 EXT. LAKE - DAY\n\nAna walks on the ice.\n\nShe stops to listen.\n\n"

test "a rewritten scene stays crossed off, and a cut one passes that to no other" {
  tab = open_shoot()
  toggle_filmed(tab, [2, 3])
  redraft(tab, [(lake, ""), ("Ben waits by a gate.", "Ben paces and smokes.")])
  expect progress(tab) == ("3", "1 of 4 filmed")
  expect printout(tab) == ("Still to film", "4 1 5 SPARES TO ORDER: 1")
}

test "a new scene that's written above a tear that's been filmed gets a spare" {
  tab = open_shoot(filming: filmed_as_written)
  toggle_filmed(tab, [1, 2, 3, 4])
  expect tab.is_visible("No spares needed")
  rewrite(tab, "2 EXT.", "1A EXT. YARD - DAY\n\nSnow settles on the coat.\n\n2 EXT.")
  expect all_sheets(tab) == ["Coat intact Original", on_a_spare, "", "", the_tear, ""]
}

const house = "EXT. HOUSE - NIGHT\n\nEstablishing."

const twins: List<Text> = [
  "INT. HUT - DAY\n\nAna wakes.",
  house,
  "INT. HALL - NIGHT\n\nBen waits.",
  house,
  "INT. ATTIC - NIGHT\n\nAna hides.",
]

fn with_numbers(scenes: [Text]) -> List<Text> {
  List.filled_by(scenes.size, at => "{at + 1} {scenes[at]}\n\n")
}

test "when one of two twins is cut, the other keeps its own box" {
  scenes = with_numbers(twins)
  tab = open_with(scenes.join(""))
  filmed = each(2, 4)
  toggle_filmed(tab, [filmed])
  rewrite(tab, scenes[1] + scenes[2], "")
  expect crossed_off(tab) == if filmed == 4 { ["4"] } else { [] }
  expect warnings(tab) == []
}

test "twins that are renumbered are told apart by where they stand" {
  text = with_numbers(twins).join("")
  tab = open_with(text)
  toggle_filmed(tab, [2])
  opening: List<Text> = ["EXT. SEA - DAY\n\nWaves break.", "EXT. PIER - DAY\n\nGulls cry."]
  rewrite(tab, text.trim(), with_numbers(opening + twins).join(""))
  expect crossed_off(tab) == ["4"] and warnings(tab) == []
}

fn open_with_the_road_filmed() -> BrowserTab {
  tab = open_shoot(filming: filmed_as_written)
  show(tab, "Script")
  toggle_needed(tab, "Coat", 3)
  toggle_filmed(tab, [3])
  tab
}

const check_these =
  "Check these scenes, which are still crossed off though their words have changed"

test "a rewritten scene keeps its box and ticks from a new one with its heading, and is named" {
  tab = open_with_the_road_filmed()
  redraft(tab, [
    ("Ben waits by a gate.", "Ben paces and smokes."),
    ("meets Ben.", "meets Ben.\n\n6 EXT. ROAD - DAY\n\nA bus leaves."),
  ])
  expect crossed_off(tab) == ["3"]
  expect warnings(tab) == ["{check_these}: scene 3."]
  sheets = all_sheets(tab)
  expect sheets[2] == "Coat intact" and sheets[5] == ""
}

test "a new scene that's taken for a filmed one that was cut is named" {
  tab = open_with_the_road_filmed()
  redraft(tab, [
    ("3 EXT. ROAD - DAY\n\nBen waits by a gate.\n\n", ""),
    ("meets Ben.", "meets Ben.\n\n6 EXT. ROAD - DAY\n\nTrucks roll past."),
  ])
  expect crossed_off(tab) == ["6"]
  expect warnings(tab) == ["{check_these}: scene 6."]
}

test "a filmed scene is named for a new word in its heading, but not for case or punctuation" {
  tab = open_shoot_with_cast()
  toggle_filmed(tab, [4])
  (was, now, is_named) = each(
    ("A branch rips the coat.", "A BRANCH rips the coat!", false),
    ("WOODS - DAY", "WOODS -- DAY", false),
    ("WOODS - DAY", "WOODS - NIGHT", true),
  )
  rewrite(tab, was, now)
  expect warnings(tab) == if is_named { ["{check_these}: scene 4."] } else { [] }
  expect crossed_off(tab) == ["4"] and all_sheets(tab)[0] == "ANA | {on_a_spare}"
}

const woods = "4 EXT. WOODS - DAY\n\n"

// The ice is ticked in scene 4, whose heading is then taken out.
fn run_the_woods_into_the_road(filmed: [Int]) -> BrowserTab {
  tab = open_shoot(filming: filmed_as_written)
  show(tab, "Script")
  highlight(tab, 2, "ice", "Prop")
  toggle_needed(tab, "Ice", 4)
  toggle_filmed(tab, filmed)
  rewrite(tab, woods, "")
  tab
}

test "two scenes that are run together keep their marks and ticks, and are named if one was filmed" {
  tab = run_the_woods_into_the_road([each(3, 4)])
  expect crossed_off(tab) == []
  expect warnings(tab)
    == ["Check these joined scenes, which aren't crossed off, since only part was filmed: scene 3."]
  expect all_sheets(tab)
    == ["Coat intact", "Ice", "Ice | Coat intact → torn Gets torn for good in this scene.", ""]
}

test "two filmed scenes that are run together stay crossed off, and their tear keeps its spare" {
  tab = run_the_woods_into_the_road([3, 4])
  expect crossed_off(tab) == ["3"] and warnings(tab) == []
  expect all_sheets(tab)[0] == "Coat intact Spare 1 Original is already torn, from scene 3."
}
