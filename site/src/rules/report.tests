import json
import random
import ./condition { Change, Kind, Passage }
import ./fixtures { report_on }
import ./plain_sheets { Beat, PlainStretch, breakdown_of, work_out }
import ./scenes { read_scenes }
import ./script { Script }

// Six scenes, each of which names the coat twice. The coat's id is 1.
fn six_huts(changes: [(Size, Kind)]) -> Breakdown {
  var breakdown = Breakdown(Script.read("INT. HUT\nA coat. What a coat!\n".repeat(6)))
  breakdown.catalog.add("coat", :costume)
  for at, (scene, kind) in changes {
    passage = Passage { scene, paragraph: 1, start: at, end: at + 1 }
    breakdown.catalog.items[1].mark(Change { passage, kind, is_permanent: kind.lasts })
  }

  breakdown
}

test "a coat that's filmed torn, and then needed intact, takes a spare" {
  var breakdown = six_huts([(1, :soaked), (3, :torn)])
  breakdown.filming = [2, 3, 4, 0, 1, 5]
  report = report_on(breakdown)
  expect report.sheets.all(sheet => sheet.size == 1)
  shots = report.sheets.map(sheet => sheet[0].appearance)
  expect shots.map(shot => shot.opening.text)
    == ["intact", "intact", "soaked", "soaked", "torn, soaked", "torn, soaked"]
  expect shots.map(shot => shot.spare) == [1, 1, 0, 0, 0, 0]
  expect shots[0].clash?.scene == 3 and shots[0].clash?.condition.text == "torn"
  expect report.spare_count() == 1
}

test "a soaking calls for no spare, even if the film is shot backward" {
  var breakdown = six_huts([(3, :soaked)])
  breakdown.filming = [5, 4, 3, 2, 1, 0]
  expect report_on(breakdown).spare_count() == 0
}

test "a flashback shows the coat as it was then" {
  var breakdown = six_huts([(2, :destroyed)])
  breakdown.story = [4, 0, 1, 2, 3, 5]
  flashback = report_on(breakdown).sheets[4][0].appearance
  expect flashback.opening.text == "intact" and flashback.spare == 1
}

test "a sheet tells a scene's changes in the order of their words, and not of their marking" {
  var breakdown = six_huts([(1, :soaked), (1, :cleaned), (2, :burnt), (1, :muddied)])
  breakdown.catalog.items[1].changes.reverse()
  need = report_on(breakdown).sheets[1][0]
  expect need.notes(read_scenes(breakdown.script))
    == ["Gets soaked, then dry and clean, then muddied in this scene."]
  expect need.appearance.summary() == "intact → muddied"
}

type SceneIndex = Size where it < 6

// This plays the wardrobe department, which can add damage to a copy but never take any away.
test "in any order, the copies on the rail are enough" (
  changes: List<(SceneIndex, Kind)>,
  seed: u8,
) {
  var breakdown = six_huts(changes.map(((scene, kind)) => (Size(scene), kind)))
  var rng = random.new(seed), story = copy breakdown.story, filming = copy breakdown.filming
  rng.shuffle(edit story)
  rng.shuffle(edit filming)
  in_story_order = report_on(Breakdown { ..breakdown, story, filming: story })
  report = report_on(Breakdown { ..breakdown, story, filming })
  expect in_story_order.spare_count() == 0

  var rail = List.filled(report.spare_count() + 1, 0)
  for scene in filming {
    shot = report.sheets[scene][0].appearance
    expect shot.opening == in_story_order.sheets[scene][0].appearance.opening
    past = story[..story.find(scene) else 0]
    wanted = changes.count(((at, kind)) => kind.lasts and past.has(at))
    expect rail[shot.spare] <= wanted
    expect (shot.spare > 0) == (rail[0] > wanted) and (shot.spare > 0) == (shot.clash is not none)
    rail[shot.spare] = wanted + changes.count(((at, kind)) => kind.lasts and at == scene)
  }
}

fn Need.line(self, scenes: [Scene]) -> Text {
  var parts: List<Text> = [@item.label]
  if not @item.changes.is_empty() { parts.push(@appearance.summary()) }
  if @has_spares { parts.push(copy_name(@appearance.spare)) }
  (parts + @notes(scenes)).join(" ")
}

test "the sheets and their notes are those that a crew works out by hand" (
  beats: List<Beat>,
  stretches: List<PlainStretch>,
  seed: u8,
) {
  given = if each(false, true) { stretches[..] } else { [] }
  breakdown = breakdown_of(beats, seed, stretches: given)
  plain = work_out(beats, breakdown, stretches: given)
  scenes = read_scenes(breakdown.script)
  report = Report(breakdown, scenes)
  expect report.sheets.map(
    sheet => sheet.sorted_by(need => Int(need.item.category)).map(need => need.line(scenes))
  ) == plain.sheets
  expect report.spare_count() == plain.spares
}

test "a saved breakdown is refused if it loses a scene, or has a change outside the script" {
  saved = json.encode(six_huts([(3, :torn)]))
  expect json.try_decode<Breakdown>(saved) == six_huts([(3, :torn)])
  expect json.try_decode<Breakdown>(saved.replace(`"filming":[0,`, `"filming":[1,`)) is none
  expect json.try_decode<Breakdown>(saved.replace(`"scene":3`, `"scene":6`)) is none
}

test "a sheet tells a tear that has to be undone from the one that has ruined the original" {
  var breakdown = six_huts([(0, :torn), (2, :torn)])
  breakdown.catalog.items[1].changes[0].is_permanent = false
  breakdown.filming = [2, 1, 0, 3, 4, 5]
  sheets = report_on(breakdown).sheets
  expect sheets[1][0].line(read_scenes(breakdown.script))
    == "Coat torn for now Spare 1 Original is already torn, from scene 3."
  expect sheets[2][0].appearance.summary() == "torn for now → torn, torn for now"
}

test "in any breakdown, each sheet calls for the same copies with its dryings as without" (
  beats: List<(Beat, Bool)>,
  seed: u8,
) {
  dried = breakdown_of(
    beats.map(((beat, dries)) => Beat { ..beat, kind: if dries { :dried } else { beat.kind } }),
    seed,
  )
  var left_wet = copy dried
  for _, edit item in left_wet.catalog.items { item.changes.retain(it => it.kind != :dried) }
  copies = [dried, left_wet].map(breakdown => {
    report_on(breakdown).sheets.map(sheet => sheet.map(need => (need.id, need.appearance.spare)))
  })

  expect copies[0] == copies[1]
}

test "a saved breakdown is refused if a stretch lacks a scene or one of the cast, or is on an effect" {
  stretch = PlainStretch { is_of_coat: true, is_to_ana: true, first: 1, last: 2 }
  breakdown = breakdown_of([], 0, stretches: [stretch])
  saved = json.encode(breakdown)
  expect json.try_decode<Breakdown>(saved) == breakdown
  (whole, damaged) = each(
    (`"first":1`, `"first":4`),
    (`"last":2`, `"last":4`),
    (`"person":3`, `"person":2`),
    (`"person":3`, `"person":9`),
    (`"costume"`, `"effect"`),
  )
  expect json.try_decode<Breakdown>(saved.replace(whole, damaged)) is none
}
