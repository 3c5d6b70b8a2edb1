import ../coat_story { coat, with_the_coat_worn }
import ../fixtures { report_on }
import ../reasons { Reasons }
import ../script { Script }
import ./revision { revise }
import ./small_scripts { Presence, in_a_hut, rooms }

test "ticks and unticks follow their scenes, and go when those are cut" {
  var earlier = Breakdown(rooms([0, 1, 2, 3]))
  earlier.catalog.items[1] = Item {
    label: "Hat",
    category: :prop,
    names: [],
    added_to: [0, 1],
    left_out_of: [2, 3],
  }

  hat = revise(earlier, rooms([3, 9, 1])).breakdown.catalog.items[1]
  expect hat.added_to == [2] and hat.left_out_of == [0]
}

// How a sentence ends, and the item that it names there.
table Subject   | words: Str       | label: Str {
  nothing       | "the rain"       | ""
  coat          | "the coat"       | "Coat"
  other_name    | "a red\nparka"   | "Coat"
  after_a_title | "Mr. Lee's coat" | "Coat"
  longer_name   | "the coat hook"  | "Coat hook"
}

test "however sentences come, go and move, an untick is lifted just if a new one names its item" (
  sentences: [(Presence, Subject); 4],
  is_reversed: Bool,
) {
  ending = each(". ", "?\n\n")
  var before = List<Text>(), after = List<Text>(), named_anew = List<Str>()
  for at, (presence, subject) in sentences {
    sentence = "Ana w{at} {subject.words}{ending}"
    if presence != :added { before.push(sentence) }
    if presence != :cut {
      after.insert(if is_reversed { 0 } else { after.size }, sentence)
    }

    if presence == :added { named_anew.push(subject.label) }
  }

  // The barn has had all the new sentences from the start, and is unticked too.
  barn = "\nINT. BARN\n{after.join("")}"
  var earlier = Breakdown(in_a_hut(before.join("") + barn))
  earlier.catalog.add("coat", :costume)
  earlier.catalog.add("coat hook", :prop)
  earlier.catalog.add_name(1, "red parka")
  for _, edit item in earlier.catalog.items { item.left_out_of = [0, 1, 0] }

  revision = revise(earlier, Script.read("EXT. LAKE\nINT. HUT\n{after.join("")}{barn}"))
  sheets = report_on(revision.breakdown).sheets
  lifted = earlier.catalog.items.values().map(it => it.label).filter(it => named_anew.has(it))
  expect sheets[1].map(need => need.item.label) == lifted and sheets[2].is_empty()
  expect revision.named(:lifted_untick) == lifted.map(label => "{label} in scene 2")
}

// Lines that name Ana. `speaker` is the name above the speech, if hers is in it.
table LineOfAna | text: Str                | speaker: Str {
  shout         | "BEN\nAna!"              | ""
  glimpse       | "Ana."                   | ""
  bracket       | "BEN (to Ana)\nHello."   | ""
  mother        | "ANA'S MOTHER\nHello."   | "ANA'S MOTHER"
  speech        | "ANA\nHello."            | "ANA"
  continued     | "ANA (CONT'D)\nGoodbye." | "ANA"
  together      | "BEN & ANA\nHello."      | "ANA"
}

// Whether Ana's untick is lifted when the hut's lines are replaced.
fn lifts_anas_untick(before: Str, after: Str) -> Bool {
  var earlier = Breakdown(in_a_hut(before))
  earlier.catalog.add("Ana", :cast)
  earlier.catalog.items[1].left_out_of = [0]
  revision = revise(earlier, in_a_hut(after))
  expect revision.breakdown.catalog.items[1].is_unticked(0)
    == revision.named(:lifted_untick).is_empty()
  revision.named(:lifted_untick) == ["ANA in scene 1"]
}

test "however a scene named her, a speech lifts her untick just if that name had none there" (
  lines: List<LineOfAna>,
) {
  added = each(LineOfAna.mother, :speech, :continued, :together)
  before = lines.first_items(3).map(it => "{it.text}\n\n").join("")
  expect lifts_anas_untick(before, before + added.text)
    == not lines.first_items(3).any(it => it.speaker == added.speaker)
  expect not lifts_anas_untick(before, "{before}Rain falls.")
}

test lifts_anas_untick {
  "ANA (V.O.)\nHello.", "ANA (V.O.)\nHello.\n\nANA (O.S.)\nHelp!"   => false
  "ANA\nHello.", "ANA (V.O.)\nHello."                               => false
  "ANA (V.O.)\nHello.", "ANA\nHello."                               => true
  "ANA (O.S.)\nHello.", "ANA (O.S.)\nHello.\n\nANA (CONT'D)\nHelp!" => true
  "ANA\nHello.", "ANA\nHello.\n\nBEN (to Ana)\nHello."              => true
}

test "an untick against a stretch follows its scene, until a new sentence names the item" {
  var earlier = with_the_coat_worn()

  // It was unticked either after the stretch was added, or before.
  earlier.catalog.items[coat].set_needed(
    1,
    Reasons { is_held: each(true, false) },
    is_needed: false,
  )
  text = "EXT. SKY\nClouds.\n" + earlier.script.text()
  kept = revise(earlier, Script.read(text))
  (carried, held) = (kept.breakdown.catalog.items[coat], Reasons { is_held: true })
  expect kept.named(:lifted_untick) == []
    and not carried.is_needed(2, held)
    and carried.is_needed(1, held)
  flapping = revise(earlier, Script.read(text.replace("the ice.", "the ice. Her coat flaps.")))
  expect flapping.named(:lifted_untick) == ["Coat in scene 2"]
  expect not flapping.breakdown.catalog.items[coat].is_unticked(2)
}
