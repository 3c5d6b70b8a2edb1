// Small screenplays and ways to read them back, for the tests of new drafts to share.
import ../breakdown { Breakdown }
import ../condition { Change }
import ../scenes { read_scenes }
import ../script { Script }
import ../wording { keys_of, passage_over, places_of }
import ../words { phrase }
import ./generated_drafts { Length }

pub fn in_a_hut(action: Str) -> Script { Script.read("INT. HUT\n{action}") }

pub type Presence = in_both | cut | added

// Each scene has a heading of its own, and shares too few words to be taken for another.
pub fn rooms(ids: [Size]) -> Script { Script.read(ids.map(id => "INT. R{id}\nw{id}\n").join("")) }

// Marks each of these passages, none of them in a heading, as a change to an item of its own.
pub fn marked(script: Script, marks: [(u8, Length)]) -> Breakdown {
  var breakdown = Breakdown(script)
  places = read_scenes(script).flat_map(places_of).filter(place => place.paragraph > 0)
  if places.is_empty() { return breakdown }
  for index, (at, length) in marks {
    passage =
      passage_over(places[at % places.size..].first_items(length)) else panic("it has a word")
    breakdown.catalog.add("prop {index + 1}", :prop)
    breakdown.catalog.items[index + 1].mark(Change {
      passage,
      kind: :torn,
      is_permanent: index % 2 == 0,
    })
  }

  breakdown
}

// The words at which each change is marked.
pub fn marked_words(breakdown: Breakdown) -> List<Text> {
  scenes = read_scenes(breakdown.script)
  breakdown.catalog.items.values().flat_map(item => item.changes).map(change => {
    at = change.passage
    phrase(scenes[at.scene].paragraphs[at.paragraph].words[at.start..at.end])
  })
}

pub fn bodies_of(script: Script) -> List<List<Text>> {
  read_scenes(script).map(scene => keys_of(scene.paragraphs[1..]))
}

// The words of each run of two or more scenes.
pub fn long_runs_of(bodies: [List<Text>]) -> List<List<Text>> {
  var runs = List<List<Text>>()
  for start in 0..bodies.size {
    for end in start + 2..=bodies.size { runs.push(bodies[start..end].flatten()) }
  }

  runs
}
