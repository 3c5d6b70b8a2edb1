// Finds the marks, unticks and Filmed boxes that a new draft may have made wrong. Only a person can
// tell whether a sentence still tears the coat, or only talks of it.
import ../breakdown { Breakdown }
import ../condition { Passage }
import ../cue { speakers_in }
import ../items { Catalog }
import ../mentions { Mention, find_mentions }
import ./pairing { Origin, is_only_recut, pieces_of }
import ../scenes { Scene, read_scenes }
import ../stretches { held_items }
import ../wording { body_of, keys_of, sentences_around }
import ../words { name_key }

// Describes each mark in `revised` whose sentence doesn't read as it did in `earlier`.
pub fn reworded_marks(earlier: Breakdown, revised: Breakdown) -> List<Text> {
  (before, after) = (read_scenes(earlier.script), read_scenes(revised.script))
  var reworded = List<Text>()
  for id, item in revised.catalog.items {
    known =
      earlier.catalog.items[id].changes.map(it => (it.kind, sentences_around(it.passage, before)))
    for change in item.changes {
      if known.has((change.kind, sentences_around(change.passage, after))) { continue }
      reworded.push(
        "{item.label} {change.kind.label()} in scene {after[change.passage.scene].number}"
      )
    }
  }

  reworded
}

// Names each of these new scenes, unless it reads as it did but for its number and the headings
// that have been put in or taken out.
pub fn rewritten_scenes(
  scenes: [Size],
  before: [Scene],
  after: [Scene],
  origins: [Origin],
) -> List<Text> {
  claim every to in scenes {
    result.has("scene {after[to].number}") or has_words_only_from(after[to], before, origins[to])
  }

  scenes
    .filter(to => not reads_as_it_did(to, before, after, origins))
    .map(to => "scene {after[to].number}")
}

fn reads_as_it_did(to: Size, before: [Scene], after: [Scene], origins: [Origin]) -> Bool {
  claim if result { has_words_only_from(after[to], before, origins[to]) }

  from = origins[to].first() else return false
  (parts, pieces) = (origins[to].map(it => before[it]), pieces_of(from, origins, after))
  prove every word in body_of(after[to]) { pieces.flat_map(body_of).has(word) }
  prove every word in parts.flat_map(body_of) {
    any part in parts { body_of(part).has(word) }
  }

  keys_of(pieces[0].paragraphs[..1]) == keys_of(parts[0].paragraphs[..1])
    and pieces.flat_map(body_of) == parts.flat_map(body_of)
}

// Each word of its action and speech is in one of these old scenes.
pub spec fn has_words_only_from(scene: Scene, before: [Scene], sources: [Size]) -> Bool {
  every word in body_of(scene) {
    any from in sources { from < before.size and body_of(before[from]).has(word) }
  }
}

// Each item's id with each new scene that it's unticked for, if that names it in a new sentence.
pub fn outdated_unticks(
  catalog: Catalog,
  before: [Scene],
  after: [Scene],
  origins: [Origin],
) -> List<(Int, Size)> {
  (old_mentions, new_mentions) = (find_mentions(before, catalog), find_mentions(after, catalog))
  var outdated = List<(Int, Size)>()
  for id, item in catalog.items {
    unticks = item.unticks_in_force()
    for to, origin in origins {
      // A join makes no new sentence.
      [from] = origin else continue
      if not unticks.any(it => it.scene == from) { continue }

      // A heading that cuts a sentence in two makes no new one, apart from itself.
      is_split = is_only_recut([before[from]], pieces_of(from, origins, after))
      mentions = new_mentions[to].filter(it => not is_split or it.passage.paragraph == 0)
      known = passages_naming(id, old_mentions[from])
      if any_is_new(passages_naming(id, mentions), known, before, after) { outdated.push((id, to)) }
    }
  }

  outdated
}

// The same for each joined scene that has one part where the item is unticked, and another that
// needed it.
pub fn overruled_unticks(
  earlier: Breakdown,
  before: [Scene],
  origins: [Origin],
) -> List<(Int, Size)> {
  catalog = earlier.catalog
  var overruled = List<(Int, Size)>()
  for to, origin in origins {
    if origin.size < 2 { continue }
    for from in origin {
      named = find_mentions([before[from]], catalog)[0].map(it => it.item)
      for id in catalog.needs(from, named, held_items(catalog, from, named, earlier.story)) {
        if origin.any(other => other != from and catalog.items[id].is_unticked(other)) {
          overruled.push((id, to))
        }
      }
    }
  }

  overruled
}

fn passages_naming(id: Int, mentions: [Mention]) -> List<Passage> {
  mentions.filter(it => it.item == id).map(it => it.passage)
}

// A name above a speech is only compared with others that were, since "ANA" reads as "Ana!" does.
fn any_is_new(passages: [Passage], known: [Passage], before: [Scene], after: [Scene]) -> Bool {
  sentences = known.flat_map(it => sentences_around(it, before))
  voices = known.filter_map(it => voice_at(it, before))
  passages.any(passage => match voice_at(passage, after) {
    some(now) => not voices.any(was => was.name == now.name and (was.is_seen or not now.is_seen))
    none => sentences_around(passage, after).any(it => not sentences.has(it))
  })
}

// A name above a speech. Someone who isn't seen is likely to be unticked for just that reason.
data Voice { name: Text, is_seen: Bool }

const off_screen: List<Text> = ["(VO", "(OS", "(OC", "(OFF"]

fn voice_at(passage: Passage, scenes: [Scene]) -> Voice? {
  paragraph = scenes[passage.scene].paragraphs[passage.paragraph]
  if paragraph.style != :cue { return none }
  cue = paragraph.text()
  speaker =
    try speakers_in(cue).first_where(it => it.start < passage.end and passage.start < it.end)
  plain = cue.replace(".", "").upper_ascii()
  Voice { name: name_key(speaker.name), is_seen: not off_screen.any(it => plain.contains(it)) }
}
