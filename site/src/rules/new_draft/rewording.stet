// Finds the marks, unticks and Filmed boxes that a new draft may have made wrong. Only a person can
// tell whether a sentence still tears the coat, or only talks of it.
import ../breakdown { Breakdown }
import ../condition { Passage }
import ../cue { speakers_in }
import ../items { Catalog }
import ../mentions { Mention, find_mentions }
import ../scenes { Scene, read_scenes }
import ../stretches { held_items }
import ../wording { body_of, sentences_around }
import ../words { name_key }
import ./drafts { Drafts }

// Describes each mark in `revised` whose sentence doesn't read as it did in `earlier`.
pub fn reworded_marks(earlier: Breakdown, revised: Breakdown) -> List<Text> {
  (before, after) = (read_scenes(earlier.script), read_scenes(revised.script))
  var reworded = List<Text>()
  for id, item in revised.catalog.items {
    known =
      earlier.catalog.items[id].changes.map(it => (it.kind, sentences_around(it.passage, before)))
    for change in item.changes {
      if known.has((change.kind, sentences_around(change.passage, after))) { continue }
      reworded.push(
        "{item.label} {change.kind.label()} in scene {after[change.passage.scene].number}"
      )
    }
  }

  reworded
}

// Names each of these new scenes, unless it reads as it did but for its number and the headings
// that have been put in or taken out.
pub fn rewritten_scenes(scenes: [Size], drafts: Drafts) -> List<Text> {
  claim every to in scenes {
    result.has("scene {drafts.after[to].number}")
      or has_words_only_from(drafts.after[to], drafts.before, drafts.origins[to])
  }

  scenes
    .filter(to => not (drafts.lineage_of(to)?.reads_as_it_did() else false))
    .map(to => "scene {drafts.after[to].number}")
}

// Each word of its action and speech is in one of these old scenes.
pub spec fn has_words_only_from(scene: Scene, before: [Scene], sources: [Size]) -> Bool {
  every word in body_of(scene) {
    any from in sources { from < before.size and body_of(before[from]).has(word) }
  }
}

// Each item's id with each new scene that it's unticked for, if that names it in a new sentence.
pub fn outdated_unticks(catalog: Catalog, drafts: Drafts) -> List<(Int, Size)> {
  (old_mentions, new_mentions) =
    (find_mentions(drafts.before, catalog), find_mentions(drafts.after, catalog))
  var outdated = List<(Int, Size)>()
  for id, item in catalog.items {
    unticks = item.unticks_in_force()
    for to, origin in drafts.origins {
      // A join makes no new sentence.
      [from] = origin else continue
      if not unticks.any(it => it.scene == from) { continue }

      // A heading that cuts a sentence in two makes no new one, apart from itself.
      is_split = drafts.lineage_of(to)?.is_only_recut() else false
      mentions = new_mentions[to].filter(it => not is_split or it.passage.paragraph == 0)
      known = passages_naming(id, old_mentions[from])
      if any_is_new(passages_naming(id, mentions), known, drafts) { outdated.push((id, to)) }
    }
  }

  outdated
}

// The same for each joined scene that has one part where the item is unticked, and another that
// needed it.
pub fn overruled_unticks(earlier: Breakdown, drafts: Drafts) -> List<(Int, Size)> {
  catalog = earlier.catalog
  var overruled = List<(Int, Size)>()
  for to, origin in drafts.origins {
    if origin.size < 2 { continue }
    for from in origin {
      named = find_mentions([drafts.before[from]], catalog)[0].map(it => it.item)
      for id in catalog.needs(from, named, held_items(catalog, from, named, earlier.story)) {
        if origin.any(other => other != from and catalog.items[id].is_unticked(other)) {
          overruled.push((id, to))
        }
      }
    }
  }

  overruled
}

fn passages_naming(id: Int, mentions: [Mention]) -> List<Passage> {
  mentions.filter(it => it.item == id).map(it => it.passage)
}

// A name above a speech is only compared with others that were, since "ANA" reads as "Ana!" does.
fn any_is_new(passages: [Passage], known: [Passage], drafts: Drafts) -> Bool {
  sentences = known.flat_map(it => sentences_around(it, drafts.before))
  voices = known.filter_map(it => voice_at(it, drafts.before))
  passages.any(passage => match voice_at(passage, drafts.after) {
    some(now) => not voices.any(was => was.name == now.name and (was.is_seen or not now.is_seen))
    none => sentences_around(passage, drafts.after).any(it => not sentences.has(it))
  })
}

// A name above a speech. Someone who isn't seen is likely to be unticked for just that reason.
data Voice { name: Text, is_seen: Bool }

const off_screen: List<Text> = ["(VO", "(OS", "(OC", "(OFF"]

fn voice_at(passage: Passage, scenes: [Scene]) -> Voice? {
  paragraph = scenes[passage.scene].paragraphs[passage.paragraph]
  if paragraph.style != :cue { return none }
  cue = paragraph.text()
  speaker =
    try speakers_in(cue).first_where(it => it.start < passage.end and passage.start < it.end)
  plain = cue.replace(".", "").upper_ascii()
  Voice { name: name_key(speaker.name), is_seen: not off_screen.any(it => plain.contains(it)) }
}
