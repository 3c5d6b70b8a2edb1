// Finds the marks, unticks and Filmed boxes that a new draft may have made wrong. Only a person can
// tell whether a sentence still tears the coat, or only talks of it.
import ../breakdown { Breakdown }
import ../condition { Passage }
import ../cue { speakers_in }
import ../items { Catalog }
import ../mentions { Mention, find_mentions }
import ../scenes { Scene }
import ../stretches { held_items }
import ../wording { body_of, sentences_around }
import ../words { name_key }
import ./concerns { Concern, Warning }
import ./drafts { Drafts }

// Each word of its action and speech is in one of these old scenes.
pub spec fn has_words_only_from(scene: Scene, before: [Scene], sources: [Size]) -> Bool {
  every word in body_of(scene) {
    any from in sources { from < before.size and body_of(before[from]).has(word) }
  }
}

// An item's id, and a new scene where it's no longer to be unticked.
pub data Lift { item: Int, to: Size }

// Finds the unticks to lift, and warns of those that a new sentence lifts.
pub fn find_lifts(earlier: Breakdown, drafts: Drafts) -> (List<Lift>, List<Warning>) {
  outdated = outdated_unticks(earlier.catalog, drafts)
  warnings = outdated.map(lift => {
    label = earlier.catalog.items[lift.item].label
    Concern.lifted_untick.about("{label} in scene {drafts.after[lift.to].number}")
  })

  (outdated + overruled_unticks(earlier, drafts), warnings)
}

// Those whose scene now names the item in a new sentence.
fn outdated_unticks(catalog: Catalog, drafts: Drafts) -> List<Lift> {
  (old_mentions, new_mentions) =
    (find_mentions(drafts.before, catalog), find_mentions(drafts.after, catalog))
  var outdated = List<Lift>()
  for id, item in catalog.items {
    unticks = item.unticks_in_force()
    for to, origin in drafts.origins {
      // A join makes no new sentence.
      [from] = origin else continue
      if not unticks.any(it => it.scene == from) { continue }

      // A heading that cuts a sentence in two makes no new one, apart from itself.
      is_split = drafts.lineage_of(to).is_only_recut()
      mentions = new_mentions[to].filter(it => not is_split or it.passage.paragraph == 0)
      known = passages_naming(id, old_mentions[from])
      if any_is_new(passages_naming(id, mentions), known, drafts) {
        outdated.push(Lift { item: id, to })
      }
    }
  }

  outdated
}

// Those whose scene has been joined to one that needed the item.
fn overruled_unticks(earlier: Breakdown, drafts: Drafts) -> List<Lift> {
  catalog = earlier.catalog
  var overruled = List<Lift>()
  for to, origin in drafts.origins {
    if origin.size < 2 { continue }
    for from in origin {
      named = find_mentions([drafts.before[from]], catalog)[0].map(it => it.item)
      for id in catalog.needs(from, named, held_items(catalog, from, named, earlier.story)) {
        if origin.any(other => other != from and catalog.items[id].is_unticked(other)) {
          overruled.push(Lift { item: id, to })
        }
      }
    }
  }

  overruled
}

fn passages_naming(id: Int, mentions: [Mention]) -> List<Passage> {
  mentions.filter(it => it.item == id).map(it => it.passage)
}

// A name above a speech is only compared with others that were, since "ANA" reads as "Ana!" does.
fn any_is_new(passages: [Passage], known: [Passage], drafts: Drafts) -> Bool {
  sentences = known.flat_map(it => sentences_around(it, drafts.before))
  voices = known.filter_map(it => voice_at(it, drafts.before))
  passages.any(passage => match voice_at(passage, drafts.after) {
    some(now) => not voices.any(was => was.name == now.name and (was.is_seen or not now.is_seen))
    none => sentences_around(passage, drafts.after).any(it => not sentences.has(it))
  })
}

// A name above a speech. Someone who isn't seen is likely to be unticked for just that reason.
data Voice { name: Text, is_seen: Bool }

const off_screen: List<Text> = ["(VO", "(OS", "(OC", "(OFF"]

fn voice_at(passage: Passage, scenes: [Scene]) -> Voice? {
  paragraph = scenes[passage.scene].paragraphs[passage.paragraph]
  if paragraph.style != :cue { return none }
  cue = paragraph.text()
  speaker =
    try speakers_in(cue).first_where(it => it.start < passage.end and passage.start < it.end)
  plain = cue.replace(".", "").upper_ascii()
  Voice { name: name_key(speaker.name), is_seen: not off_screen.any(it => plain.contains(it)) }
}
