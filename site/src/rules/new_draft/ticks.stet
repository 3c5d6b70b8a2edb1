// Carries ticks and unticks over to a new draft, and lifts the unticks that it has made wrong.
import ../breakdown { Breakdown }
import ../condition { Passage }
import ../cue { speakers_in }
import ../items { Catalog, Item, Untick }
import ../mentions { Mention, find_mentions }
import ../scenes { Scene }
import ../stretches { held_items }
import ../wording { sentences_around }
import ../words { name_key }
import ./concerns { Concern, Warning, lost_mark_count }
import ./drafts { Drafts }

// Returns the item with its ticks and unticks in the new draft. It's no longer unticked in the new
// scenes in `lifted_in`.
pub fn carry_ticks(item: Item, lifted_in: [Size], drafts: Drafts) -> Item {
  // Each new scene has the ticks of those that it comes from, and the unticks that aren't lifted.
  claim every to, origin in drafts.origins {
    result.added_to.has(to) == origin.any(from => item.added_to.has(from))
      and result.left_out_of.has(to)
        == (origin.any(from => item.left_out_of.has(from)) and not lifted_in.has(to))
      and result.taken_back_from.has(to)
        == (origin.any(from => item.taken_back_from.has(from)) and not lifted_in.has(to))
  }

  unticks = follow_unticks(item.unticks(), drafts)
  var carried = Item { ..item, added_to: drafts.follow(item.added_to) }
  carried.set_unticks(unticks.filter(it => not lifted_in.has(it.scene)))
  carried
}

fn follow_unticks(unticks: [Untick], drafts: Drafts) -> List<Untick> {
  claim every to, origin in drafts.origins {
    every beats_names: Bool {
      result.has(Untick { scene: to, beats_names })
        == origin.any(from => unticks.has(Untick { scene: from, beats_names }))
    }
  }

  unticks.flat_map(untick => drafts.successors(untick.scene)
    .map(scene => Untick { ..untick, scene }))
}

// An item's id, and a new scene where it's no longer to be unticked.
pub data Lift { item: Int, to: Size }

// Finds the unticks to lift, and warns of those that a new sentence lifts.
pub fn find_lifts(earlier: Breakdown, drafts: Drafts) -> (List<Lift>, List<Warning>) {
  claim lost_mark_count(result.1) == 0

  outdated = outdated_unticks(earlier.catalog, drafts)
  warnings = outdated.map(lift => {
    label = earlier.catalog.items[lift.item].label
    Concern.lifted_untick.about("{label} in scene {drafts.after[lift.to].number}")
  })

  (outdated + overruled_unticks(earlier, drafts), warnings)
}

// Those whose scene now names the item in a new sentence.
fn outdated_unticks(catalog: Catalog, drafts: Drafts) -> List<Lift> {
  (old_mentions, new_mentions) =
    (find_mentions(drafts.before, catalog), find_mentions(drafts.after, catalog))
  var outdated = List<Lift>()
  for id, item in catalog.items {
    unticks = item.unticks_in_force()
    for to, origin in drafts.origins {
      // A join makes no new sentence.
      [from] = origin else continue
      if not unticks.any(it => it.scene == from) { continue }

      // A heading that cuts a sentence in two makes no new one, apart from itself.
      is_split = drafts.lineage_of(to).is_only_recut()
      mentions = new_mentions[to].filter(it => not is_split or it.passage.paragraph == 0)
      known = passages_naming(id, old_mentions[from])
      if any_is_new(passages_naming(id, mentions), known, drafts) {
        outdated.push(Lift { item: id, to })
      }
    }
  }

  outdated
}

// Those whose scene has been joined to one that needed the item.
fn overruled_unticks(earlier: Breakdown, drafts: Drafts) -> List<Lift> {
  catalog = earlier.catalog
  var overruled = List<Lift>()
  for to, origin in drafts.origins {
    if origin.size < 2 { continue }
    for from in origin {
      named = find_mentions([drafts.before[from]], catalog)[0].map(it => it.item)
      for id in catalog.needs(from, named, held_items(catalog, from, named, earlier.story)) {
        if origin.any(other => other != from and catalog.items[id].is_unticked(other)) {
          overruled.push(Lift { item: id, to })
        }
      }
    }
  }

  overruled
}

fn passages_naming(id: Int, mentions: [Mention]) -> List<Passage> {
  mentions.filter(it => it.item == id).map(it => it.passage)
}

// A name above a speech is only compared with others that were, since "ANA" reads as "Ana!" does.
fn any_is_new(passages: [Passage], known: [Passage], drafts: Drafts) -> Bool {
  sentences = known.flat_map(it => sentences_around(it, drafts.before))
  voices = known.filter_map(it => voice_at(it, drafts.before))
  passages.any(passage => match voice_at(passage, drafts.after) {
    some(now) => not voices.any(was => was.name == now.name and (was.is_seen or not now.is_seen))
    none => sentences_around(passage, drafts.after).any(it => not sentences.has(it))
  })
}

// A name above a speech. Someone who isn't seen is likely to be unticked for just that reason.
data Voice { name: Text, is_seen: Bool }

const off_screen: List<Text> = ["(VO", "(OS", "(OC", "(OFF"]

fn voice_at(passage: Passage, scenes: [Scene]) -> Voice? {
  paragraph = scenes[passage.scene].paragraphs[passage.paragraph]
  if paragraph.style != :cue { return none }
  cue = paragraph.text()
  speaker =
    try speakers_in(cue).first_where(it => it.start < passage.end and passage.start < it.end)
  plain = cue.replace(".", "").upper_ascii()
  Voice { name: name_key(speaker.name), is_seen: not off_screen.any(it => plain.contains(it)) }
}
