// Guesses that save some clicks. None of them marks anything until a person agrees.
import ./breakdown { place_in }
import ./condition { Kind, Passage }
import ./cue { speakers_in }
import ./flashbacks { goes_back_from }
import ./items { Catalog }
import ./mentions { Mention }
import ./scenes { Scene }
import ./words { name_key }

// The change that a word suggests, given its key.
pub table kind_suggested_by(word: Str) -> Kind? {
  "rips" or "ripped" or "ripping" or "tears" or "tearing" or "torn" => :torn
  "slashes" or "slashed" or "snags" or "snagged" => :torn
  "soaks" or "soaked" or "soaking" or "drenches" or "drenched" => :soaked
  "muddy" or "muddies" or "muddied"        => :muddied
  "bleeds" or "bloodied" or "bloodstained" => :bloodied
  "burns" or "burned" or "burnt" or "scorches" or "scorched" => :burnt
  "breaks" or "broken" or "cracks" or "cracked" or "snaps" => :broken
  "shatters" or "shattered" or "smashes" or "smashed" => :broken
  "destroys" or "destroyed" or "explodes" or "crushes" or "crushed" => :destroyed
  "dries" or "dried"                       => :dried
  "washes" or "washed" or "cleans" or "cleaned" => :cleaned
  else                                     => none
}

// The item that a change at these words most likely happens to. That's one that they name, or else
// the scene's nearest prop or costume.
pub fn likely_item(passage: Passage, mentions: [Mention], catalog: Catalog) -> Int? {
  nearest = mentions.min_by(mention => {
    is_thing = catalog.items[mention.item].category is :prop | :costume
    at = mention.passage
    paragraphs_away = (Int(at.paragraph) - passage.paragraph).abs()
    (not at.overlaps(passage), paragraphs_away, not is_thing, (Int(at.start) - passage.start).abs())
  })

  nearest?.item
}

// The names above the speeches, once each, apart from those that are highlighted already.
pub fn unmarked_speakers(scenes: [Scene], mentions: [List<Mention>]) -> List<Text> {
  var speakers = Map<Text, Text>()
  for scene in scenes {
    for index, paragraph in scene.paragraphs {
      if paragraph.style != :cue { continue }
      highlights = mentions[scene.index].map(it => it.passage).filter(it => it.paragraph == index)
      for speaker in speakers_in(paragraph.text()) {
        if highlights.any(it => it.start <= speaker.start and speaker.end <= it.end) { continue }
        speakers[name_key(speaker.name)] = speaker.name
      }
    }
  }

  speakers.values()
}

// The first flashback that still comes after the scene which it goes back from.
pub fn unplaced_flashback(scenes: [Scene], story: [Size]) -> Size? {
  for index in 0..scenes.size {
    present = goes_back_from(index, scenes) else continue
    if place_in(story, index) > place_in(story, present) { return index }
  }

  none
}
