// Guesses that save some clicks. None of them marks anything until a person agrees.
import ./condition { Kind, Passage }
import ./items { Catalog }
import ./mentions { Mention }

// The change that a word suggests, given its key.
pub table kind_suggested_by(word: Str) -> Kind? {
  "rips" or "ripped" or "ripping" or "tears" or "tearing" or "torn" => :torn
  "slashes" or "slashed" or "snags" or "snagged" => :torn
  "soaks" or "soaked" or "soaking" or "drenches" or "drenched" => :soaked
  "muddy" or "muddies" or "muddied"        => :muddied
  "bleeds" or "bloodied" or "bloodstained" => :bloodied
  "burns" or "burned" or "burnt" or "scorches" or "scorched" => :burnt
  "breaks" or "broken" or "cracks" or "cracked" or "snaps" => :broken
  "shatters" or "shattered" or "smashes" or "smashed" => :broken
  "destroys" or "destroyed" or "explodes" or "crushes" or "crushed" => :destroyed
  "dries" or "dried" or "washes" or "washed" or "cleans" or "cleaned" => :cleaned
  else                                     => none
}

// The item that a change at these words most likely happens to. That's one that they name, or else
// the scene's nearest prop or costume.
pub fn likely_item(passage: Passage, mentions: [Mention], catalog: Catalog) -> Int? {
  nearest = mentions.min_by(mention => {
    is_thing = catalog.items[mention.item].category is :prop | :costume
    at = mention.passage
    paragraphs_away = (Int(at.paragraph) - passage.paragraph).abs()
    (not at.overlaps(passage), paragraphs_away, not is_thing, (Int(at.start) - passage.start).abs())
  })

  nearest?.item
}
