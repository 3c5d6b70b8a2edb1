// Cuts a paragraph into the runs of words that are drawn plain and those that are highlighted.
import ./mentions { Mention }

// The words from `start` up to `end`.
pub data Run { key start: Size, end: Size, mention: Mention? }

// `mentions` are those in the paragraph, in reading order. A word that two share goes to the first.
pub fn runs(word_count: Size, mentions: [Mention]) -> List<Run> {
  var found = List<Run>(), start: Size = 0
  for mention in mentions {
    passage = mention.passage
    if start < passage.start { found.push(Run { start, end: passage.start, mention: none }) }
    found.push(Run { start: max(start, passage.start), end: passage.end, mention })
    start = passage.end
  }

  if start < word_count { found.push(Run { start, end: word_count, mention: none }) }
  found
}
