// Makes two drafts that differ only in their headings, for the tests of split and joined scenes.
import ../condition { Passage }
import ../fixtures { with_a_torn_coat }
import ./generated_drafts { Place }
import ./revision { revise }
import ../scenes { read_scenes }
import ../script { Script }
import ../wording { passage_over, places_of }

// With so few, pieces often read alike. Some wrap, and some are set by what's above them.
pub table Line | text: Str {
  action       | "Ana rips the coat."
  wrapped      | "Ana rips the"
  paragraph    | "\nThe hut. The coat."
  cue          | "BEN"
  aside        | "(to the coat)"
}

// A scene of the new draft. Unless its heading has been put in, it began one in the old draft too.
pub data Piece { is_put_in: Bool, place: Place, line: Line, more: Line? }

pub fn script_of(pieces: [Piece], is_split: Bool) -> Script {
  var text = ""
  for at, piece in pieces {
    if is_split or at == 0 or not piece.is_put_in { text += "EXT. {piece.place.name}\n" }
    text += "{piece.line.text}\n{piece.more?.text else ""}\n".replace("\n\n", "\n")
  }

  Script.read(text)
}

// The old scene that each piece was in.
pub fn origins_of(pieces: [Piece]) -> List<Size> {
  List.filled_by(pieces.size, at => pieces[1..=at].count(piece => not piece.is_put_in))
}

pub fn places_below_headings(script: Script) -> List<Passage> {
  read_scenes(script).flat_map(places_of).filter(place => place.paragraph > 0)
}

// The two drafts differ only in their headings.
pub fn expect_marks_to_stay(before: Script, after: Script) {
  length = each(1, 3)
  (old_places, new_places) = (places_below_headings(before), places_below_headings(after))
  var tears = List<Passage>(), expected = List<Passage?>()
  for at in 0..old_places.size {
    passage = passage_over(old_places[at..].first_items(length)) else panic("it has a word")
    tears.push(passage)
    expected.push(passage_over(new_places[at..].first_items(passage.end - passage.start)))
  }

  revision = revise(with_a_torn_coat(before, tears), after)
  expect revision.named(:lost_mark) == []
  expect revision.breakdown.catalog.items[1].changes.map(it => some(it.passage)) == expected
}
