// Two drafts of a screenplay, and which old scenes each new one comes from. Throughout this folder,
// `from` is a scene's index in the old draft, and `to` is one in the new.
import ../scenes { Scene }
import ../wording { body_of, keys_of }

// The old scenes that a new one comes from. There are none if it's new, and several if the headings
// between them have been taken out.
pub type Origin = List<Size>

// `origins` has an entry for each scene in `after`. The pieces of a scene that's been split stand
// in a row, and all come from it.
pub data Drafts { before: List<Scene>, after: List<Scene>, origins: List<Origin> }

// Some new scene comes from this old one.
pub fn Drafts.survives(self, from: Size) -> Bool { @origins.any(origin => origin.has(from)) }

// The new scenes that come from an old one.
pub fn Drafts.successors(self, from: Size) -> List<Size> {
  claim every to: Size {
    result.has(to) == (to < @origins.size and @origins[to].has(from))
  }

  claim result.size == @origins.count(origin => origin.has(from))

  var found = List<Size>()
  for to, origin in @origins {
    if origin.has(from) { found.push(to) }
  }

  found
}

// The same for several old scenes, in their order.
pub fn Drafts.follow(self, scenes: [Size]) -> List<Size> {
  claim every to: Size {
    result.has(to) == (to < @origins.size and @origins[to].any(from => scenes.has(from)))
  }

  scenes.flat_map(from => @successors(from))
}

// What has become of an old scene: nothing, one scene, or its pieces.
pub fn Drafts.pieces_of(self, from: Size) -> List<Scene> {
  claim every to, origin in @origins {
    if origin.has(from) { result.has(@after[to]) }
  }

  @successors(from).map(to => @after[to])
}

// Old scenes, and all that has become of them. Several `parts` have been joined, and several
// `pieces` have been split from one.
pub data Lineage { parts: List<Scene>, pieces: List<Scene> }

pub fn Drafts.lineage_of(self, to: Size) -> Lineage {
  require not @origins[to].is_empty()

  origin = @origins[to]
  Lineage { parts: origin.map(from => @before[from]), pieces: @pieces_of(origin[0]) }
}

fn Lineage.keeps_its_body(self) -> Bool { @pieces.flat_map(body_of) == @parts.flat_map(body_of) }

// Headings have been put in or taken out, and no other word has changed. It takes the very same
// first heading, because pairing only looks for a split or a join under that.
pub fn Lineage.is_only_recut(self) -> Bool {
  (@parts.size > 1 or @pieces.size > 1)
    and @pieces[0].heading.text == @parts[0].heading.text
    and @keeps_its_body()
}

// There's nothing new to film, whether or not it's been recut. Here only the heading's words count,
// because nobody needs to check a scene for a new dash.
pub fn Lineage.reads_as_it_did(self) -> Bool {
  claim if result {
    every piece in @pieces {
      every word in body_of(piece) {
        any part in @parts { body_of(part).has(word) }
      }
    }
  }

  keys_of(@pieces[0].paragraphs[..1]) == keys_of(@parts[0].paragraphs[..1]) and @keeps_its_body()
}
