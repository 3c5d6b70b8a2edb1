// Makes screenplays, and rewrites them in any way. No word is used twice, so a test can tell just
// which words a mark is on.
import ../script { Script }

// With only two, scenes often share a heading.
pub type Place = hut | lake

// What comes before a word.
pub type Gap = space | comma | dash | sentence | paragraph | scene(Place)

// A position wraps around at the end of the draft.
pub type Length = Size where 1 <= it <= 4

pub type Edit =
  | write(at: u8, gap: Gap)
  | cut(at: u8, length: Length)
  | move(at: u8, length: Length, to: u8)
  | repunctuate(at: u8, gap: Gap)

pub type Draft { words: List<(Gap, Text)> = [], written: Int = 0 }

pub fn Draft.new(gaps: [Gap]) -> Draft {
  var draft = Draft {}
  for at, gap in gaps { draft.write(at, gap) }
  draft
}

fn Draft.write(edit self, at: Int, gap: Gap) {
  @words.insert(at, (gap, "w{@written}"))
  @written += 1
}

fn Draft.wrap(self, at: Int) -> Int { at % (@words.size + 1) }

fn Draft.cut(edit self, at: Int, length: Int) -> List<(Gap, Text)> {
  end = min(at + length, @words.size)
  removed = @words[at..end].list()
  @words.remove_range(at, end)
  removed
}

pub fn Draft.apply(edit self, change: Edit) {
  match change {
    :write(at, gap) => @write(@wrap(at), gap)
    :cut(at, length) => _ = @cut(@wrap(at), length)
    :move(at, length, to) => {
      moved = @cut(@wrap(at), length)
      start = @wrap(to)
      for offset, word in moved { @words.insert(start + offset, word) }
    }
    :repunctuate(at, gap) => {
      index = @wrap(at)
      if index < @words.size { @words[index].0 = gap }
    }
  }
}

pub fn Draft.script(self) -> Script {
  Script.read("INT. HUT\n" + @words.map(((gap, word)) => gap.text() + word).join(""))
}

fn Gap.text(self) -> Text {
  match self {
    :space => " "
    :comma => ", "
    :dash => " - "
    :sentence => ". "
    :paragraph => "\n\n"
    :scene(place) => "\n\nINT. {place.name}\n"
  }
}
