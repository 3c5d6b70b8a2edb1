import ./items { Category }
import ./scenes { read_scenes }
import ./script { Script }

// Makes an item of each name, and returns the words that mention them, each after its item's id.
fn found_in(action: Str, names: [Str], category: Category = :prop) -> List<Text> {
  var catalog = Catalog {}
  for name in names { catalog.add(name, category) }
  scenes = read_scenes(Script.read("INT. HUT\n{action}"))
  find_mentions(scenes, catalog)[0].map(mention => {
    at = mention.passage
    "{mention.item} {words.phrase(scenes[0].paragraphs[at.paragraph].words[at.start..at.end])}"
  })
}

test "a name is found in any case, and as a possessive, but not inside a word" {
  expect found_in("ANA eats Ana's banana.", ["Ana"]) == ["1 ANA", "1 Ana"]
}

test "a name is found across a line break, but not across a sentence's end" {
  expect found_in("A red\ncoat. She sees red. Coat off. Red", ["red coat"]) == ["1 red coat"]
}

test "Will isn't in every sentence that has a will, though the ferryman needs no capital" {
  expect found_in("Will will pay the ferryman.", ["WILL", "FERRYMAN"], category: :cast)
    == ["1 Will", "2 ferryman"]
  expect found_in("She reads the will.", ["WILL"]) == ["1 will"]
}

test "the longest name wins" {
  expect found_in("A coat hook, a red coat, a coat.", ["coat", "coat hook", "red coat"])
    == ["2 coat hook", "3 red coat", "1 coat"]
}

test "two names that only share a word are both found" {
  expect found_in("The front door key.", ["front door", "door key"])
    == ["1 front door", "2 door key"]
}

expect found_in("Nothing here.", []) == []

// With so few words, names often overlap. One word is inside another.
type Vocable = red | coat | coats
type Phrase = List<Vocable> where 1 <= it.size <= 3

test "a name is found wherever its words stand, unless that's inside a longer name" (
  names: [Phrase; 3],
  text: [Vocable; 8],
) {
  var catalog = Catalog {}, owners = List<Phrase>()
  for name in names {
    catalog.add(name.map(it => it.name).join(" "), :prop)
    if not owners.has(name) { owners.push(name) }
  }

  var standing = List<Mention>()
  for start in 0..text.size {
    for index, name in owners {
      if text[start..].first_items(name.size) != name { continue }
      passage = Passage { scene: 0, paragraph: 1, start, end: start + name.size }
      standing.push(Mention { item: index + 1, passage })
    }
  }

  outermost = standing.filter(one => not standing.any(other => {
    other != one
      and other.passage.start <= one.passage.start
      and one.passage.end <= other.passage.end
  }))

  action = text.map(it => it.name).join(each(" ", "-", "\n"))
  expect find_mentions(read_scenes(Script.read("INT. HUT\n{action}")), catalog) == [outermost]
}

test "a name counts in a heading, above a speech, in an aside and in dialogue" {
  expect found_in("HUT\n(to the hut)\nMy hut!", ["hut"]) == ["1 HUT", "1 HUT", "1 hut", "1 hut"]
}

test "a name is found where its line breaks at its hyphen" {
  expect found_in("She grabs the walkie-\ntalkie.", ["walkie-talkie"]) == ["1 walkie- talkie"]
}

// Word processors have hyphens and spaces of their own.
const joiners: List<Text> = [" ", "\u{a0}", "\t", "-", "\u{2010}", "\u{2011}"]
const wraps: List<Text> = ["", "\n", "  \r\n    ", "   *\n"]

test "a name is found however its words are joined and wrapped, but not across a dash" {
  (wrap, name) = (each(wraps), "walkie{each(joiners)}talkie")
  for joiner in joiners {
    expect found_in("A walkie{joiner}{wrap}talkie.", [name]).size == 1
  }

  for dash in [" - ", "--", "—"] { expect found_in("A walkie{dash}{wrap}talkie.", [name]) == [] }
}
