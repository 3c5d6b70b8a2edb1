fn texts(text: Str) -> List<Text> { split(text).0.map(word => word.text) }

expect texts("“Don’t touch O'Brien's café!”") == ["Don’t", "touch", "O'Brien", "s", "café"]
expect texts("the twins' 2 hats") == ["the", "twins", "2", "hats"]
expect phrase(split("(Mrs. Hale)").0) == "Mrs. Hale"

expect name_key(" WALKIE-TALKIE ") == name_key("walkie  talkie")
expect name_key("ZOË’S hat") == name_key("Zoe\u{308}'s hat")
expect name_key("red. Coat") != name_key("red coat")
expect name_key("?!") == ""

test "the words and what's between them make up the whole text" (text: Text) {
  (words, ending) = split(text)
  expect words.map(word => word.before + word.text).join("") + ending == text
}
