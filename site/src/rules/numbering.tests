// A dash stands for a scene that has no number.
fn numbered(given: Str) -> Text {
  number_scenes(given.split_text(" ").map(it => if it == "-" { none } else { Text(it) })).join(" ")
}

test numbered {
  "- - -"            => "1 2 3"
  "1 2 - 3 10"       => "1 2 2A 3 10"
  "10 - 11"          => "10 10A 11"
  "- 10 - 10A 11 11" => "A10 10 10B 10A 11 11A"
  "- - 1 - -"        => "A1 B1 1 1A 1B"
  "- A1 - 1"         => "B1 A1 1A 1"
  "1 2 1 -"          => "1 2 2A 2B"
  "2 - 2C - -"       => "2 2A 2C 2B 2D"
  "9 - 3 -"          => "9 9A 3 3A"
}

expect number_scenes([]) == []

test "the letters don't run out at Z" {
  expect numbered("7" + " -".repeat(28)).ends_with(" 7Y 7Z 7AA 7AB")
  expect numbered("- ".repeat(703) + "7").ends_with(" ZZ7 AAA7 7")
}
