fn heading_of(line: Str) -> Heading { Heading.read(line) else panic("it should be a heading") }

test "a heading gives its setting, its location and whether it's dark" {
  expect heading_of("  ext. Cliff  path - dusk") == Heading {
    number: none,
    text: "EXT. CLIFF PATH - DUSK",
    setting: :exterior,
    location: "CLIFF PATH",
    is_night: true,
  }

  expect not heading_of("INT. NIGHT CLUB - DAY").is_night
  expect heading_of("INT CAFÉ—NIGHT (FLASHBACK)").location == "CAFÉ"
  expect heading_of("INT.DRIVE-IN").location == "DRIVE-IN"
  expect heading_of(".A dream").setting == :unstated
}

test "a scene can be both inside and out" {
  heading = heading_of(each("INT./EXT. CAR", "INT/EXT CAR", "I/E. CAR", "EXT. / INT. CAR"))
  expect heading.setting == :both and heading.location == "CAR"
}

test "a scene's own number is taken out of its heading" {
  heading = heading_of(each("12A  INT. BARN   12A", "12A. INT. BARN", "INT. BARN #12A#"))
  expect heading.number == "12A" and heading.text == "INT. BARN"
  expect heading_of("INT. ROOM 12").text == "INT. ROOM 12"
}

test "a line that only looks like a heading isn't one" {
  line = each(
    "",
    "INTO THE WOODS",
    "EXTRA",
    "Interior design bores me.",
    "interior. She goes.",
    "...and then",
    ".45 shells litter the floor.",
    "12 monkeys",
    "INTERCUT - PHONE CALL",
  )
  expect Heading.read(line) is none
}

test "any line can be read" (start: Text, rest: Text) {
  _ = Heading.read(start + rest)
  expect Heading.read("INT. A{rest}") is not none
}

const lead_in_words: List<Text> = ["FLASHBACK", "FLASH  FORWARD", "Dream", "DREAM SEQUENCE"]
const separators: List<Text> = [" - ", "-", " -- ", " – ", "—", ": ", ":", "\t: "]

test "a flashback or a dream keeps its words, and takes all else from the heading after them" {
  ordinary = each("INT. NIGHT CLUB - DAY", "ext. pier—dusk", "I/E CAR", "INTERIOR HALL", ".A void")
  numbered = each("%", "2 % 2", "12A. %", "% #7#")
  plain = heading_of(numbered.replace("%", ordinary))
  for lead_in in lead_in_words.flat_map(word => separators.map(separator => word + separator)) {
    shown = unicode.words(lead_in.upper_ascii() + plain.text).map(word => Text(word)).join(" ")
    expect Heading.read(numbered.replace("%", lead_in + ordinary))
      == Heading { ..plain, text: shown }
    expect Heading.read(lead_in + numbered.replace("%", ordinary))
      == Heading { ..plain, text: shown }
  }
}

test "a flashback or a dream is no heading without a dash or a colon, and a heading after that" {
  for word in lead_in_words {
    expect Heading.read("{word} INT. HALL") is none and Heading.read("END {word}") is none
    for separator in separators {
      for rest in ["", "INTO THE PAST", "interior design is her life."] {
        expect Heading.read("{word}{separator}{rest}") is none
      }

      expect Heading.read("{word}S{separator}INT. HALL") is none
    }
  }
}

test "a nightclub by day isn't a night scene" {
  expect not heading_of("INT. HOTEL - NIGHTCLUB - DAY").is_night
}

test "with any dashes, a heading is dark by its hour, and its location is its first place" {
  (dash, room) = (each(" - ", " -- ", " – ", "—"), each("BAR", "NIGHTCLUB", "KNIGHT'S HALL"))
  opening = each("INT. ", "INT {dash}")
  dark = ["NIGHT", "NIGHT.", "MIDNIGHT", "NIGHTTIME", "NIGHTFALL", "THAT EVENING", "DUSK (1962)"]
  for hour in dark[..] + ["DAY", "DAWN", "A FORTNIGHT LATER", "DAY (NIGHTMARE)"] {
    heading = heading_of("{opening}HOTEL{dash}{room}{dash}{hour}")
    expect heading.is_night == dark.has(hour) and heading.location == "HOTEL"
  }
}

test "any number, lead-in, setting and star go together, and each gives its own part of the heading" {
  (numbered, number): (Str, Text?) = each(
    ("%", none),
    ("3 %", "3"),
    ("3) %", "3"),
    ("3) %  3)", "3"),
    ("3a %", "3A"),
    ("3a. %", "3A"),
    ("3a % 3a", "3A"),
    ("3a % 3A", "3A"),
    ("a3) %", "A3"),
    ("SCENE 3 - %", "3"),
    ("SCENE  3: %", "3"),
    ("Scene 12b—%", "12B"),
  )
  openings: List<(Text, Setting)> = [
    ("INT. ", :interior), ("INT—", :interior), ("EXT–", :exterior), ("EXT— ", :exterior),
    ("INT./EXT—", :both), ("EST. ", :exterior), ("EST.", :exterior),
  ]
  for (opening, setting) in openings {
    rest = "{opening}ÉCOLE - NIGHT"
    for (lead_in, star) in [("", ""), ("", " *"), ("FLASHBACK - ", ""), ("DREAM: ", "\t*")] {
      heading = Heading { number, text: lead_in + rest, setting, location: "ÉCOLE", is_night: true }
      expect Heading.read(numbered.replace("%", lead_in + rest) + star) == heading
      expect Heading.read(lead_in + numbered.replace("%", rest) + star) == heading
    }
  }
}

test "no number or lead-in makes a heading of a line that only looks like one" {
  line = each(
    "EST. 1920",
    "EST.",
    "EST TOWN",
    "Est. town",
    "EST. by her father",
    "ESTATE - DAY",
    "INT-HUT",
    "INT—",
    "int—hut",
    "EXT—what?",
    "int/ext—car",
    "INTO—THE WOODS",
    "is her favorite.",
    "",
  )
  for before in ["", "3) ", "3a ", "SCENE 3 - ", "SCENE 3: ", "FLASHBACK - "] {
    expect Heading.read(before + line) is none
  }
}

expect Heading.read("SCENE ONE - INT. HALL") is none and Heading.read("A) INT. HALL") is none
expect heading_of("SCENE 3 - INT. ROOM 3").text == "INT. ROOM 3"
