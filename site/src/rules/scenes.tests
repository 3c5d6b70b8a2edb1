fn numbers(text: Str) -> List<Text> { read_scenes(Script.read(text)).map(scene => scene.number) }

expect numbers("INT. A\nINT. B") == ["1", "2"]
expect numbers("4 INT. A\n4A INT. B") == ["4", "4A"]
expect numbers("2 INT. A\nINT. B\n7 INT. C") == ["2", "2A", "7"]

test "a scene is laid out as a screenplay, with its wrapped lines joined" {
  text = """
    3 int. hut - day
    Ana pulls on a red
       coat.

    BANG!
    The door flies open.

            ANA (cont'd)
        (quietly)
      Who's
      there?
    BEN
    ME!

    CUT TO:
    """
  paragraphs = read_scenes(Script.read(text))[0].paragraphs
  expect paragraphs.map(paragraph => "{paragraph.style.name}: {paragraph.text()}") == [
    "heading: INT. HUT - DAY",
    "action: Ana pulls on a red coat.",
    "action: BANG! The door flies open.",
    "cue: ANA (cont'd)",
    "aside: (quietly)",
    "speech: Who's there?",
    "cue: BEN",
    "speech: ME!",
    "transition: CUT TO:",
  ]
}

test "any text can be laid out" (lines: List<Text>) {
  expect read_scenes(Script.read("INT. HUT\n" + lines.join("\n"))).size >= 1
}

const sorts_of_line: List<Text> = [
  "",
  "Title: Thaw",
  "4 INT. HUT - DAY 4",
  "EXT. LAKE NIGHT #5#",
  "DREAM: INT. HALL",
  "INT",
  "Ana's red",
  "*very* 2 * 3*",
  "ANA",
  "BANG!",
  "(softly)",
  "CUT TO:",
  "* *",
]

type LineSort = Size where it < sorts_of_line.size

table Margin | text: Str {
  bare       | ""
  near       | " *"
  far        | "      *  "
  tab        | "\t*"
  no_break   | "\u{a0}*"
}

// The title and the scenes are all that a sheet takes from the text.
test "stars in the margin, on any lines, change neither the title nor any scene" (
  lines: List<(LineSort, Text?, Margin)>,
) {
  var plain = "", starred = ""
  for (sort, more, margin) in lines {
    line = sorts_of_line[sort] + (more else "").replace("\r", "\n")
    plain += "{line}\n"
    starred += "{line}{margin.text}\n"
  }

  expect read_scenes(Script.read(starred)) == read_scenes(Script.read(plain))
  expect Script.read(starred).title() == Script.read(plain).title()
}

const lines_around: List<Text> = ["", "Rain falls.", "ANA", "ANA\n(softly)", "ANA\nHo.", "CUT TO:"]

// The style that a line gets between each pair of those.
fn styles_anywhere(line: Str) -> List<Style> {
  lines_around.flat_map(above => lines_around.map(below => {
    paragraphs = read_scenes(Script.read("INT. HUT\n{above}\n{line}\n{below}"))[0].paragraphs
    paragraphs.first_where(it => it.text().contains(line))?.style else panic("no line is lost")
  }))
}

test "a line that calls a shot is action, wherever it stands" {
  shot = each("INSERT", "CLOSE ON", "ANGLE  ON", "BACK TO")
  rest = each("", ":", " - THE RINGS", "—RINGS", " NADIA (30)", " the rings.")
  expect styles_anywhere(shot + rest).all(style => style == :action)
}

test "a name, an aside or a speech that only looks like a shot isn't one" {
  (line, like) = each(
    ("INSERTER", "BEN"),
    ("CLOSE ONE", "BEN"),
    ("BACK TOM", "BEN"),
    ("(BACK TO BEN)", "(sighs)"),
    ("Back to work, you.", "Hello."),
  )
  expect styles_anywhere(line) == styles_anywhere(like)
}

table Piece  | written: Str                      | is_prose: Bool {
  age        | " (30)"                           | false
  extension  | " (cont'd)"                       | false
  nested     | " (on the phone (again), crying)" | false
  partner    | " & WILL"                         | false
  verb       | " steps"                          | true
  possessive | "'s"                              | true
  accent     | " à"                              | true
}

test "a line is a speaker's name only if its small letters are all in brackets" (
  pieces: List<Piece>,
) {
  line = "NADIA" + pieces.map(piece => Text(piece.written)).join("")
  like = if pieces.any(piece => piece.is_prose) { "She steps in." } else { "NADIA" }
  expect styles_anywhere(line) == styles_anywhere(like)
}

expect styles_anywhere("NADIA (V.O.) [filtered]") == styles_anywhere("NADIA")
