import ./scenes { read_scenes }

// A saved mark counts scenes, paragraphs and words. If this test fails, the marks that people have
// saved would move, so Breakdown needs a new version before the answer here may change.
test "version 3 counts a screenplay's words as it always has" {
  text = """
    FADE IN:
    4 INT. O'NEILL'S BAR - DAY 4 *
    Zoë's walkie-talkie doesn’t  *
    work. It's 3.30, at no_5.
     *
    BEN (30) comes in.

    ZOË & BEN (V.O.)
    (together)
    The twins' rock'n'roll
    hats!
    INSERT - A HAT
    CUT TO:
    FLASHBACK - 5 EXT. PIER
    McCOY
    Hello.
    .A DREAM #6#
    SCENE 7 - INT—HUT
    EST. 1920
    7a) EST. TOWN
    """
  counted = read_scenes(Script.read(text)).map(scene => {
    scene.paragraphs.map(paragraph => paragraph.words.map(word => word.text).join("|"))
  })

  expect counted == [
    [
      "INT|O'NEILL|S|BAR|DAY",
      "Zoë|s|walkie|talkie|doesn’t|work|It|s|3|30|at|no|5",
      "BEN|30|comes|in",
      "ZOË|BEN|V|O",
      "together",
      "The|twins|rock'n|roll|hats",
      "INSERT|A|HAT",
      "CUT|TO",
    ],
    ["FLASHBACK|EXT|PIER", "McCOY|Hello"],
    ["A|DREAM"],
    ["INT|HUT", "EST|1920"],
    ["EST|TOWN"],
  ]
}
