test "a screenplay is split at its headings, whatever ends its lines" {
  lines: List<Text> = ["THAW", "", "INT. HUT - DAY", "Ice drips.", "EXT. LAKE - NIGHT"]
  script = Script.read(lines.join(each("\n", "\r\n", "\r")))
  expect script.front == ["THAW", ""]
  expect script.scenes == [["INT. HUT - DAY", "Ice drips."], ["EXT. LAKE - NIGHT"]]
  expect script.text() == lines.join("\n")
}

expect Script.read("").scenes.is_empty()
expect Script.read("A shopping list").scenes.is_empty()
expect Script.read("\u{feff}INT. HUT").scenes.size == 1

expect Script.read("\n  THAW\nby Ana\nINT. HUT").title() == "THAW"
expect Script.read("Title: Thaw\nINT. HUT").title() == "Thaw"
expect Script.read("FADE IN:\nINT. HUT").title() == "Untitled screenplay"
