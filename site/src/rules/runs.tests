import ./condition { Passage }

fn mention(item: Int, start: Size, end: Size) -> Mention {
  Mention { item, passage: Passage { scene: 0, paragraph: 0, start, end } }
}

test "every word is in one run, even where two names overlap" {
  found = runs(6, [mention(1, 1, 3), mention(2, 2, 4)])
  expect found.map(run => "{run.start}-{run.end}:{run.mention?.item else 0}")
    == ["0-1:0", "1-3:1", "3-4:2", "4-6:0"]
}
