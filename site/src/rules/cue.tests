fn names(cue: Str) -> List<Text> { speakers_in(cue).map(it => "{it.start} {it.name}") }

expect names("NADIA (to Will) AND WILL") == ["0 NADIA", "4 WILL"]
expect names("NADIA & / AND") == ["0 NADIA"]
expect names("[ANNOUNCER]") == ["0 [ANNOUNCER]"]

test "in any cue, each name begins at the word that's given for it" (parts: List<Text>) {
  cue = parts.join(each(" AND ", "/"))
  (all, _) = words.split(cue)
  expect speakers_in(cue).all(it => all[it.start].key == words.split(it.name).0[0].key)
}
