// What a new draft does with the changes that are marked.
import test_tabs { css }
import ../steps {
  all_sheets, filmed_as_written, highlight, mark_change, open_marked_thaw, open_shoot,
  open_shoot_with_cast, open_thaw, redraft, rewrite, show, tear_the_coat, warnings,
}

with test_tabs

test "a new draft keeps the marks that it can, and names the others" {
  tab = open_marked_thaw()
  redraft(tab, [("THAW", "INT. CAR"), ("drenches", "spares")])
  expect tab.texts(css("#scene-3 .note")) == ["Coat torn for good"] and tab.count(css(".note")) == 1
  expect tab.has_text(css(".toast"), "These marks went with their words: Coat soaked in scene 2.")
}

test "a tear that stays on the coat when the ripping is written out is named, to be checked" {
  tab = open_thaw()
  highlight(tab, 3, "coat", "Costume")
  mark_change(tab, 3, "coat")
  rewrite(tab, "A branch rips the coat.", "Ben folds a coat.")
  expect tab.texts(css(".note")) == ["Coat torn for good"]
  expect tab.screen()
    .contains("Check these marks, whose sentences have changed: Coat torn in scene 3.")
}

test "a mark moves with its sentence" {
  tab = open_shoot(filming: filmed_as_written)
  rewrite(tab, "rips the coat.", "rips the coat. Crows scatter.")
  rewrite(tab, "A branch rips the coat. Crows scatter.", "Crows scatter. A branch rips the coat.")
  expect warnings(tab) == []
  expect all_sheets(tab)[3] == "Coat intact → torn Gets torn for good in this scene."
  show(tab, "Script")
  expect tab.texts(css("#scene-3 .word.marked")) == ["rips"]
}

test "a mark on a heading that's taken out is reported, and one below it stays" {
  tab = open_shoot_with_cast()
  tear_the_coat(tab, 4, "WOODS")
  expect all_sheets(tab)[3].starts_with("Coat intact → torn ×2 ")
  rewrite(tab, "4 EXT. WOODS - DAY", "")
  expect all_sheets(tab)[2] == "BEN | Coat intact → torn Gets torn for good in this scene."
  expect warnings(tab) == ["These marks went with their words: Coat torn in scene 4."]
}
