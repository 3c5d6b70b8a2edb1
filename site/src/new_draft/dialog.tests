// The dialog where a new draft is written, and what other tabs do while it's open.
import test_tabs { css, open_tab }
import ../steps {
  begin_draft, highlight, open_shoot, open_thaw, paste_screenplay, progress, rewrite, shoot_text,
  show, toggle_filmed,
}

with test_tabs

test "edits aren't thrown away without asking" {
  tab = open_thaw()
  begin_draft(tab)
  tab.type("Screenplay text", "INT. CAR")
  tab.press("escape")
  tab.click("Keep editing")
  expect tab.value("Screenplay text") == "INT. CAR"
  tab.click("Cancel")
  tab.click("Discard")
  expect tab.count(css("dialog")) == 0 and tab.count(css(".scene")) == 4
}

const outdated = "The screenplay has been changed in another tab. This draft would take its place."

test "a draft that was begun before another tab's new screenplay warns that it would replace it" {
  tab = open_thaw()
  begin_draft(tab)
  paste_screenplay(open_tab("/"), "FROST\nINT. CAVE")
  expect tab.is_visible(outdated)
}

test "whatever another tab does while a draft is open, the draft keeps it or warns first" {
  tab = open_thaw()
  begin_draft(tab)
  other = open_tab("/")
  match each("highlight", "schedule", "revise") {
    "highlight" => highlight(other, 3, "coat", "Costume")
    "schedule" => {
      show(other, "Filming")
      other.click("By location")
    }
    else => rewrite(other, "ice", "bridge")
  }

  (theirs, has_warned) = (other.stored(:unsent, "breakdown"), tab.is_visible(outdated))
  tab.click("Use this draft")
  expect has_warned == (other.stored(:unsent, "breakdown") != theirs)
}

test "two tabs cross scenes off in turn, and a draft that's open in one loses none of them" {
  first = open_shoot()
  second = open_tab("/")
  toggle_filmed(first, [2])
  toggle_filmed(second, [3])
  begin_draft(first)
  first.type("Screenplay text", shoot_text().replace("1 INT.", "INT. BARN\n\n1 INT."))
  toggle_filmed(second, [4])
  first.click("Use this draft")
  for tab in [first, second] { expect progress(tab) == ("2 3 4", "3 of 6 filmed") }
}
