import test_tabs { css, open_tab }
import ./steps { paste_screenplay }

with test_tabs

test "the page opens on a sample, split into its scenes and highlighted" {
  tab = open_tab("/")
  expect tab.texts(css("h1")) == ["THE LAST FERRY"]
  expect tab.texts(css(".scene-number")) == ["1", "2", "3", "4", "5", "6", "7", "8"]
  expect tab.texts(css("#scene-3 mark.prop")) == ["lantern", "envelope", "lamp"]
  expect tab.texts(css("#scene-2 .action > p"))[0]
    == "Rain, all at once. JUNE (70s) ties up for the night in a captain's cap. She doesn't turn round."
}

test "a line that's on no sheet is shown, even if it has the title in it" {
  tab = open_tab("/")
  paste_screenplay(tab, "RAIN\nOVER BLACK, RAIN soaks a coat.\nINT. CAVE")
  expect tab.texts(css(".front p")) == ["OVER BLACK, RAIN soaks a coat."]
}

test "each line above the first heading shows once, as the title or above the script" {
  (first, second) = (each("RAIN", "RAIN at sea"), each("RAIN", "More RAIN at sea"))
  tab = open_tab("/")
  paste_screenplay(tab, "\n{first}\n\n{second}\nby Ana\nINT. CAVE")
  expect tab.texts(css("h1, .front p")) == [first, second, "by Ana"]
}
