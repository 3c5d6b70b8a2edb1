import test_tabs { css, open_tab }

with test_tabs

test "the page opens on a sample, split into its scenes and highlighted" {
  tab = open_tab("/")
  expect tab.texts(css("h1")) == ["THE LAST FERRY"]
  expect tab.texts(css(".scene-number")) == ["1", "2", "3", "4", "5", "6", "7", "8"]
  expect tab.texts(css("#scene-3 mark.prop")) == ["lantern", "envelope", "lamp"]
  expect tab.texts(css("#scene-2 .action > p"))[0]
    == "Rain, all at once. JUNE (70s) ties up for the night in a captain's cap. She doesn't turn round."
}
