import test_tabs { css, open_tab }

with test_tabs

test "the page opens on the courtyard" {
  tab = open_tab("/")
  expect tab.is_visible("Notes on the Clothesline") and tab.is_visible(css(".stage"))
}
