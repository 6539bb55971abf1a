import test_tabs { css, open_tab }

with test_tabs

test "the page opens on Moroń's rectangle" {
  tab = open_tab("/")
  expect tab.texts(css(".sides text")) == ["18", "15", "7", "8", "14", "4", "10", "1", "9"]
  expect tab.texts(css(".stage .caption > *")) == ["9 squares", "66 × 64 in", "All different"]
}
