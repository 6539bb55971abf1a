import test_tabs { css, open_tab }

with test_tabs

test "the page opens on Moroń's rectangle" {
  tab = open_tab("/")
  expect tab.texts(css(".sides text")) == ["18", "15", "7", "8", "14", "4", "10", "1", "9"]
  expect tab.texts(css(".stage .caption > *")) == ["9 squares", "66 × 64 in", "All different"]
}

test "every step fits a phone" {
  tab = open_tab("/")
  tab.resize(360, 740)
  tab.click("Keep offspring 3")
  for step in Room.all {
    tab.click(step.label)
    expect not tab.overflows_horizontally(css("html"))
  }
}

test "pressing things at random never breaks the page" {
  set_time_limit(120s)
  open_tab("/").run_random_steps(150)
}
