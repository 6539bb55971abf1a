import test_tabs { BrowserTab, css }
import ../rules/samples
import ./bred

with test_tabs

fn first_row(tab: BrowserTab, list: Str) -> List<Text> {
  tab.texts(css("{list} tbody tr:first-child td"))
}

test "a phone shows each piece's name, fabric and sizes whole" {
  set_time_limit(240s)
  tab = bred.first_pattern(samples.with_linen(90, 100))
  for width in [320, 375, 390] {
    tab.resize(width, 740)
    expect first_row(tab, ".cutting-list") == ["A", "Madder #1", "38¾ in", "38¼ in"]
    expect first_row(tab, ".border-list")
      == ["IL1, inner left", "Linen #4", "1½ × 34½ in", "1 × 34 in"]
    expect not tab.overflows_horizontally(css("html, .cutting-list, .border-list, tbody td"))
  }
}

test "the rows are cards on a phone, which can still be sorted, and a table on a desk or on paper" {
  set_time_limit(240s)
  tab = bred.first_pattern(samples.with_linen(90, 100))
  tab.resize(320, 740)
  tab.type(css(".cutting-list select"), "Cut square, ascending")
  expect first_row(tab, ".cutting-list") == ["I", "Madder #1", "2⅝ in", "2⅛ in"]
  expect not is_one_line(tab)
  tab.resize(1200, 740)
  expect is_one_line(tab)
  tab.resize(703, 1000)
  tab.set_printing(true)
  expect is_one_line(tab)
}

fn is_one_line(tab: BrowserTab) -> Bool {
  cells = tab.bounding_boxes(css(".border-list tbody tr:first-child td"))
  cells.all(it => it.y == cells[0].y)
}
