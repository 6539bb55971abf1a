import test_tabs { BrowserTab, css }
import ../rules/samples
import ./visits { first_pattern, put_on_paper }

with test_tabs

fn first_row(tab: BrowserTab, list: Str) -> List<Text> {
  tab.texts(css("{list} tbody tr:first-child td"))
}

test "a phone shows each piece's name, fabric and sizes whole" {
  set_time_limit(240s)
  tab = first_pattern(samples.with_linen(90, 100))
  for width in [320, 375, 390] {
    tab.resize(width, 740)
    expect first_row(tab, ".cutting-list") == ["A", "Madder #1", "38¾ in", "38¼ in"]
    expect first_row(tab, ".border-list")
      == ["IL1, inner left", "Linen #4", "1½ × 34½ in", "1 × 34 in"]
    expect not tab.overflows_horizontally(css("html, .cutting-list, .border-list, tbody td"))
  }
}

test "the rows are cards on a phone, which can still be sorted, and a table on a desk or on paper" {
  set_time_limit(240s)
  tab = first_pattern(samples.with_linen(90, 100))
  tab.resize(320, 740)
  tab.type(css(".cutting-list select"), "Cut square, ascending")
  expect first_row(tab, ".cutting-list") == ["I", "Madder #1", "2⅝ in", "2⅛ in"]
  expect not is_one_line(tab)
  tab.resize(1200, 740)
  expect is_one_line(tab)
  put_on_paper(tab)
  expect is_one_line(tab)
}

fn is_one_line(tab: BrowserTab) -> Bool {
  cells = tab.bounding_boxes(css(".border-list tbody tr:first-child td"))
  cells.all(it => it.y == cells[0].y)
}

fn names_in(tab: BrowserTab, list: Str) -> Text {
  tab.texts(css("{list} .piece")).map(it => it.cut(',').0).join(" ")
}

test "each list is sorted by itself, and ties keep the order of the quilt's own pieces" {
  set_time_limit(240s)
  tab = first_pattern(samples.with_linen(90, 100))
  tab.resize(390, 740)
  tab.type(css(".border-list select"), "Cut strip, descending")
  inner = "IL1 IL2 IR1 IR2 IT1 IT2 IB1 IB2"
  expect names_in(tab, ".border-list") == "R1 R2 L1 L2 T1 T2 T3 B1 B2 B3 {inner}"
  expect names_in(tab, ".cutting-list") == "A B C D E F G H I"
  tab.type(css(".border-list select"), "Default order")
  expect names_in(tab, ".border-list") == "{inner} L1 L2 R1 R2 T1 T2 T3 B1 B2 B3"
  tab.type(css(".cutting-list select"), "Fabric, ascending")
  expect names_in(tab, ".cutting-list") == "F D A I B H G C E"
}
