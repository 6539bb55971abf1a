import test_tabs { BrowserTab, css }
import ../rules/samples
import ./bred

with test_tabs

fn first_row(tab: BrowserTab, list: Str) -> List<Text> {
  tab.texts(css("{list} tbody tr:first-child td"))
}

test "a phone shows each piece's name, fabric and sizes whole" {
  set_time_limit(240s)
  tab = bred.first_pattern(samples.with_linen(90, 100))
  for width in [320, 375, 390] {
    tab.resize(width, 740)
    expect first_row(tab, ".cutting-list") == ["A", "Madder #1", "38¾ in", "38¼ in"]
    expect first_row(tab, ".border-list")
      == ["IL1, inner left", "Linen #4", "1½ × 34½ in", "1 × 34 in"]
    expect not tab.overflows_horizontally(css("html, .cutting-list, .border-list, tbody td"))
  }
}
