import test_tabs { css }
import ../rules/samples
import ../rules/sizing { Sizing }
import ./bred

with test_tabs

const king_size = Sizing { ruler: :inches, longest: 864, smallest: 4, allowance: 2 }

test "two half-inch pieces of a king-size quilt don't have their letters on top of each other" {
  set_time_limit(120s)
  tab = bred.pattern_of(samples.twin_specks(), king_size)
  k = tab.bounding_box(css(".scale-plan text", text: "K"))
  expect not k.overlaps(tab.bounding_box(css(".scale-plan text", text: "L")))
}
