import test_tabs { BrowserTab, css }
import ../rules/quilt { Quilt }
import ../rules/samples
import ../rules/tape { marks_in }
import ./bred { Bred }
import ./reading { border_cells, cells, tally }
import ./visits { first_pattern, open_exact, open_pattern, pattern_of, put_on_paper }

with test_tabs

fn listed(tab: BrowserTab, column: Int) -> Text { cells(tab, column).join(", ") }

test "the cutting list has every piece, with its fabric and a quarter inch all around" {
  tab = open_pattern()
  expect listed(tab, 1) == "A, B, C, D, E, F, G, H, I"
  expect listed(tab, 2)
    == "Madder #1, Midnight #2, Ochre #3, Linen #4, Spruce #5, Blush #6, Ochre #3, Midnight #2, Madder #1"
  expect listed(tab, 3) == "36½ in, 30½ in, 28½ in, 20½ in, 18½ in, 16½ in, 14½ in, 8½ in, 2½ in"
  expect listed(tab, 4) == "36 in, 30 in, 28 in, 20 in, 18 in, 16 in, 14 in, 8 in, 2 in"
  expect tab.attribute(css(".cutting-list tbody tr:nth-child(3) rect"), "fill") == "url(#fabric-2)"
}

test "the list follows the size, the allowance and the ruler" {
  tab = open_pattern()
  tab.type("Units", "Centimeters")
  tab.type("Longest side, at most", "100 cm")
  tab.type("Seam allowance", "0.7 cm")
  expect listed(tab, 3)
    == "55.4 cm, 46.4 cm, 43.4 cm, 31.4 cm, 28.4 cm, 25.4 cm, 22.4 cm, 13.4 cm, 4.4 cm"
}

test "a bred quilt's size and cutting list are those of its picture" {
  set_time_limit(240s)
  Bred { tab, is_metric, pieces: wanted, .. } = bred.each_pattern()
  ordered = wanted.sorted_by(it => it.letter[..])
  expect listed(tab, 1) == ordered.map(it => it.letter).join(", ")
  expect listed(tab, 2) == ordered.map(it => bred.titles[it.slot]).join(", ")
  (cut, finished) = (cells(tab, 3), cells(tab, 4))
  expect cut.map(it => marks_in(it)) == ordered.map(it => it.cut)
  expect finished.map(it => marks_in(it)) == ordered.map(it => it.side)
  symbol = if is_metric { " cm" } else { " in" }
  expect (cut + finished).all(it => it.ends_with(symbol))

  size = tab.texts(css(".pattern .size"))[0]
  (width, some(height)) = size.cut_text(" × ") else panic("a size has two lengths")
  expect wanted.map(it => it.left + it.side).max() == marks_in(width + symbol)
  expect wanted.map(it => it.top + it.side).max() == marks_in(height)
}

test "each part of a border is listed as it's cut, and as it finishes" {
  tab = open_exact("70 in", "90 in")
  expect tally(tab, 3) == "2 of 10⅜ × 34½ in, 2 of 10½ × 34½ in, 6 of 1½ × 30½ in"
  expect tally(tab, 4) == "2 of 9⅞ × 34 in, 2 of 10 × 34 in, 6 of 1 × 30 in"
}

test "an exact quilt that its squares fill lists no borders" {
  tab = open_exact("64 in", "66 in")
  expect tab.has_text(css(".unit"), "each unit is 2 in.") and tab.count(css(".part")) == 0
  expect not tab.is_visible(css(".border-list")) and tab.count(css(".steps li")) == 10
  tab.type("Width", "66 in")
  expect tally(tab, 3) == "4 of 1½ × 33½ in"
}

test "a quilt of 90 by 100 inches has larger squares and fewer joins from wider fabric" {
  tab = open_exact("90 in", "100 in")
  expect cells(tab, 3)[0] == "38¾ in" and tab.count(css(".bolts .danger")) == 0
  tab.type("Fabric width", "108 in")
  expect tally(tab, 3) == "2 of 5⅛ × 88½ in, 2 of 1½ × 100½ in"
}

test "in centimeters, the parts are listed to the millimeter" {
  tab = open_exact("150 cm", "200 cm", ruler: "Centimeters")
  expect tab.has_text(css(".unit"), "each unit is 4.5 cm.")
  expect tally(tab, 3) == "2 of 26.9 × 73.2 cm, 2 of 27 × 73.2 cm, 4 of 4.2 × 101.2 cm"
  expect tally(tab, 4) == "2 of 25.7 × 72 cm, 2 of 25.8 × 72 cm, 4 of 3 × 100 cm"
}

test "the largest quilt's listed squares and parts add up to its exact size" {
  tab = pattern_of(Quilt(samples.twenty_four_squares()), samples.exactly(100, 108))
  expect border_cells(tab, 1).join("; ")
    == "L1, left; L2, left; L3, left; R1, right; R2, right; R3, right; T1, top; T2, top; T3, top; B1, bottom; B2, bottom; B3, bottom"
  expect border_cells(tab, 2).all(it => it == "Midnight #2") and cells(tab, 1).size == 24

  // Each piece loses four marks each way to its seams.
  of_squares = cells(tab, 3).sum(it => (marks_in(it) - 4).pow(2))
  of_parts = border_cells(tab, 3).sum(size => {
    (width, some(length)) = size.cut_text(" × ") else panic("a size has two lengths")
    (marks_in("{width} in") - 4) * (marks_in(length) - 4)
  })

  expect of_squares + of_parts == 100 * 8 * 108 * 8
}

test "the cutting list names the inner border's parts first, each with its own fabric" {
  tab = first_pattern(samples.with_linen(64, 72))
  expect border_cells(tab, 1).join("; ")
    == "IL1, inner left; IL2, inner left; IR1, inner right; IR2, inner right; L1, left; L2, left; R1, right; R2, right"
  expect tally(tab, 2) == "4 of Linen #4, 4 of Midnight #2"
  expect tally(tab, 3) == "4 of 1½ × 32½ in, 4 of 2½ × 32½ in"
  expect tally(tab, 4) == "4 of 1 × 32 in, 4 of 2 × 32 in"
}

test "an inner border in centimeters is 2.5 cm wide" {
  tab = open_exact("200 cm", "230 cm", ruler: "Centimeters")
  tab.type("Inner border", "Linen #4")
  expect tab.has_text(css(".unit"), "each unit is 5.6 cm.")
  expect tally(tab, 3).starts_with("4 of 3.7 × 90.8 cm, 4 of 3.7 × 96.1 cm, 4 of 21.3 × 93.3 cm, ")
  expect tab.texts(css(".bolts p")).has("Linen #4 0.9 m")
    and not tab.is_visible(css(".other-width"))
}

test "the cutting list says when the inner border isn't an inch wide, and only then" {
  set_time_limit(120s)
  tab = first_pattern(samples.with_linen(70, 90))
  expect not tab.is_visible(css(".other-width"))
  (control, choice) = each(("Smallest piece you'll sew", "1¼ in"), ("Length", "74 in"))
  tab.type(control, choice)
  expect tab.has_text(css(".other-width"), "The inner border isn't 1 in wide on every side.")
}

test "an inner border that takes all of the left takes all of the right too" {
  set_time_limit(120s)
  inner = "2 of 2⅜ × 34½ in, 2 of 2½ × 34½ in, 4 of 1½ × 37½ in"
  names = "IL1 IL2 IR1 IR2 IT1 IT2 IB1 IB2"
  (width, all_names, sizes, midnight, steps) = each(
    ("70 in", names, inner, "1¼ yd", 18),
    ("74 in", "{names} T1 T2 B1 B2", "{inner}, 4 of 2½ × 37½ in", "1½ yd", 22),
  )
  tab = open_exact(width, "74 in")
  tab.type("Inner border", "Linen #4")
  expect tab.has_text(css(".unit"), "each unit is 2⅛ in.")
  expect border_cells(tab, 1).map(it => it.cut(',').0).join(" ") == all_names
  expect tally(tab, 3) == sizes and tab.count(css(".steps li")) == steps
  expect tab.texts(css(".bolts p")).has("Linen #4 1⅛ yd")
  expect tab.texts(css(".bolts p")).has("Midnight #2 {midnight}")
  expect tab.has_text(css(".other-width"), "The inner border isn't 1 in wide on every side.")
}

fn first_row(tab: BrowserTab, list: Str) -> List<Text> {
  tab.texts(css("{list} tbody tr:first-child td"))
}

test "a phone shows each piece's name, fabric and sizes whole" {
  set_time_limit(240s)
  tab = first_pattern(samples.with_linen(90, 100))
  for width in [320, 375, 390] {
    tab.resize(width, 740)
    expect first_row(tab, ".cutting-list") == ["A", "Madder #1", "38¾ in", "38¼ in"]
    expect first_row(tab, ".border-list")
      == ["IL1, inner left", "Linen #4", "1½ × 34½ in", "1 × 34 in"]
    expect not tab.overflows_horizontally(css("html, .cutting-list, .border-list, tbody td"))
  }
}

test "the rows are cards on a phone, which can still be sorted, and a table on a desk or on paper" {
  set_time_limit(240s)
  tab = first_pattern(samples.with_linen(90, 100))
  tab.resize(320, 740)
  tab.type(css(".cutting-list select"), "Cut square, ascending")
  expect first_row(tab, ".cutting-list") == ["I", "Madder #1", "2⅝ in", "2⅛ in"]
  expect not is_one_line(tab)
  tab.resize(1200, 740)
  expect is_one_line(tab)
  put_on_paper(tab)
  expect is_one_line(tab)
}

fn is_one_line(tab: BrowserTab) -> Bool {
  cells = tab.bounding_boxes(css(".border-list tbody tr:first-child td"))
  cells.all(it => it.y == cells[0].y)
}

fn names_in(tab: BrowserTab, list: Str) -> Text {
  tab.texts(css("{list} .piece")).map(it => it.cut(',').0).join(" ")
}

test "each list is sorted by itself, and ties keep the order of the quilt's own pieces" {
  set_time_limit(240s)
  tab = first_pattern(samples.with_linen(90, 100))
  tab.resize(390, 740)
  tab.type(css(".border-list select"), "Cut strip, descending")
  inner = "IL1 IL2 IR1 IR2 IT1 IT2 IB1 IB2"
  expect names_in(tab, ".border-list") == "R1 R2 L1 L2 T1 T2 T3 B1 B2 B3 {inner}"
  expect names_in(tab, ".cutting-list") == "A B C D E F G H I"
  tab.type(css(".border-list select"), "Default order")
  expect names_in(tab, ".border-list") == "{inner} L1 L2 R1 R2 T1 T2 T3 B1 B2 B3"
  tab.type(css(".cutting-list select"), "Fabric, ascending")
  expect names_in(tab, ".cutting-list") == "F D A I B H G C E"
}
