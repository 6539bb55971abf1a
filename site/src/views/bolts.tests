import test_tabs { css, open_tab }
import ../rules/samples
import ../rules/tape { marks_in }
import ./bred { Bred, Wanted }
import ./reading { is_near, rect_at }
import ./visits { first_pattern, open_pattern }

with test_tabs

test "each fabric's length is enough for its pieces" {
  tab = open_pattern()

  // Only Ochre's two pieces, of 28½ and 14½ inches, don't fit side by side.
  expect tab.texts(css(".bolts p")) == [
    "Madder #1 1⅛ yd", "Midnight #2 ⅞ yd", "Ochre #3 1¼ yd", "Linen #4 ⅝ yd", "Spruce #5 ⅝ yd",
    "Blush #6 ½ yd",
  ]
  expect tab.texts(css(".bolts li:nth-child(3) text")) == ["C", "G"]

  // The diagram draws an inch as 15.
  g = rect_at(tab, ".bolts li:nth-child(3) g:nth-of-type(2) .cut-edge")
  expect g.left == 0.0 and is_near(g.top, 28.5 * 15.0) and is_near(g.width, 14.5 * 15.0)
  expect is_near(rect_at(tab, ".bolts li:nth-child(3) g:nth-of-type(2) .seam").width, 14.0 * 15.0)
}

test "a piece that's wider than the bolt is pointed out" {
  tab = open_pattern()
  expect tab.count(css(".bolts small")) == 0
  tab.type("Longest side, at most", "80 in")
  expect tab.texts(css(".bolts small")) == ["Needs wide fabric, of at least 43¼ in."]
}

test "wider fabric leaves a piece as it is, and it's no longer pointed out" {
  tab = open_pattern()
  tab.type("Longest side, at most", "96 in")
  expect tab.texts(css(".bolts small"))[0] == "Needs wide fabric, of at least 52¼ in."
  tab.type("Fabric width", "54 in")
  expect tab.texts(css(".cutting-list b"))[0] == "52¼ in" and tab.count(css(".bolts small")) == 0
  expect tab.has_text(css(".pattern"), "For fabric that's 54 in wide")
}

test "pieces go side by side when the fabric is wide enough" {
  tab = open_pattern()
  tab.type("Fabric width", "54 in")
  expect tab.texts(css(".bolts p"))[2] == "Ochre #3 ⅞ yd"
}

test "a fabric that's painted out isn't bought" {
  tab = open_tab("/")
  tab.click("Fabrics")
  tab.click("Square 6, of side 8, in Blush #6")
  tab.click("Pattern")
  expect tab.texts(css(".bolts b")) == ["1½ yd", "⅞ yd", "1¼ yd", "⅝ yd", "⅝ yd"]
}

test "each part of a border takes its own strip, after that fabric's squares" {
  tab = first_pattern(samples.exactly(70, 90))
  item = ".bolts li:nth-child(2)"
  expect tab.texts(css("{item} p")) == ["Midnight #2 2⅝ yd"]
  expect tab.texts(css(".bolts small")) == ["41⅜ in for squares, and 50¾ in for borders."]
  expect tab.texts(css("{item} text")).join(" ") == "B H L1 L2 R1 R2 T1–T3 B1–B3"
  expect reading.size_at(tab, "{item} .spare").in_inches((0.0, 0.0), 15.0) == "0 0 40 92.125"

  // Each strip has a cut edge, and then a seam.
  drawn = reading.last_rects(tab, "{item} svg", "part")
  expect List.filled_by(10, at => drawn[2 * at].in_inches((0.0, 0.0), 15.0)) == [
    "0 41.375 34.5 10.375", "0 51.75 34.5 10.375", "0 62.125 34.5 10.5", "0 72.625 34.5 10.5",
    "0 83.125 30.5 1.5", "0 84.625 30.5 1.5", "0 86.125 30.5 1.5",
    "0 87.625 30.5 1.5", "0 89.125 30.5 1.5", "0 90.625 30.5 1.5",
  ]
  for at in 0..10 {
    expect drawn[2 * at].surrounds(drawn[2 * at + 1], 15.0 / 4.0)
  }
}

test "an inner border's fabric is bought for just the sides that have a border" {
  tab = first_pattern(samples.with_linen(64, 72))
  expect tab.texts(css(".bolts p"))[3] == "Linen #4 ¾ yd"
  tab.type("Length", "66 in")
  expect tab.texts(css(".bolts p"))[3] == "Linen #4 ⅝ yd" and tab.count(css(".part")) == 0
}

test "on a fabric that has both borders, the inner one's strips come first" {
  tab = first_pattern(Sizing { ..samples.exactly(90, 100), inner_slot: 1 })
  item = ".bolts li:nth-child(2)"
  expect tab.texts(css("{item} b")) == ["4⅞ yd"] and tab.texts(css(".bolts b"))[3] == "⅝ yd"
  expect tab.texts(css(".bolts small")) == ["41⅜ in for squares, and 132¾ in for borders."]
  expect tab.attribute(css("{item} svg"), "aria-label")
    == "Where to cut B, H, IL1, IL2, IR1, IR2, IT1, IT2, IB1, IB2, L1, L2, R1, R2, T1, T2, T3, B1, B2, B3"

  drawn = reading.last_rects(tab, "{item} svg", "part")
  expect drawn[0].in_inches((0.0, 0.0), 15.0) == "0 41.375 34.5 1.5"
  expect drawn[2 * 8].in_inches((0.0, 0.0), 15.0) == "0 53.375 35.5 14.375"
}

test "a bred quilt's pieces fit on the fabric that it says to buy, with little left over" {
  set_time_limit(240s)
  quilt = bred.each_pattern()
  bolt = if quilt.is_metric { "102 cm" } else { "40 in" }
  expect quilt.tab.has_text(css(".pattern"), "For fabric that's {bolt} wide")

  used = Set.of(quilt.pieces.map(it => it.slot)).keys().sorted()
  expect quilt.tab.texts(css(".bolts p span")) == used.map(slot => bred.titles[slot])
  for at, slot in used {
    own = quilt.pieces.filter(it => it.slot == slot)
    expect_enough(quilt, ".bolts li:nth-child({at + 1})", own, marks_in(bolt))
  }
}

fn expect_enough(quilt: Bred, item: Str, pieces: [Wanted], bolt: Int) {
  tab = quilt.tab
  width = max(bolt, pieces.map(it => it.cut).max() else 0)
  warned =
    tab.texts(css("{item} small")).map(it => it.replace("Needs wide fabric, of at least ", ""))
  expect warned.size == Int(width > bolt) and warned.all(it => marks_in(it[..it.size - 1]) == width)

  // The diagram is as wide whatever the cloth's width.
  (cloth, mark) = (reading.size_at(tab, "{item} .spare"), reading.fabric_span / F64(width))
  spare = F64(marks_in(tab.texts(css("{item} b"))[0])) - (cloth.height / mark).round()
  expect cloth.width == reading.fabric_span
    and 0.0 <= spare < if quilt.is_metric { 100.0 } else { 36.0 }

  letters = tab.texts(css("{item} text"))
  expect letters.sorted() == pieces.map(it => it.letter).sorted()
  cuts =
    List.filled_by(letters.size, at => rect_at(tab, "{item} g:nth-of-type({at + 1}) .cut-edge"))
  for at, cut in cuts {
    expect cut.fill == "url(#pale-{pieces[0].slot})"
    expect is_near(cut.width, F64(quilt.piece(letters[at]).cut) * mark)
    expect is_near(cut.shared_area(cloth), cut.width * cut.width)
    expect is_near(cuts.sum(other => cut.shared_area(other)), cut.width * cut.width)
    seam = rect_at(tab, "{item} g:nth-of-type({at + 1}) .seam")
    expect cut.surrounds(seam, F64(quilt.allowance) * mark)
    expect reading.is_centered_on(tab, "{item} g:nth-of-type({at + 1}) text", cut)
  }
}

test "a fabric with no name and no squares is still listed and bought for the borders" {
  set_time_limit(120s)
  tab = open_tab("/")
  tab.click("Fabrics")
  tab.click("Square 6, of side 8, in Blush #6")
  tab.type("Name of fabric 6", "")
  tab.click("Pattern")
  tab.click("Exact size")
  tab.type("Border fabric", "Fabric #6")
  expect tab.texts(css(".border-list .named")) == List<Text>.filled(10, "Fabric #6")
  expect tab.texts(css(".cutting-list .named")).count(it => it != "Fabric #6") == 9

  item = ".bolts li:nth-child(6)"
  expect tab.texts(css("{item} p")) == ["Fabric #6 1½ yd"]
  expect tab.texts(css("{item} small")) == ["0 in for squares, and 50¾ in for borders."]
  expect tab.texts(css("{item} text")).join(" ") == "L1 L2 R1 R2 T1–T3 B1–B3"
}
