import test_tabs { css }
import ../rules/quilt { Quilt }
import ../rules/samples
import ../rules/sizing { Sizing, lap_quilt }
import ../rules/tape { marks_in }
import ./bred { Bred }
import ./reading { is_near, rect_at }
import ./visits { first_pattern, open_pattern, paper_width, pattern_of, put_on_paper }

with test_tabs

test "the plan labels each piece, and draws its cut edge an allowance outside its seams" {
  tab = open_pattern()
  expect tab.texts(css(".scale-plan text"))[..9]
    == ["A", "cut 36½", "#1", "B", "cut 30½", "#2", "G", "cut 14½", "#3"]
  seams = List.filled_by(9, at => rect_at(tab, ".scale-plan .seam:nth-of-type({at + 1})"))
  expect reading.fill_a_rectangle(seams) and seams[2].fill == "url(#pale-2)"
  expect tab.attribute(css("#pale-2 rect"), "fill") == "#f4e0bdff"

  inch = reading.quilt_span / 66.0
  edge = rect_at(tab, ".scale-plan .cut-edge:nth-of-type(2)")
  expect is_near(edge.left, 35.75 * inch) and is_near(edge.width, 30.5 * inch)
}

test "the corner shows the seam allowance in millimeters, on either ruler" {
  tab = open_pattern()
  expect tab.has_text(css(".corner"), "a seam allowance of ¼ in on")
  expect tab.attribute(css(".corner .seam"), "d") == "M44 6.35H6.35V24"
  tab.type("Units", "Centimeters")
  tab.type("Seam allowance", "0.7 cm")
  expect tab.attribute(css(".corner .seam"), "d") == "M44 7H7V24"
}

test "a bred quilt's plan has each piece in its place, with its own label and cut edge" {
  set_time_limit(240s)
  Bred { tab, is_metric, allowance, long, pieces } = bred.each_pattern()
  expect tab.count(css(".scale-plan .seam")) == pieces.size
  seams = List.filled_by(pieces.size, at => rect_at(tab, ".scale-plan .seam:nth-of-type({at + 1})"))
  corner = seams.min_by(it => it.left + it.top) else panic("a quilt has squares")
  mark = reading.quilt_span / F64(long)
  for at, piece in pieces {
    seam = seams[at]
    expect seam.fill == "url(#pale-{piece.slot})" and is_near(seam.width, F64(piece.side) * mark)
    expect is_near(seam.left - corner.left, F64(piece.left) * mark)
    expect is_near(seam.top - corner.top, F64(piece.top) * mark)
    edge = rect_at(tab, ".scale-plan .cut-edge:nth-of-type({at + 1})")
    expect edge.surrounds(seam, F64(allowance) * mark)

    // The first group holds the cut edges.
    label = ".scale-plan .label:nth-of-type({at + 2})"
    middle = "translate({seam.left + seam.width / 2.0} {seam.top + seam.width / 2.0})"
    expect tab.attribute(css(label), "transform") == middle
    said = tab.texts(css("{label} text"))
    if seam.width < 100.0 {
      expect said == [piece.letter]
    } else {
      expect said[0] == piece.letter and said[2] == "#{piece.slot + 1}"
      expect marks_in(said[1].replace("cut ", "") + if is_metric { " cm" } else { " in" })
        == piece.cut
    }
  }

  (said, inset) = if is_metric { ("0.7 cm", "7") } else { ("⅜ in", "9.525") }
  expect marks_in(said) == allowance and tab.has_text(css(".corner"), "allowance of {said} on")
  expect tab.attribute(css(".corner .seam"), "d") == "M44 {inset}H{inset}V24"
}

test "a tall quilt and its corner print at the scales that they state, on both rulers" {
  set_time_limit(120s)
  Bred { tab, is_metric, long, pieces, .. } = bred.largest_pattern(each(false, true))
  put_on_paper(tab)
  expect not tab.overflows_horizontally(css("html"))

  // The quilt is 224 cm or 84 inches tall, and the plan has 17 cm.
  scale = if is_metric { 14 } else { 13 }
  expect long == if is_metric { 2240 } else { 84 * 8 }
  expect tab.has_text(css(".scale-plan"), "Scale 1:{scale} ")

  pixels_a_mm = 96.0 / 25.4
  mark = pixels_a_mm * (if is_metric { 1.0 } else { 25.4 / 8.0 }) / F64(scale)
  boxes = tab.bounding_boxes(css(".scale-plan .seam"))
  plan = tab.bounding_box(css(".scale-plan svg"))
  expect boxes.all(it => plan.y <= it.y and it.y + it.height <= plan.y + plan.height)
  expect boxes.all(it => 0.0 <= it.x and it.x + it.width <= F64(paper_width))
  for at, piece in pieces {
    expect (boxes[at].x - boxes[0].x - F64(piece.left - pieces[0].left) * mark).abs() < 0.1
    expect (boxes[at].y - boxes[0].y - F64(piece.top - pieces[0].top) * mark).abs() < 0.1
  }

  expect (tab.bounding_box(css(".corner rect")).width - 44.0 * pixels_a_mm).abs() < 0.1
}

test "a cushion's wide allowances are on the paper, and clear of the caption" {
  set_time_limit(120s)
  cushion = Sizing { ..lap_quilt, longest: 128, smallest: 4, allowance: 5 }
  tab = pattern_of(Quilt(samples.thirteen_squares()), cushion)
  put_on_paper(tab)
  (sheet, plan) = (tab.bounding_box(css(".pattern")), tab.bounding_box(css(".scale-plan svg")))
  edges = tab.bounding_boxes(css(".scale-plan .cut-edge"))
  expect edges.count(it => sheet.x <= it.x and it.x + it.width <= sheet.x + sheet.width) == 13
  expect edges.all(it => plan.y <= it.y and it.y + it.height <= plan.y + plan.height)
}

test "an exact quilt's plan has each part of its borders, with a label and a cut edge" {
  tab = first_pattern(samples.exactly(70, 90))
  expect tab.texts(css(".scale-plan .part text")).join(" ")
    == "L1 cut 10⅜ × 34½ #2 L2 cut 10⅜ × 34½ #2 R1 cut 10½ × 34½ #2 R2 cut 10½ × 34½ #2 T1 T2 T3 B1 B2 B3"

  inch = reading.quilt_span / 90.0
  pictured = reading.last_rects(tab, ".preview .picture", "part")
  seams = reading.last_rects(tab, ".scale-plan svg", "seam.part")
  edges = reading.last_rects(tab, ".scale-plan g", "cut-edge.part")
  expect seams.size == 10
  for at, seam in seams {
    expect seam.fill == "url(#pale-1)" and seam.surrounds(pictured[at], 0.0)
    expect edges[at].surrounds(seam, inch / 4.0)
  }

  largest = rect_at(tab, ".scale-plan .seam:first-of-type")
  expect largest.in_inches((0.0, 10.0 * inch), inch) == "9.875 1 38.25 38.25"
}

test "the plan has the inner border's parts too, in their own fabric" {
  tab = first_pattern(samples.with_linen(64, 72))
  expect tab.texts(css(".scale-plan .part text")).join(" ") == "IL1 IL2 IR1 IR2 L1 L2 R1 R2"

  inch = reading.quilt_span / 72.0
  seams = reading.last_rects(tab, ".scale-plan svg", "seam.part")
  edges = reading.last_rects(tab, ".scale-plan g", "cut-edge.part")
  expect seams.map(it => it.in_inches((0.0, 4.0 * inch), inch)) == [
    "2 0 1 32", "2 32 1 32", "69 0 1 32", "69 32 1 32",
    "0 0 2 32", "0 32 2 32", "70 0 2 32", "70 32 2 32",
  ]
  for at, seam in seams {
    expect seam.fill == "url(#pale-{if at < 4 { 3 } else { 1 }})"
    expect edges[at].surrounds(seam, inch / 4.0)
  }
}

test "an exact quilt prints at the scale that it states, borders and all" {
  set_time_limit(120s)
  tab = first_pattern(samples.exactly(70, 90))
  put_on_paper(tab)
  expect tab.has_text(css(".scale-plan"), "Scale 1:14 ")
    and not tab.overflows_horizontally(css("html"))

  // The right border starts 80 inches from the left one, and an inch of paper is 96 pixels.
  boxes = tab.bounding_boxes(css(".scale-plan .seam.part"))
  expect (boxes[2].x - boxes[0].x - 80.0 / 14.0 * 96.0).abs() < 0.1
  expect boxes.all(it => 0.0 <= it.x and it.x + it.width <= F64(paper_width))
}
