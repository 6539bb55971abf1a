import test_tabs { BrowserTab, css }
import ../rules/quilt { Quilt }
import ../rules/samples
import ../rules/sizing { Sizing, lap_quilt }
import ./reading { Drawn, is_near, number_at, rect_at }
import ./visits { first_pattern, pattern_of }

with test_tabs

const king_size = Sizing { ..lap_quilt, longest: 864, smallest: 4, allowance: 2 }

test "two half-inch pieces of a king-size quilt don't have their letters on top of each other" {
  set_time_limit(120s)
  tab = pattern_of(Quilt(samples.twin_specks()), king_size)
  k = tab.bounding_box(css(".scale-plan text", text: "K"))
  expect not k.overlaps(tab.bounding_box(css(".scale-plan text", text: "L")))
}

// A quilt in one fabric that has several pieces of under an inch and a half.
fn fine_quilt(seed: Int) -> Quilt {
  for attempt in 0..1000 {
    grown = samples.wandered(samples.twin_specks(), seed * 1000 + attempt, 3)
    tiling = grown.tiling
    if king_size.can_sew(tiling)
        and tiling.squares.count(it => it.side * king_size.unit(tiling) < 12) >= 2 {
      return Quilt.of(grown, List.filled(tiling.squares.size, 0)) else panic("each has a fabric")
    }
  }

  panic("such quilts are common")
}

fn numbers_in(tab: BrowserTab, selector: Str, attribute: Str) -> List<F64> {
  written =
    (tab.attribute(css(selector), attribute) else "").replace("translate(", "").replace(")", "")
  written.words().list().map(it => it.to_float() else panic("it isn't a number"))
}

fn around(x: F64, y: F64, side: F64) -> Drawn {
  Drawn { left: x - side / 2.0, top: y - side / 2.0, width: side, height: side, fill: "" }
}

fn is_within(inner: Drawn, outer: Drawn) -> Bool {
  is_near(inner.shared_area(outer), inner.width * inner.height)
}

fn has_line(tab: BrowserTab, svg: Str, piece: Drawn, letter: Drawn) -> Bool {
  lines = List.filled_by(tab.count(css("{svg} line")), at => "{svg} line:nth-of-type({at + 1})")
  lines.any(line => {
    ends = ["x1", "y1", "x2", "y2"].map(name => number_at(tab, line, name))
    is_near(ends[0], piece.left + piece.width / 2.0)
      and is_near(ends[1], piece.top + piece.width / 2.0)
      and around(ends[2], ends[3], 1.0).shared_area(letter) > 0.0
  })
}

fn expect_readable(tab: BrowserTab, svg: Str, pieces: [Drawn], letters: [Drawn]) {
  [left, top, width, height] = numbers_in(tab, svg, "viewBox") else panic("a box has four numbers")
  for at, letter in letters {
    expect letters.count(other => other.shared_area(letter) > 0.001) == 1
    expect is_within(letter, Drawn { left, top, width, height, fill: "" })
    expect is_within(letter, pieces[at]) != has_line(tab, svg, pieces[at], letter)
  }
}

test "on both diagrams, each letter is clear of the rest, and in its piece or joined to it" {
  set_time_limit(240s)
  shown = fine_quilt(each(0..6))
  (tab, count) = (pattern_of(shown, king_size), shown.slots.size)

  cuts = List.filled_by(count, at => rect_at(tab, ".bolts g:nth-of-type({at + 1}) .cut-edge"))
  on_cuts = List.filled_by(count, at => {
    letter = ".bolts g:nth-of-type({at + 1}) text"
    around(
      number_at(tab, letter, "x"),
      number_at(tab, letter, "y"),
      number_at(tab, letter, "font-size"),
    )
  })

  expect_readable(tab, ".bolts svg", cuts, on_cuts)

  seams = List.filled_by(count, at => rect_at(tab, ".scale-plan .seam:nth-of-type({at + 1})"))
  on_seams = List.filled_by(count, at => {
    label = ".scale-plan .label:nth-of-type({at + 2})"
    middle = numbers_in(tab, label, "transform")
    around(middle[0], middle[1], number_at(tab, "{label} text:first-of-type", "font-size"))
  })

  expect_readable(tab, ".scale-plan svg", seams, on_seams)
}

// The squares and parts that a diagram names.
fn names_in(tab: BrowserTab, diagram: Str) -> List<Text> {
  lines =
    tab.texts(css(if diagram == ".bolts" { ".bolts text" } else { ".label text:first-child" }))
  lines.flat_map(line => reading.spelled_out(line)).sorted()
}

fn listed(tab: BrowserTab) -> List<Text> {
  tab.texts(css(".piece")).map(it => Text(it.cut(',').0)).sorted()
}

test "on both diagrams, no name of a thin border's part is printed over another label or a thin part" {
  set_time_limit(120s)
  tab = first_pattern(
    each(
      samples.exactly(70, 90),
      Sizing { ..samples.exactly(66, 68), smallest: 4 },
      samples.with_linen(90, 100),
      Sizing { ..samples.with_linen(104, 108), smallest: 4, fabric_width: 60 * 8 },
    )
  )

  for (diagram, label) in [(".scale-plan", ".label"), (".bolts", "text")] {
    boxes = tab.bounding_boxes(css("{diagram} {label}"))
    thin = tab.bounding_boxes(css("{diagram} .seam.part")).filter(it => it.height < 12.0)
    middles =
      boxes.filter(it => thin.any(part => part.overlaps(it))).map(it => it.y + it.height / 2.0)
    expect thin.size >= 4 and not middles.any(y => thin.any(it => it.y <= y <= it.y + it.height))
    expect names_in(tab, diagram) == listed(tab)
    expect boxes.all(it => boxes.count(other => it.overlaps(other)) == 1)
  }
}

test "on the plan, the lines to two thin borders' names keep apart" {
  tab = first_pattern(Sizing { ..samples.with_linen(104, 108), smallest: 4, fabric_width: 60 * 8 })

  lines = tab.bounding_boxes(css(".scale-plan line"))
  expect lines.size == 16 and lines.all(it => lines.count(other => it.overlaps(other)) == 1)
}
