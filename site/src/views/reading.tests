// Reads drawings and lists back from the page, and damages what it saves, for the page tests to
// share.
import test_tabs { BrowserTab, css }
import ../rules/tape { digits }

// How long a quilt's longer side is drawn, and how wide a fabric is. These are the tests' own, so
// that a change to the page's doesn't pass unseen.
pub const quilt_span = 1000.0
pub const fabric_span = 600.0

pub data Drawn { left: F64, top: F64, width: F64, height: F64, fill: Text }

pub fn number_at(tab: BrowserTab, selector: Str, attribute: Str) -> F64 {
  (tab.attribute(css(selector), attribute) else "").to_float() else panic("it isn't a number")
}

pub fn rect_at(tab: BrowserTab, selector: Str) -> Drawn {
  Drawn {
    left: number_at(tab, selector, "x"),
    top: number_at(tab, selector, "y"),
    width: number_at(tab, selector, "width"),
    height: number_at(tab, selector, "height"),
    fill: tab.attribute(css(selector), "fill") else "",
  }
}

// For a rect that has no x or y, and so lies at the origin.
pub fn size_at(tab: BrowserTab, selector: Str) -> Drawn {
  (width, height) = (number_at(tab, selector, "width"), number_at(tab, selector, "height"))
  Drawn { left: 0.0, top: 0.0, width, height, fill: "" }
}

// The patches of the quilt that's pictured inside this element.
pub fn patches(tab: BrowserTab, within: Str) -> List<Drawn> {
  count = tab.count(css("{within} .cloth"))
  List.filled_by(count, at => rect_at(tab, "{within} g:nth-of-type({at + 1}) > .cloth"))
}

// Each rect that's right inside this element and has this class, which must come last among them.
pub fn last_rects(tab: BrowserTab, parent: Str, class: Str) -> List<Drawn> {
  count = tab.count(css("{parent} > .{class}"))
  List.filled_by(count, at => rect_at(tab, "{parent} > .{class}:nth-last-of-type({count - at})"))
}

// Its left, top, width and height, in inches from the corner of `origin`.
pub fn Drawn.in_inches(self, origin: (F64, F64), inch: F64) -> Text {
  lengths = [@left - origin.0, @top - origin.1, @width, @height]
  lengths.map(it => "{(it / inch * 1000.0).round() / 1000.0 + 0.0}").join(" ")
}

pub fn is_near(a: F64, b: F64) -> Bool { (a - b).abs() < 0.001 }

pub fn Drawn.shared_area(self, other: Drawn) -> F64 {
  across = min(@left + @width, other.left + other.width) - max(@left, other.left)
  down = min(@top + @height, other.top + other.height) - max(@top, other.top)
  max(across, 0.0) * max(down, 0.0)
}

// Whether this lies `margin` outside the other, on all four sides.
pub fn Drawn.surrounds(self, inner: Drawn, margin: F64) -> Bool {
  is_near(@left + margin, inner.left)
    and is_near(@top + margin, inner.top)
    and is_near(@width - 2.0 * margin, inner.width)
    and is_near(@height - 2.0 * margin, inner.height)
}

pub fn is_centered_on(tab: BrowserTab, label: Str, drawn: Drawn) -> Bool {
  is_near(number_at(tab, label, "x"), drawn.left + drawn.width / 2.0)
    and is_near(number_at(tab, label, "y"), drawn.top + drawn.height / 2.0)
}

// Whether these are squares that don't overlap, and have the area of the rectangle around them.
pub fn fill_a_rectangle(drawn: [Drawn]) -> Bool {
  width = span(drawn.flat_map(it => [it.left, it.left + it.width]))
  height = span(drawn.flat_map(it => [it.top, it.top + it.height]))
  drawn.all(it => it.width == it.height)
    and drawn.all(it => is_near(drawn.sum(other => it.shared_area(other)), it.width * it.height))
    and is_near(drawn.sum(it => it.width * it.height), width * height)
}

fn span(edges: [F64]) -> F64 {
  ordered = edges.sorted()
  ordered[ordered.size - 1] - ordered[0]
}

// The names that a line such as "T1–T3" stands for.
pub fn spelled_out(line: Str) -> List<Text> {
  (first, some(last)) = line.cut_text("–") else return [line]
  border = first[..first.size - 1]
  expect last[..last.size - 1] == border
  (from, to) = (digits(first[border.size..]), digits(last[border.size..]))
  List.filled_by(to - from + 1, at => "{border}{from + at}")
}

// Replaces part of what's saved under `key`, reloads the page, and returns the damaged text.
pub fn damage(tab: BrowserTab, key: Str, part: Str, replacement: Str) -> Text {
  saved = tab.stored(:local, key) else ""
  expect saved.contains(part)
  damaged = saved.replace(part, replacement)
  tab.store(:local, key, damaged)
  tab.reload()
  damaged
}

// One column of the squares' cutting list, counted from 1.
pub fn cells(tab: BrowserTab, column: Int) -> List<Text> {
  tab.texts(css(".cutting-list tbody td:nth-child({column})"))
}

pub fn border_cells(tab: BrowserTab, column: Int) -> List<Text> {
  tab.texts(css(".border-list tbody td:nth-child({column})"))
}

// The values in one of the borders' columns, each with how many parts have it.
pub fn tally(tab: BrowserTab, column: Int) -> Text {
  sizes = border_cells(tab, column)
  Set.of(sizes).keys().map(size => "{sizes.count(it => it == size)} of {size}").join(", ")
}
