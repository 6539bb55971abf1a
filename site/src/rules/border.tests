import ./samples { exactly }
import ./sizing { lap_quilt }

// Each of the first quilt's parts, with its size as it's cut.
fn cut(sizing: Sizing) -> Text {
  listed = parts(samples.nine_squares().tiling, sizing)
  listed
    .map(
      it => "{it.name()} {sizing.ruler.number(it.cut_width)}×{sizing.ruler.number(it.cut_length)}"
    )
    .join(", ")
}

test "no room means no border" {
  expect cut(lap_quilt) == "" and cut(exactly(64, 66)) == ""
  expect cut(exactly(66, 66)) == "T1 1½×33½, T2 1½×33½, B1 1½×33½, B2 1½×33½"
}

test "an odd mark goes to the right" {
  expect cut(Sizing { ..exactly(66, 66), smallest: 10 })
    == "L1 2½×30½, L2 2½×30½, R1 2⅝×30½, R2 2⅝×30½, T1 3½×33½, T2 3½×33½, B1 3½×33½, B2 3½×33½"
}

test "the longer parts come first" {
  expect cut(exactly(90, 100))
    == "L1 15⅜×34½, L2 15⅜×34½, R1 15½×34½, R2 15½×34½, "
      + "T1 11½×33⅞, T2 11½×33⅞, T3 11½×33¾, B1 11½×33⅞, B2 11½×33⅞, B3 11½×33¾"
}

test "a border that fits across the fabric is one piece" {
  expect cut(Sizing { ..exactly(90, 100), fabric_width: 108 * 8 })
    == "L1 5⅛×88½, R1 5⅛×88½, T1 1½×100½, B1 1½×100½"
}

test "a border as long as the fabric is wide has no room for its allowances" {
  expect cut(exactly(40, 40)).ends_with("T1 2½×20½, T2 2½×20½, B1 2½×20½, B2 2½×20½")
}

// The ticket's rule, tried one unit at a time, on a quilt that's `across` by `down`.
fn slow_unit(tiling: Tiling, sizing: Sizing, across: Int, down: Int) -> Int {
  var best = 0
  for unit in 1..=across {
    rooms = [across - unit * tiling.width, down - unit * tiling.height]
    fits = tiling.squares.all(it => it.side * unit + 2 * sizing.allowance <= sizing.fabric_width)
    if fits and rooms.all(room => room == 0 or room >= 2 * sizing.smallest) { best = unit }
  }

  best
}

// Deals the marks out in turn, like cards, to more and more parts until they all fit.
fn slow_lengths(total: Int, sizing: Sizing) -> List<Int> {
  for count in 1..=total {
    var lengths = List.filled(count, 0)
    for mark in 0..total { lengths[mark % count] += 1 }
    if lengths.all(it => it + 2 * sizing.allowance <= sizing.fabric_width) { return lengths }
  }

  panic("one mark fits any fabric")
}

test "any layout at any exact size has the unit and the parts of a slow model" (seed: u32) {
  tiling = samples.wandered(samples.nine_squares(), seed, 6).tiling
  sizing = samples.any_exact_size(seed)
  measures = [sizing.width, sizing.length].sorted()
  (across, down) = if tiling.width > tiling.height {
    (measures[1], measures[0])
  } else {
    (measures[0], measures[1])
  }

  unit = slow_unit(tiling, sizing, across, down)
  expect sizing.scale(tiling) == unit

  var wanted = List<(Edge, Int, Int)>()
  if tiling.squares.all(it => it.side * unit >= sizing.smallest) {
    (beside, above) = (across - unit * tiling.width, down - unit * tiling.height)
    for (edge, width, length) in [
      (Edge.left, beside / 2, unit * tiling.height),
      (Edge.right, (beside + 1) / 2, unit * tiling.height),
      (Edge.top, above / 2, across),
      (Edge.bottom, (above + 1) / 2, across),
    ] {
      if width > 0 {
        wanted += slow_lengths(length, sizing).map(it => (edge, width, it))
      }
    }
  }

  expect parts(tiling, sizing).map(it => (it.edge, Int(it.width), Int(it.length))) == wanted
}
