import ./samples { exactly, with_linen }
import ./sizing { lap_quilt }

// Each of the first quilt's parts, with its size as it's cut.
fn cut(sizing: Sizing) -> Text {
  listed = parts(samples.nine_squares().tiling, sizing)
  listed
    .map(
      it => "{it.name()} {sizing.ruler.number(it.cut_width)}×{sizing.ruler.number(it.cut_length)}"
    )
    .join(", ")
}

test "no room means no border" {
  expect cut(lap_quilt) == "" and cut(exactly(64, 66)) == ""
  expect cut(exactly(66, 66)) == "T1 1½×33½, T2 1½×33½, B1 1½×33½, B2 1½×33½"
}

test "an odd mark goes to the right" {
  expect cut(Sizing { ..exactly(66, 66), smallest: 10 })
    == "L1 2½×30½, L2 2½×30½, R1 2⅝×30½, R2 2⅝×30½, T1 3½×33½, T2 3½×33½, B1 3½×33½, B2 3½×33½"
}

test "the longer parts come first" {
  expect cut(exactly(90, 100))
    == "L1 15⅜×34½, L2 15⅜×34½, R1 15½×34½, R2 15½×34½, "
      + "T1 11½×33⅞, T2 11½×33⅞, T3 11½×33¾, B1 11½×33⅞, B2 11½×33⅞, B3 11½×33¾"
}

test "a border that fits across the fabric is one piece" {
  expect cut(Sizing { ..exactly(90, 100), fabric_width: 108 * 8 })
    == "L1 5⅛×88½, R1 5⅛×88½, T1 1½×100½, B1 1½×100½"
}

test "a border as long as the fabric is wide has no room for its allowances" {
  expect cut(exactly(40, 40)).ends_with("T1 2½×20½, T2 2½×20½, B1 2½×20½, B2 2½×20½")
}

test "an inner border takes the inch that's nearest the squares, and comes first" {
  expect cut(with_linen(90, 100))
    == "IL1 1½×34½, IL2 1½×34½, IR1 1½×34½, IR2 1½×34½, "
      + "IT1 1½×36⅝, IT2 1½×36½, IB1 1½×36⅝, IB2 1½×36½, "
      + "L1 14⅜×35½, L2 14⅜×35½, R1 14½×35½, R2 14½×35½, "
      + "T1 10½×33⅞, T2 10½×33⅞, T3 10½×33¾, B1 10½×33⅞, B2 10½×33⅞, B3 10½×33¾"
}

test "a side with no border gets no inner border" {
  expect cut(with_linen(64, 72))
    == "IL1 1½×32½, IL2 1½×32½, IR1 1½×32½, IR2 1½×32½, "
      + "L1 2½×32½, L2 2½×32½, R1 2½×32½, R2 2½×32½"
  expect cut(with_linen(64, 66)) == "" and cut(Sizing { ..lap_quilt, inner_slot: 3 }) == ""
}

test "an outer border is longer than the inner one, so it can need a join that the inner doesn't" {
  sizing = Sizing { ..with_linen(56, 58), fabric_width: 54 * 8 }
  expect sizing.unit(samples.nine_squares().tiling) == 13
  expect cut(sizing).starts_with("IL1 1½×52½, IR1 1½×52½, IT1 ")
  expect cut(sizing).contains(", L1 1⅝×27½, L2 1⅝×27½, R1 1¾×27½, R2 1¾×27½, ")
}

// The finished width of each of the first quilt's borders.
fn widths(sizing: Sizing) -> Text {
  firsts = parts(samples.nine_squares().tiling, sizing).filter(it => it.number == 1)
  firsts.map(it => "{it.name()} {sizing.ruler.number(it.width)}").join(", ")
}

test "a border of just an inch is all inner" {
  expect widths(with_linen(70, 90)) == "IL1 1, IR1 1, IT1 1, IB1 1, L1 8⅞, R1 9"
}

test "an inner border is never under the smallest piece" {
  expect widths(Sizing { ..with_linen(90, 100), smallest: 16 })
    == "IL1 2, IR1 2, IT1 2, IB1 2, L1 12⅞, R1 13, T1 9, B1 9"
}

test "an inner border takes all of a side that has no room for two strips, and all of its opposite" {
  // The left has 1⅞ inches of room, the right has 2, and the top and the bottom have 1.
  expect widths(with_linen(70, 74)) == "IL1 1⅞, IR1 2, IT1 1, IB1 1"

  // The top and the bottom now have 3, and are split as usual.
  expect widths(with_linen(74, 74)) == "IL1 1⅞, IR1 2, IT1 1, IB1 1, T1 2, B1 2"
}

test "an inner border is no wider than the border that it's part of" {
  expect widths(Sizing { ..with_linen(70, 72), smallest: 4 }) == "IL1 ⅞, IR1 1, IT1 1, IB1 1"
}

test "an inner border's width is unusual if any side of it is wider or narrower than an inch" {
  (sizing, is_unusual) = each(
    (exactly(70, 74), false),
    (with_linen(70, 90), false),
    (with_linen(70, 74), true),
    (Sizing { ..with_linen(70, 72), smallest: 4 }, true),
  )
  listed = parts(samples.nine_squares().tiling, sizing)
  expect has_unusual_inner_width(listed, sizing.ruler) == is_unusual
}

// Tries every unit on a quilt that's `across` by `down`, and keeps the largest at which the squares
// fit the fabric, and the room each way is none or enough for two borders.
fn slow_unit(tiling: Tiling, sizing: Sizing, across: Int, down: Int) -> Int {
  var best = 0
  for unit in 1..=across {
    rooms = [across - unit * tiling.width, down - unit * tiling.height]
    fits = tiling.squares.all(it => it.side * unit + 2 * sizing.allowance <= sizing.fabric_width)
    if fits and rooms.all(room => room == 0 or room >= 2 * sizing.smallest) { best = unit }
  }

  best
}

// Deals the marks out in turn, like cards, to more and more parts until they all fit.
fn slow_lengths(total: Int, sizing: Sizing) -> List<Int> {
  for count in 1..=total {
    var lengths = List.filled(count, 0)
    for mark in 0..total { lengths[mark % count] += 1 }
    if lengths.all(it => it + 2 * sizing.allowance <= sizing.fabric_width) { return lengths }
  }

  panic("one mark fits any fabric")
}

// The first width, from an inch up, that leaves no strip too thin. There's none if the border is
// under an inch.
fn slow_inner(room: Int, sizing: Sizing) -> Int {
  if sizing.inner_slot is none { return 0 }
  for width in (if sizing.ruler == :inches { 8 } else { 25 })..=room {
    if [width, room - width].all(it => it == 0 or it >= sizing.smallest) { return width }
  }

  room
}

test "any layout at any exact size has the unit and the parts of a slow model" (
  seed: u32,
  inner_slot: Slot?,
) {
  tiling = samples.wandered(samples.nine_squares(), seed, 6).tiling
  sizing = Sizing { ..samples.any_exact_size(seed), inner_slot }
  lesser_first = [sizing.width, sizing.length].sorted()
  (across, down) = if tiling.width > tiling.height {
    (lesser_first[1], lesser_first[0])
  } else {
    (lesser_first[0], lesser_first[1])
  }

  unit = slow_unit(tiling, sizing, across, down)
  expect sizing.unit(tiling) == unit

  var wanted = List<(Ring, Edge, Int, Int)>()
  if tiling.squares.all(it => it.side * unit >= sizing.smallest) {
    (beside, above) = (across - unit * tiling.width, down - unit * tiling.height)
    rooms = [beside / 2, (beside + 1) / 2, above / 2, (above + 1) / 2]
    var inner = rooms.map(room => slow_inner(room, sizing))

    // If it takes all of one border, it takes all of the opposite one too.
    for (one, other) in [(0, 1), (1, 0), (2, 3), (3, 2)] {
      if inner[one] == rooms[one] { inner[other] = rooms[other] }
    }

    (wide, high) = (unit * tiling.width, unit * tiling.height)
    for (ring, edge, width, length) in [
      (Ring.inner, Edge.left, inner[0], high),
      (Ring.inner, Edge.right, inner[1], high),
      (Ring.inner, Edge.top, inner[2], inner[0] + wide + inner[1]),
      (Ring.inner, Edge.bottom, inner[3], inner[0] + wide + inner[1]),
      (Ring.outer, Edge.left, rooms[0] - inner[0], inner[2] + high + inner[3]),
      (Ring.outer, Edge.right, rooms[1] - inner[1], inner[2] + high + inner[3]),
      (Ring.outer, Edge.top, rooms[2] - inner[2], across),
      (Ring.outer, Edge.bottom, rooms[3] - inner[3], across),
    ] {
      if width > 0 {
        wanted += slow_lengths(length, sizing).map(it => (ring, edge, width, it))
      }
    }
  }

  expect parts(tiling, sizing).map(it => (it.ring, it.edge, Int(it.width), Int(it.length)))
    == wanted
}
