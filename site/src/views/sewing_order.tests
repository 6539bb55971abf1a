import test_tabs { css }
import ./bred { Bred, Wanted }

with test_tabs

// How much of their edges the two share, if `one` is just above `other` or just to its left.
fn shared_length(one: Wanted, other: Wanted) -> Int {
  across = min(one.left + one.side, other.left + other.side) - max(one.left, other.left)
  down = min(one.top + one.side, other.top + other.side) - max(one.top, other.top)
  if one.top + one.side == other.top { return max(across, 0) }
  if one.left + one.side == other.left { max(down, 0) } else { 0 }
}

fn edge(piece: Wanted, name: Str) -> Int {
  match name {
    "left" => piece.left
    "right" => piece.left + piece.side
    "top" => piece.top
    "bottom" => piece.top + piece.side
    else => panic("that isn't an edge")
  }
}

fn named(quilt: Bred, letters: Str) -> List<Wanted> {
  letters.split('+').list().map(letter => quilt.piece(letter))
}

test "following a bred quilt's steps joins edges of equal length, and all neighbors once" {
  set_time_limit(240s)
  quilt = bred.each_pattern()
  var joined = List<Text>(), partial = List<Text>()
  for step in quilt.tab.texts(css(".steps li")) {
    plain = step.replace("Finish sewing", "Sew").replace(",", "").replace(".", "")
    match plain.words().list() {
      ["Sew", before, "to", after] => {
        (ones, others) = (named(quilt, before), named(quilt, after))
        shared = ones.sum(one => others.sum(other => shared_length(one, other)))
        expect ones.sum(it => it.side) == shared and others.sum(it => it.side) == shared
        joined += neighbors(ones, others)
      }
      ["Sew", before, "to", after, "from", "the", end, "and", "stop", "halfway", "along", stop] => {
        (one, other) = (quilt.piece(before), quilt.piece(after))
        expect edge(one, end) == edge(other, end) and (stop == before or stop == after)
        expect quilt.piece(stop).side == shared_length(one, other)
        partial.push(step)
      }
      else => panic("that isn't a step")
    }
  }

  expect joined.sorted() == neighbors(quilt.pieces, quilt.pieces).sorted()
  expect quilt.tab.texts(css(".steps .partial")) == partial
}

fn neighbors(ones: [Wanted], others: [Wanted]) -> List<Text> {
  ones.flat_map(
    one => others.filter(it => shared_length(one, it) > 0).map(it => one.letter + it.letter)
  )
}
