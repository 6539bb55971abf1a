import test_tabs { css }
import ../rules/samples { exactly, with_linen }
import ../rules/sizing { Sizing }
import ./bred { Bred, Wanted }
import ./visits { first_pattern, open_pattern }

with test_tabs

test "the sewing order unwinds both of the first quilt's spirals" {
  tab = open_pattern()
  expect tab.texts(css(".steps li")) == [
    "Sew G to I from the right, and stop halfway along I.",
    "Sew G+I to F.",
    "Sew I+F to E.",
    "Sew D to I+E.",
    "Sew B to G+F.",
    "Sew H to D from the left, and stop halfway along H.",
    "Sew C to H+D.",
    "Sew A to C+H.",
    "Sew A+H to B+G.",
    "Finish sewing H+G to D+I.",
  ]
  expect tab.count(css(".steps .partial")) == 2
}

// How much of their edges the two share, if `one` is just above `other` or just to its left.
fn shared_length(one: Wanted, other: Wanted) -> Int {
  across = min(one.left + one.side, other.left + other.side) - max(one.left, other.left)
  down = min(one.top + one.side, other.top + other.side) - max(one.top, other.top)
  if one.top + one.side == other.top { return max(across, 0) }
  if one.left + one.side == other.left { max(down, 0) } else { 0 }
}

fn edge(piece: Wanted, name: Str) -> Int {
  match name {
    "left" => piece.left
    "right" => piece.left + piece.side
    "top" => piece.top
    "bottom" => piece.top + piece.side
    else => panic("that isn't an edge")
  }
}

fn named(quilt: Bred, letters: Str) -> List<Wanted> {
  letters.split('+').list().map(letter => quilt.piece(letter))
}

test "following a bred quilt's steps joins edges of equal length, and all neighbors once" {
  set_time_limit(240s)
  quilt = bred.each_pattern()
  var joined = List<Text>(), partial = List<Text>()
  for step in quilt.tab.texts(css(".steps li")) {
    plain = step.replace("Finish sewing", "Sew").replace(",", "").replace(".", "")
    match plain.words().list() {
      ["Sew", before, "to", after] => {
        (ones, others) = (named(quilt, before), named(quilt, after))
        shared = ones.sum(one => others.sum(other => shared_length(one, other)))
        expect ones.sum(it => it.side) == shared and others.sum(it => it.side) == shared
        joined += neighbors(ones, others)
      }
      ["Sew", before, "to", after, "from", "the", end, "and", "stop", "halfway", "along", stop] => {
        (one, other) = (quilt.piece(before), quilt.piece(after))
        expect edge(one, end) == edge(other, end) and (stop == before or stop == after)
        expect quilt.piece(stop).side == shared_length(one, other)
        partial.push(step)
      }
      else => panic("that isn't a step")
    }
  }

  expect joined.sorted() == neighbors(quilt.pieces, quilt.pieces).sorted()
  expect quilt.tab.texts(css(".steps .partial")) == partial
}

fn neighbors(ones: [Wanted], others: [Wanted]) -> List<Text> {
  ones.flat_map(
    one => others.filter(it => shared_length(one, it) > 0).map(it => one.letter + it.letter)
  )
}

// The first quilt's squares take ten steps.
fn last_steps(sizing: Sizing) -> List<Text> { first_pattern(sizing).texts(css(".steps li"))[10..] }

test "the steps end by joining the borders' parts, and adding left, right, top and bottom" {
  expect last_steps(exactly(70, 90)) == [
    "Join L1 to L2, end to end.",
    "Join R1 to R2, end to end.",
    "Join T1 to T2 to T3, end to end.",
    "Join B1 to B2 to B3, end to end.",
    "Add L1+L2 as the left border.",
    "Add R1+R2 as the right border.",
    "Add T1+T2+T3 as the top border.",
    "Add B1+B2+B3 as the bottom border.",
  ]
}

test "a border of one piece isn't joined, and one that has no room isn't added" {
  expect last_steps(Sizing { ..exactly(66, 66), fabric_width: 108 * 8 })
    == ["Add T1 as the top border.", "Add B1 as the bottom border."]
}

test "all the parts are joined, inner ones first, and then the inner border goes on before the outer" {
  expect last_steps(with_linen(90, 100)) == [
    "Join IL1 to IL2, end to end.",
    "Join IR1 to IR2, end to end.",
    "Join IT1 to IT2, end to end.",
    "Join IB1 to IB2, end to end.",
    "Join L1 to L2, end to end.",
    "Join R1 to R2, end to end.",
    "Join T1 to T2 to T3, end to end.",
    "Join B1 to B2 to B3, end to end.",
    "Add IL1+IL2 as the inner left border.",
    "Add IR1+IR2 as the inner right border.",
    "Add IT1+IT2 as the inner top border.",
    "Add IB1+IB2 as the inner bottom border.",
    "Add L1+L2 as the left border.",
    "Add R1+R2 as the right border.",
    "Add T1+T2+T3 as the top border.",
    "Add B1+B2+B3 as the bottom border.",
  ]
}

test "a side that's all inner border has no outer one to add" {
  expect last_steps(Sizing { ..with_linen(66, 66), fabric_width: 108 * 8 })
    == ["Add IT1 as the inner top border.", "Add IB1 as the inner bottom border."]
}
