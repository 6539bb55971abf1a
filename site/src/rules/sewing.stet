// An order in which to sew the seams, so that each is a straight line with no corner to set in.
//
// A seam has to wait for those that run into it. Unequal squares tend to spiral, so that every seam
// is waiting for another. The quilter's answer is a partial seam: sew one end now and the rest
// later.
import ./cutting { Piece }
import ./part { Edge, Part, Ring }
import ./seam { Seam, seams }

pub type Step = sew(Seam) | begin(Seam, end: Int) | finish(Seam)

// A seam that isn't finished, and those of its two ends that haven't been sewn.
data Pending { seam: Seam, open_ends: List<Int> }

pub fn steps(pieces: [Piece]) -> List<Step> {
  shortest_first = seams(pieces).sorted_by(it => it.to - it.from)
  var pending = shortest_first.map(it => Pending { seam: it, open_ends: [it.from, it.to] })
  var done = sew_all_ready(edit pending)
  while best_partial_seam(pending) is some((at, end)) {
    done.push(:begin(pending[at].seam, end))
    done += begin_and_sew(edit pending, at, end)
  }

  done
}

fn sew_all_ready(edit pending: List<Pending>) -> List<Step> {
  var done = List<Step>()
  while pending.find_where(it => is_ready(it.seam, pending)) is some(at) {
    next = pending.remove(at)
    done.push(if next.open_ends.size == 2 { :sew(next.seam) } else { :finish(next.seam) })
  }

  done
}

fn is_ready(waiting: Seam, pending: [Pending]) -> Bool {
  not pending.any(other => other.open_ends.any(end => other.seam.runs_into(waiting, end)))
}

fn begin_and_sew(edit pending: List<Pending>, at: Int, end: Int) -> List<Step> {
  pending[at].open_ends.retain(it => it != end)
  sew_all_ready(edit pending)
}

// The seam and the end that would free the most others. Of equals it takes the one between the
// largest pieces, since it's fiddly to stop halfway along a small one.
fn best_partial_seam(pending: [Pending]) -> (Int, Int)? {
  var useful = List<(Int, Int)>()
  for at, one in pending {
    for end in one.open_ends {
      if pending.any(other => one.seam.runs_into(other.seam, end)) { useful.push((at, end)) }
    }
  }

  useful.max_by(((at, end)) => {
    var trial = pending.list()
    (one, other) = pending[at].seam.pieces_at(end)
    (begin_and_sew(edit trial, at, end).size, min(one.cut, other.cut))
  })
}

pub fn Step.instruction(self) -> Text {
  match self {
    :sew(it) => "Sew {letters(it.before)} to {letters(it.after)}."
    :begin(it, end) => partial_instruction(it, end)
    :finish(it) => "Finish sewing {letters(it.before)} to {letters(it.after)}."
  }
}

fn partial_instruction(it: Seam, end: Int) -> Text {
  (one, other) = it.pieces_at(end)
  smaller = if one.cut < other.cut { one.letter } else { other.letter }
  side = end_name(it.direction, end == it.from)
  "Sew {one.letter} to {other.letter} from the {side}, and stop halfway along {smaller}."
}

table end_name(direction: seam.Direction, is_at_start: Bool) -> Str {
  :across | true  => "left"
  :across | false => "right"
  :down   | true  => "top"
  :down   | false => "bottom"
}

fn letters(pieces: [Piece]) -> Text { pieces.map(it => it.letter).join("+") }

// What to do once the squares are together: join each border's parts, and then add the borders.
pub fn border_instructions(parts: [Part]) -> List<Text> {
  var joining = List<Text>(), adding = List<Text>()
  for ring in Ring.all {
    for edge in Edge.all {
      own = parts.filter(it => it.ring == ring and it.edge == edge)
      names = own.map(it => it.name())
      if names.size > 1 { joining.push("Join {names.join(" to ")}, end to end.") }
      if own.first() is some(part) {
        adding.push("Add {names.join("+")} as the {part.border_name()} border.")
      }
    }
  }

  joining + adding
}
