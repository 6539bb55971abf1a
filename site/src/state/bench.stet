// The quilt that's being worked on, its offspring, and the steps that led to it.
import json { Json }
import storage
import extra/undo { History }
import ../rules/breeding
import ../rules/design { Design, first_quilt }
import ../rules/fabric { Slot }
import ../rules/quilt { Quilt }
import ./preferences

// The seed decides the offspring, so Undo and a reload both bring back the same six.
data Bench is Json { design: Design, seed: Int }

const first_bench = Bench { design: Design(first_quilt), seed: 1 }

var history = History<Bench>.new(max_steps: 200)

live saved =
  storage.slot("bench", first_bench, from_text: read_bench, on.outside_change: @history.clear())

pub live current = @saved.value.design.quilt() else first_quilt
pub live can_go_back = @history.can_undo()
pub live can_go_forward = @history.can_redo()

// These two are separate values so that a change of fabric doesn't breed the litter again.
pub live layout = @current.layout
live seed = @saved.value.seed

live litter = breeding.breed(@layout, preferences.sizing, preferences.wishes, @seed)
pub live offspring = @litter.offspring.map(child => @current.dress(child))
pub live discarded = @litter.discarded

pub fn take_up(chosen: Quilt) { step_to(Bench { design: Design(chosen), seed: new_seed() }) }

pub fn breed_again() { take_up(@current) }

pub fn paint(square: Int, slot: Slot) {
  var painted = copy @current
  painted.paint(square, slot)
  step_to(Bench { design: Design(painted), seed: @seed })
}

pub fn shuffle_fabrics() {
  step_to(Bench { design: Design(@current.shuffled(new_seed())), seed: @seed })
}

pub fn go_back() {
  var bench = copy @saved.value
  if @history.undo(edit bench) { @saved.set(bench) }
}

pub fn go_forward() {
  var bench = copy @saved.value
  if @history.redo(edit bench) { @saved.set(bench) }
}

fn step_to(next: Bench) {
  if next == @saved.value { return }
  @history.record(@saved.value)
  @saved.set(next)
}

fn new_seed() -> Int { Random.below(1_000_000_000) }

// A damaged seed doesn't take the quilt with it. Trying the whole bench first keeps it a saved
// type.
fn read_bench(text: Str) -> Bench? {
  json.decode_saved<Bench>(text) catch _ { return salvage(text) }
}

fn salvage(text: Str) -> Bench? {
  parsed = json.parse(text) catch _ { return none }
  Bench { ..first_bench, design: try json.try_decode<Design>(parsed.root().at("design").json()) }
}
