// Mutates a layout's network many times, and offers the six best offspring that can be sewn.
import json { Json }
import random { Rng }
import ./border
import ./fabric { Slot }
import ./layout { Layout }
import ./mutation { Mutation }
import ./sizing { Sizing }
import ./tiling { Tiling }

const litter_size = 6
pub const fewest_squares = 5
const fewest_mutations = 80
const most_mutations = 900

pub table Growth | label: Str {
  fewer          | "Fewer"
  either         | "Any"
  more           | "More"
}

pub Growth is Json

// Offspring that meet the wishes come first. Others fill any places that are left.
pub data Wishes is Json { growth: Growth = :either, all_different: Bool = false }

// `discarded` counts the different layouts that had a piece too small to sew.
pub data Litter { offspring: List<Layout>, discarded: Int }

pub fn breed(parent: Layout, sizing: Sizing, wishes: Wishes, seed: Int) -> Litter {
  claim result.offspring.size <= 6
  claim every child in result.offspring {
    every square in child.tiling.squares {
      square.side * sizing.unit(child.tiling) >= sizing.smallest
    }
  }

  claim every child in result.offspring { 5 <= child.tiling.squares.size <= 24 }
  claim are_new(result.offspring, parent)

  // Just those that can't be sewn count as discarded, and the rest fill all the places they can.
  spec found = explore(parent, sizing, wishes, seed)
  claim result.discarded == found.count(it => not sizing.can_sew(it.tiling))
  claim result.offspring.size == min(6, found.size - result.discarded)

  // A child that misses a wish comes after all that were found to meet them, and can be sewn.
  claim every at, child in result.offspring {
    meets(wishes, child.tiling, parent.tiling) or every other in found {
      if sizing.can_sew(other.tiling) and meets(wishes, other.tiling, parent.tiling) {
        result.offspring[..at].has(other)
      }
    }
  }

  // After the wishes, less border comes first. No child is ahead of one that beats it on that.
  claim every at, child in result.offspring {
    every other in found {
      if sizing.can_sew(other.tiling)
          and missed_wishes(other.tiling, parent.tiling, wishes)
            <= missed_wishes(child.tiling, parent.tiling, wishes)
          and border.area(other.tiling, sizing) < border.area(child.tiling, sizing) {
        result.offspring[..at].has(other)
      }
    }
  }

  mutants = explore(parent, sizing, wishes, seed)
  ranked = mutants.sorted_by(it => rank(it.tiling, parent.tiling, sizing, wishes))
  sewable = ranked.filter(it => sizing.can_sew(it.tiling))

  // Those that meet the wishes have the lowest ranks, so they're now at the front.
  prove every later in 0..sewable.size {
    every earlier in 0..later {
      rank(sewable[earlier].tiling, parent.tiling, sizing, wishes)
        <= rank(sewable[later].tiling, parent.tiling, sizing, wishes)
    }
  }

  // That's because the wishes are the first part of a rank.
  prove every later in 0..sewable.size {
    every earlier in 0..later {
      if meets(wishes, sewable[later].tiling, parent.tiling) {
        meets(wishes, sewable[earlier].tiling, parent.tiling)
      }
    }
  }

  prove every it in found {
    if sizing.can_sew(it.tiling) { sewable.has(it) }
  }

  Litter { offspring: sewable.first_items(litter_size), discarded: ranked.size - sewable.size }
}

pub proof fn an_inner_border_leaves_the_litter_alone(
  parent: Layout,
  sizing: Sizing,
  wishes: Wishes,
  seed: Int,
  inner_slot: Slot?,
) {
  claim breed(parent, Sizing { ..sizing, inner_slot }, wishes, seed)
    == breed(parent, sizing, wishes, seed)
}

// None has the same sides as the parent, or as another of them.
spec fn are_new(layouts: [Layout], parent: Layout) -> Bool {
  layouts.all_distinct(it => sides(it.tiling))
    and every it in layouts { sides(it.tiling) != sides(parent.tiling) }
}

spec fn meets(wishes: Wishes, child: Tiling, parent: Tiling) -> Bool {
  gained = child.squares.size - parent.squares.size
  (wishes.growth != :fewer or gained < 0)
    and (wishes.growth != :more or gained > 0)
    and (not wishes.all_different or child.is_all_different())
}

// Takes random walks from the parent until six faultless layouts have turned up, or it has tried
// long enough. The walks start short, so that close relatives are found first.
fn explore(parent: Layout, sizing: Sizing, wishes: Wishes, seed: Int) -> List<Layout> {
  claim are_new(result, parent)
  claim every mutant in result { mutant.tiling.squares.size >= 5 }

  var rng = random.new(seed), current = copy parent, walk_ends = 0
  var found = List<Layout>(), seen = Set.of([sides(parent.tiling)]), sewable = 0, faultless = 0
  for tried in 0..most_mutations {
    invariant seen.has(sides(parent.tiling)) and every it in found { seen.has(sides(it.tiling)) }
    invariant are_new(found, parent)

    if tried >= fewest_mutations and faultless >= litter_size { break }

    // Fewer squares make larger pieces. So if little can be sewn, it heads that way and keeps
    // going.
    is_running_out = tried > most_mutations / 2 and sewable < litter_size
    if not is_running_out and tried >= walk_ends {
      current = copy parent
      walk_ends = tried + rng.between(2, 4 + tried / 60)
    }

    step = choose_mutation(if is_running_out { :fewer } else { wishes.growth }, edit rng)
    mutant = mutation.regrow(current, step, edit rng) else continue
    tiling = mutant.tiling
    if tiling.squares.size < fewest_squares { continue }
    current = mutant

    if seen.has(sides(tiling)) { continue }
    seen.add(sides(tiling))
    found.push(mutant)
    if not sizing.can_sew(tiling) { continue }
    sewable += 1
    if missed_wishes(tiling, parent.tiling, wishes) + flaws(tiling, sizing) == 0 { faultless += 1 }
  }

  found
}

fn choose_mutation(growth: Growth, edit rng: Rng) -> Mutation {
  if rng.chance(0.2) { return :move_battery }
  match (rng.chance(chance_of_adding(growth)), rng.chance(0.5)) {
    (true, true) => :add_wire
    (true, false) => :split_junction
    (false, true) => :cut_wire
    (false, false) => :merge_junctions
  }
}

table chance_of_adding(growth: Growth) -> F64 {
  :fewer  => 0.3
  :either => 0.55
  :more   => 0.7
}

// Layouts that only rearrange the same pieces count as one.
fn sides(tiling: Tiling) -> List<Size> {
  claim is_permutation(result, tiling.squares.map(it => it.side))
  claim every at in 1..result.size { result[at - 1] <= result[at] }

  tiling.squares.map(it => it.side).sorted()
}

// The lowest comes first. All-different layouts are rare, so they win ties even when nobody asked
// for them.
fn rank(child: Tiling, parent: Tiling, sizing: Sizing, wishes: Wishes) -> (Int, Int, Int, Bool) {
  (
    missed_wishes(child, parent, wishes),
    border.area(child, sizing),
    flaws(child, sizing),
    not child.is_all_different(),
  )
}

// The wish for fewer or more squares outweighs the other.
fn missed_wishes(child: Tiling, parent: Tiling, wishes: Wishes) -> Size {
  claim (result == 0) == meets(wishes, child, parent)

  has_wrong_count = match wishes.growth {
    :fewer => child.squares.size >= parent.squares.size
    :either => false
    :more => child.squares.size <= parent.squares.size
  }

  has_unwanted_twins = wishes.all_different and not child.is_all_different()
  2 * Int(has_wrong_count) + Int(has_unwanted_twins)
}

// How far a child is from what any quilter would want. An exact quilt's shape is her own choice.
fn flaws(child: Tiling, sizing: Sizing) -> Size {
  (short, long) = (min(child.width, child.height), max(child.width, child.height))
  is_narrow = not sizing.is_exact and long * 2 > short * 3
  has_tacked_on_square = child.squares.any(it => it.side == short)
  is_undersized = if sizing.is_exact {
    border.area(child, sizing) * 4 > sizing.width * sizing.length
  } else {
    long * sizing.unit(child) * 4 < sizing.longest * 3
  }

  2 * Int(is_narrow) + 2 * Int(has_tacked_on_square) + Int(is_undersized)
}
