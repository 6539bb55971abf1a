// A quilt as it's saved. That's just its network and its fabrics, so the squares are grown and
// checked again whenever it's loaded.
import json { Json }
import ./breeding { fewest_squares }
import ./fabric { Slot }
import ./layout
import ./network { Network }
import ./quilt { Quilt }

pub data Design is Json { network: Network, slots: List<Slot> }

pub const first_quilt = Quilt(layout.grow(network.founder) else panic("the founder grows"))

pub fn Design.new(quilt: Quilt) -> Design {
  Design { network: quilt.layout.network, slots: quilt.slots }
}

// Returns none if what was saved has been damaged.
pub fn Design.quilt(self) -> Quilt? {
  // Breeding never goes below this, and can't always climb back from there.
  if @network.wires.size < fewest_squares { return none }

  ids = @network.with_battery().map(wire => wire.id)
  if Set.of(ids).size < ids.size { return none }
  Quilt.of(try layout.grow(@network), @slots)
}

// A damaged design doesn't take the others with it. Trying the whole list first keeps it a saved
// type, so that check stops a change to Design that would lose people's favorites.
pub fn read_list(saved: Str) -> List<Design>? {
  json.decode_saved<List<Design>>(saved) catch _ { return salvage(saved) }
}

fn salvage(saved: Str) -> List<Design>? {
  parsed = json.parse(saved) catch _ { return none }
  items = try parsed.root().as_list()
  items.list().filter_map(item => json.try_decode<Design>(item.json()))
}
