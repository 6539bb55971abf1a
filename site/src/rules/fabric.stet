// The six fabrics that a quilt is made from.
import colors { Color }
import json { Json }

pub const count = 6

// A fabric's place among the six. Pieces refer to it, so changing a fabric changes all its pieces.
pub type Slot = Int where 0 <= it < count

pub table Print | label: Str {
  solid         | "Solid"
  dots          | "Dots"
  stripes       | "Stripes"
  gingham       | "Gingham"
  blossom       | "Blossom"
  rings         | "Rings"
  crosses       | "Crosses"
}

pub Print is Json

pub data Fabric is Json { name: Text, color: Color, print: Print }

pub type Stash = [Fabric; count]

pub const first_stash = Collection.hearth.fabrics()

// A damaged fabric starts again, and the others stay. Trying the whole stash first keeps it a saved
// type.
pub fn read_stash(saved: Str) -> Stash? {
  json.decode_saved<Stash>(saved) catch _ { return salvage(saved) }
}

fn salvage(saved: Str) -> Stash? {
  parsed = json.parse(saved) catch _ { return none }
  if parsed.root().as_list() is none { return none }

  var stash = first_stash
  for slot in 0..count {
    if json.try_decode<Fabric>(parsed.root().item(slot).json()) is some(kept) { stash[slot] = kept }
  }

  stash
}

// The number tells fabrics apart on a black and white printout, and when names are blank or alike.
pub fn title(stash: Stash, slot: Slot) -> Text {
  name = stash[slot].name.trim()
  "{if name.is_empty() { "Fabric" } else { name }} #{slot + 1}"
}

pub table Collection | label: Str {
  hearth             | "Hearth"
  indigo             | "Indigo"
  amish              | "Amish"
  orchard            | "Orchard"
}

pub fn Collection.fabrics(self) -> Stash {
  match self {
    :hearth => [
      fabric("Madder", "#b8432f", :blossom),
      fabric("Midnight", "#24385b", :rings),
      fabric("Ochre", "#e0a339", :dots),
      fabric("Linen", "#efe3cb", :stripes),
      fabric("Spruce", "#3f7a70", :crosses),
      fabric("Blush", "#e5a595", :gingham),
    ]
    :indigo => [
      fabric("Deep vat", "#17264a", :rings),
      fabric("Rice paper", "#f1ecdf", :crosses),
      fabric("Woad", "#3b619a", :blossom),
      fabric("Mist", "#b7cde0", :stripes),
      fabric("Denim", "#7295bd", :dots),
      fabric("Persimmon", "#c8582c", :solid),
    ]
    :amish => [
      fabric("Plum", "#5d2a5c", :solid),
      fabric("Peacock", "#12707a", :solid),
      fabric("Cranberry", "#a8233c", :solid),
      fabric("Coal", "#23222a", :solid),
      fabric("Cornflower", "#5f7fd0", :solid),
      fabric("Moss", "#8a9a3c", :solid),
    ]
    :orchard => [
      fabric("Pear", "#b9c96b", :gingham),
      fabric("Petal", "#f6c9cf", :blossom),
      fabric("Leaf", "#4e7d4a", :dots),
      fabric("Cream", "#fbf1d8", :crosses),
      fabric("Cherry", "#cf4257", :dots),
      fabric("Apricot", "#f3a860", :stripes),
    ]
  }
}

fn fabric(name: Str, hex: Str, print: Print) -> Fabric {
  Fabric { name, color: colors.parse(hex) else panic("a collection's color is misspelled"), print }
}
