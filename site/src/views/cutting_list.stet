// The tables of pieces to cut: one of the squares, and one of the borders' parts.
import fields
import extra/data_table { column }
import ../rules/border
import ../rules/cutting { Piece }
import ../rules/fabric { Slot, Stash }
import ../rules/part { Part }
import ../rules/ruler { Ruler }
import ./prints { Swatch }

// A row holds all that it shows. Its sizes sort by `cut` and `finished`, which for a part are its
// widths.
pub data Row {
  name: Text,
  fabric: Text,
  slot: Slot,
  cut: Int,
  cut_text: Text,
  finished: Int,
  finished_text: Text,
}

pub Row is fields.Fields

pub view CuttingList(pieces: [Piece], stash: Stash, ruler: Ruler) {
  <PieceTable
    rows={pieces.map(piece => square_row(piece, stash, ruler))}
    label="Cutting list"
    name_heading="Piece"
    cut_heading="Cut square"
    default_sort="name"
    class="cutting-list"
  />
}

pub view BorderList(parts: [Part], stash: Stash, ruler: Ruler) {
  <PieceTable
    rows={parts.map(part => part_row(part, stash, ruler))}
    label="Borders to cut"
    name_heading="Border"
    cut_heading="Cut strip"
    class="border-list"
  />
  <p class="muted">"A strip's second measure runs across the fabric, and along its border."</p>
  if border.has_unusual_inner_width(parts, ruler) {
    <p class="other-width">
      "The inner border isn't {ruler.length(border.usual_inner_width(ruler))} wide on every side. It's never under your smallest piece. It takes all of a border that has no room for two strips, and all of the opposite one."
    </p>
  }
}

fn square_row(piece: Piece, stash: Stash, ruler: Ruler) -> Row {
  Row {
    name: piece.letter,
    fabric: fabric.title(stash, piece.slot),
    slot: piece.slot,
    cut: piece.cut,
    cut_text: ruler.length(piece.cut),
    finished: piece.finished,
    finished_text: ruler.length(piece.finished),
  }
}

fn part_row(part: Part, stash: Stash, ruler: Ruler) -> Row {
  Row {
    name: "{part.name()}, {part.border_name()}",
    fabric: fabric.title(stash, part.slot),
    slot: part.slot,
    cut: part.cut_width,
    cut_text: ruler.dimensions(part.cut_width, part.cut_length),
    finished: part.width,
    finished_text: ruler.dimensions(part.width, part.length),
  }
}

// With no `default_sort`, the rows start in the order that they're given.
view PieceTable(
  rows: List<Row>,
  label: Str,
  name_heading: Str,
  cut_heading: Str,
  default_sort: Str = "",
  ...div,
) {
  live columns = [
    column("name", name_heading),
    column("fabric", "Fabric"),
    column("cut", cut_heading),
    column("finished", "Finished"),
  ]
  live table = data_table.table(rows, row => row.name, @columns, default_sort: default_sort)

  <data_table.Table table={@table} label={label} class="in-pane" ...>
    view cell(row, field) {
      match field {
        "name" => <span class="piece">{row.name}</span>
        "fabric" => <span class="named"><Swatch slot={row.slot}/>{row.fabric}</span>
        "cut" => <b>{row.cut_text}</b>
        else => "{row.finished_text}"
      }
    }
  </data_table.Table>
}
