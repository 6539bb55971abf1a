// The table of pieces to cut.
import fields
import extra/data_table { column }
import ../rules/cutting { Piece }
import ../rules/fabric { Slot, Stash }
import ../rules/ruler { Ruler }
import ./prints { Swatch }

pub data Line { letter: Text, fabric: Text, slot: Slot, cut: Int, finished: Int }
pub Line is fields.Fields

pub view CuttingList(pieces: [Piece], stash: Stash, units: Ruler) {
  live lines = pieces.map(it => Line {
    letter: it.letter,
    fabric: fabric.title(stash, it.slot),
    slot: it.slot,
    cut: it.cut,
    finished: it.finished,
  })

  live columns = [
    column("letter", "Piece"), column("fabric", "Fabric"), column("cut", "Cut square"),
    column("finished", "Finished"),
  ]
  live table = data_table.table(@lines, line => line.letter, @columns, default_sort: "letter")

  <data_table.Table table={@table} label="Cutting list" cards={false} class="cutting-list">
    view cell(line, field) {
      match field {
        "letter" => <span class="piece">{line.letter}</span>
        "fabric" => <span class="named"><Swatch slot={line.slot}/>{line.fabric}</span>
        "cut" => <b>{units.length(line.cut)}</b>
        else => "{units.length(line.finished)}"
      }
    }
  </data_table.Table>
}
