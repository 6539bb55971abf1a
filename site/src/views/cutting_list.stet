// The tables of pieces to cut.
import fields
import extra/data_table { column }
import ../rules/border
import ../rules/cutting { Piece }
import ../rules/fabric { Slot, Stash }
import ../rules/part { Part }
import ../rules/ruler { Ruler }
import ./prints { Swatch }

pub data Line { letter: Text, fabric: Text, slot: Slot, cut: Int, finished: Int }
pub Line is fields.Fields

pub view CuttingList(pieces: [Piece], stash: Stash, ruler: Ruler) {
  live lines = pieces.map(it => Line {
    letter: it.letter,
    fabric: fabric.title(stash, it.slot),
    slot: it.slot,
    cut: it.cut,
    finished: it.finished,
  })

  live columns = [
    column("letter", "Piece"), column("fabric", "Fabric"), column("cut", "Cut square"),
    column("finished", "Finished"),
  ]
  live table = data_table.table(@lines, line => line.letter, @columns, default_sort: "letter")

  <data_table.Table table={@table} label="Cutting list" class="cutting-list in-pane">
    view cell(line, field) {
      match field {
        "letter" => <span class="piece">{line.letter}</span>
        "fabric" => <span class="named"><Swatch slot={line.slot}/>{line.fabric}</span>
        "cut" => <b>{ruler.length(line.cut)}</b>
        else => "{ruler.length(line.finished)}"
      }
    }
  </data_table.Table>
}

// `at` is a position in the list of parts. The sizes are widths, which the columns sort by.
pub data BorderLine { at: Int, name: Text, fabric: Text, cut: Int, finished: Int }
pub BorderLine is fields.Fields

pub view BorderList(parts: [Part], stash: Stash, ruler: Ruler) {
  live lines = List.filled_by(parts.size, at => BorderLine {
    at,
    name: "{parts[at].name()}, {parts[at].border_name()}",
    fabric: fabric.title(stash, parts[at].slot),
    cut: parts[at].cut_width,
    finished: parts[at].width,
  })

  live columns = [
    column("name", "Border"), column("fabric", "Fabric"), column("cut", "Cut strip"),
    column("finished", "Finished"),
  ]
  live table = data_table.table(@lines, line => line.name, @columns)
  live usual = border.usual_inner_width(ruler)

  <data_table.Table table={@table} label="Borders to cut" class="border-list in-pane">
    view cell(line, field) {
      part = parts.get(line.at) else return
      match field {
        "name" => <span class="piece">{line.name}</span>
        "fabric" => <span class="named"><Swatch slot={part.slot}/>{line.fabric}</span>
        "cut" => <b>{ruler.dimensions(part.cut_width, part.cut_length)}</b>
        else => "{ruler.dimensions(part.width, part.length)}"
      }
    }
  </data_table.Table>
  <p class="muted">"A strip's second measure runs across the fabric, and along its border."</p>
  if parts.any(it => it.ring == :inner and it.width != @usual) {
    <p class="other-width">
      "The inner border isn't {ruler.length(@usual)} wide on every side. It's never under your smallest piece. It takes all of a border that has no room for two strips, and all of the opposite one."
    </p>
  }
}
