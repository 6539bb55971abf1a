// Choosing fabrics, and painting the squares with them.
import icons { Icon }
import ../rules/fabric { Collection, Fabric, Print, Slot }
import ../rules/square { largest_first }
import ../state/bench
import ../state/preferences
import ../state/stash
import ./frame { UnitFrame }
import ./prints { Swatch }
import ./shapes { PatchRect }

pub view FabricPanel() {
  <header>
    <hgroup>
      <h2>"Assign fabrics"</h2>
      <p>"Pick a swatch, then press squares on the quilt to paint them."</p>
    </hgroup>
    <button class="primary" on.click={bench.shuffle_fabrics()}>
      <Icon name={icons.shuffle}/>"Shuffle"
    </button>
  </header>
  <div class="stash">
    for slot, cloth in stash.fabrics key slot { <FabricRow slot={slot} cloth={cloth}/> }
  </div>
  <h3>"Or paint them here"</h3>
  <SquareButtons/>
  <h3>"Start from a collection"</h3>
  <div class="collections">
    for collection in Collection.all { <CollectionButton collection={collection}/> }
  </div>
}

// Drawn over the quilt, to catch presses on its squares.
pub view PaintTargets() {
  live squares_frame = UnitFrame.of_squares(bench.layout.tiling, preferences.sizing)

  <g class="targets">
    for at, square in bench.layout.tiling.squares key at {
      <PatchRect
        class="target"
        role="presentation"
        patch={@squares_frame.patch(square)}
        on.click={bench.paint(at, stash.brush)}
      />
    }
  </g>
}

view FabricRow(slot: Slot, cloth: Fabric) {
  live number = slot + 1

  <button
    class="plain brush"
    aria-label="Paint with fabric {@number}"
    aria-pressed={stash.brush == slot}
    on.click={stash.pick_brush(slot)}
  >
    <Swatch slot={slot} class="sample"/>
    if stash.brush == slot {
      <span class="picked"><Icon name={icons.paintbrush}/></span>
    }
  </button>
  <input
    aria-label="Name of fabric {@number}"
    maxlength="24"
    value={cloth.name}
    on.input={stash.set_fabric(slot, Fabric { ..cloth, name: value })}
  />
  <select
    aria-label="Print of fabric {@number}"
    value={cloth.print}
    on.change={stash.set_fabric(slot, Fabric { ..cloth, print: value })}
  >
    for print in Print.all { <option value={print.name}>{print.label}</option> }
  </select>
  <input
    type="color"
    aria-label="Color of fabric {@number}"
    value={cloth.color}
    on.input={stash.set_fabric(slot, Fabric { ..cloth, color: value })}
  />
}

// The quilt's smallest squares are too small for a finger, and none of them takes the keyboard.
view SquareButtons() {
  live squares = bench.layout.tiling.squares

  <div class="squares">
    for rank, at in largest_first(@squares) key rank {
      slot = bench.current.slots[at]
      color = stash.fabrics[slot].color
      <button
        aria-label="Square {rank + 1}, of side {@squares[at].side}, in {fabric.title(stash.fabrics, slot)}"
        style.background-color={color}
        style.color={prints.ink_on(color)}
        on.click={bench.paint(at, stash.brush)}
      >
        "{@squares[at].side}"
      </button>
    }
  </div>
}

view CollectionButton(collection: Collection) {
  <button
    aria-pressed={collection.fabrics() == stash.fabrics}
    on.click={stash.use_collection(collection)}
  >
    <span class="bundle">
      for slot, cloth in collection.fabrics() key slot {
        <span style.background-color={cloth.color}></span>
      }
    </span>
    {collection.label}
  </button>
}
