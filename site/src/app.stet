// Breeds rectangles of squares from electrical networks, and prints them as quilt plans.
import widgets/shortcuts { Command }
import widgets/tabs
import widgets/toasts
import widgets/tooltips
import ./state/bench
import ./state/preferences
import ./state/stash
import ./views/fabrics { FabricPanel, PaintTargets }
import ./views/nursery { Nursery }
import ./views/picture { SideLabels }
import ./views/prints { Prints }
import ./views/sheet { PrintPanel, Sheet }
import ./views/shelf { Shelf }
import ./views/stage { Stage }
import ./views/warning { TooFineWarning }
import ./views/wiring { CircuitPanel, Wiring }

table Room | label: Str {
  breed    | "Breed"
  circuit  | "Circuit"
  fabrics  | "Fabrics"
  pattern  | "Pattern"
}

type Shortcut = undo | redo

const commands = [
  Command { id: Shortcut.undo, label: "Undo", keys: "mod+z" },
  Command { id: Shortcut.redo, label: "Redo", keys: "mod+shift+z" },
]

var room = Room.breed

view Page() {
  var listener = shortcuts.Listener()

  <div
    class="page"
    on.keydown={if @listener.press(event, commands) is some(shortcut) { run(shortcut) }}
  >
    <Prints stash={stash.fabrics}/>
    <Masthead/>
    <main>
      <tabs.Panel id="rooms" class="workroom" class.for-pattern={@room == :pattern}>
        <Workroom/>
      </tabs.Panel>
      <Shelf/>
    </main>
    <toasts.ToastList/>
    <tooltips.Tooltips/>
  </div>
}

view Masthead() {
  <header id="masthead" class="masthead">
    <h1>"Quilt of Unequal Squares"</h1>
    <p>"Breed a rectangle of squares from a hidden circuit, then sew it."</p>
    <tabs.Tabs
      id="rooms"
      aria-label="Steps"
      items={Room.all}
      selected={@room}
      on.select={@room = value}
    >
      view label(choice) { {choice.label} }
    </tabs.Tabs>
  </header>
}

view Workroom() {
  if @room != :pattern {
    <Stage>
      if @room == :circuit { <Wiring/> }
      <SideLabels quilt={bench.current} stash={stash.fabrics} sizing={preferences.sizing}/>
      if @room == :fabrics { <PaintTargets/> }
    </Stage>
  }
  <Sheet is_on_screen={@room == :pattern}/>
  <div class="panel">
    <TooFineWarning/>
    match @room {
      :breed => <Nursery/>
      :circuit => <CircuitPanel/>
      :fabrics => <FabricPanel/>
      :pattern => <PrintPanel/>
    }
  </div>
}

fn run(shortcut: Shortcut) {
  match shortcut {
    :undo => bench.go_back()
    :redo => bench.go_forward()
  }
}
