// Breeds rectangles of squares from electrical networks, and prints them as quilt plans.
import widgets/shortcuts { Command }
import widgets/toasts
import widgets/tooltips
import ./rules/fabric { Collection }
import ./state/bench
import ./views/nursery { Nursery }
import ./views/picture { SideLabels }
import ./views/prints { Prints }
import ./views/shelf { Shelf }
import ./views/sizes { TooFineWarning }
import ./views/stage { Stage }

const stash = Collection.hearth.fabrics()

type Shortcut = undo | redo

const commands = [
  Command { id: Shortcut.undo, label: "Undo", keys: "mod+z" },
  Command { id: Shortcut.redo, label: "Redo", keys: "mod+shift+z" },
]

view Page() {
  var listener = shortcuts.Listener()

  <div
    class="page"
    on.keydown={if @listener.press(event, commands) is some(shortcut) { run(shortcut) }}
  >
    <Prints stash={stash}/>
    <header id="masthead" class="masthead">
      <h1>"Quilt of Unequal Squares"</h1>
      <p>"Breed a rectangle of squares from a hidden circuit, then sew it."</p>
    </header>
    <main class="workroom">
      <Stage><SideLabels quilt={bench.current} stash={stash}/></Stage>
      <div class="panel"><TooFineWarning/><Nursery/></div>
    </main>
    <Shelf/>
    <toasts.ToastList/>
    <tooltips.Tooltips/>
  </div>
}

fn run(shortcut: Shortcut) {
  match shortcut {
    :undo => bench.go_back()
    :redo => bench.go_forward()
  }
}
