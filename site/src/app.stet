// Breeds rectangles of squares from electrical networks, and prints them as quilt plans.
import ./rules/fabric { Collection }
import ./rules/layout
import ./rules/network
import ./rules/quilt { Quilt }
import ./rules/sizing
import ./views/picture { Caption, Picture, SideLabels }
import ./views/prints { Prints }

const first_quilt = Quilt(layout.grow(network.founder) else panic("the founder grows"))
const stash = Collection.hearth.fabrics()

view Page() {
  <div class="page">
    <Prints stash={stash}/>
    <header class="masthead">
      <h1>"Quilt of Unequal Squares"</h1>
      <p>"Breed a rectangle of squares from a hidden circuit, then sew it."</p>
    </header>
    <main class="workroom">
      <section class="stage" aria-label="Your quilt">
        <Picture quilt={first_quilt} role="img" aria-label="The quilt">
          <SideLabels quilt={first_quilt} stash={stash}/>
        </Picture>
        <Caption tiling={first_quilt.layout.tiling} sizing={sizing.lap_quilt}/>
      </section>
    </main>
  </div>
}
