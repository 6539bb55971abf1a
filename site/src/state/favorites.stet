// The quilts that have been given a heart, oldest first.
import storage
import widgets/toasts
import ../rules/design { Design, read_list }
import ../rules/quilt { Quilt }

live saved = storage.slot("favorites", List<Design>(), from_text: read_list)

pub live quilts = @saved.value.filter_map(design => design.quilt())

pub fn add(quilt: Quilt) {
  design = Design(quilt)
  @saved.change(designs => if not designs.has(design) { designs.push(design) })
}

pub action remove(quilt: Quilt) {
  overlap if running

  // One quilt can be saved in several ways, so this goes by what each design grows into.
  @saved.change(designs => designs.retain(design => design.quilt() != quilt))
  if await toasts.show_with_button("Removed from your favorites.", "Put it back") { add(quilt) }
}
