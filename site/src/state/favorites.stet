// The quilts that have been given a heart, oldest first.
import storage
import widgets/toasts
import ../rules/design { Design }
import ../rules/quilt { Quilt }

live saved = storage.slot("favorites", List<Design>())

pub live quilts = @saved.value.filter_map(design => design.quilt())

pub fn add(quilt: Quilt) {
  design = Design(quilt)
  @saved.change(designs => if not designs.has(design) { designs.push(design) })
}

pub action remove(quilt: Quilt) {
  overlap if running

  design = Design(quilt)
  @saved.change(designs => designs.retain(other => other != design))
  if await toasts.show_with_button("Removed from your favorites.", "Put it back") { add(quilt) }
}
