// The six fabrics, which every quilt shares, and the one that's picked for painting.
import storage
import widgets/toasts
import ../rules/fabric { Collection, Fabric, Slot }

live saved = storage.slot("fabrics", Collection.hearth.fabrics())

pub live fabrics = @saved.value
pub var brush: Slot = 0

pub fn pick_brush(slot: Slot) { @brush = slot }

pub fn set_fabric(slot: Slot, cloth: Fabric) { @saved.change(it => it[slot] = copy cloth) }

pub action use_collection(collection: Collection) {
  overlap if running

  before = copy @fabrics
  @saved.set(collection.fabrics())
  if Collection.all.any(it => it.fabrics() == before) { return }
  if await toasts.show_with_button("Your own fabrics were replaced.", "Bring them back") {
    @saved.set(before)
  }
}
