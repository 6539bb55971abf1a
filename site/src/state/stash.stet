// The six fabrics, which every quilt shares, and the one that's picked for painting.
import router
import storage
import widgets/toasts
import ../rules/fabric { Collection, Fabric, Slot, first_stash, read_stash }

live saved = storage.slot("fabrics", first_stash, from_text: read_stash)

pub live fabrics = @saved.value
pub var brush: Slot = 0

pub fn pick_brush(slot: Slot) { @brush = slot }

pub fn set_fabric(slot: Slot, cloth: Fabric) { @saved.change(it => it[slot] = copy cloth) }

// Each time that fabrics of your own are replaced, even by bringing others back, they're offered
// until you answer.
pub action use_collection(collection: Collection) {
  overlap if running

  var next = collection.fabrics()
  loop {
    replaced = copy @fabrics
    @saved.set(next)
    if Collection.all.any(it => it.fabrics() == replaced) { return }
    notice = "Your own fabrics were replaced."
    if not await toasts.show_with_button(notice, "Bring them back", duration: 0s) { return }
    next = replaced
  }
}

// Fabrics that are on offer aren't saved anywhere.
task guard_replaced_fabrics {
  run while use_collection.running

  await router.ask_before_leaving("Leave without bringing your own fabrics back?")
}
