// The choices that apply to every quilt.
import storage
import ../rules/breeding { Growth, Wishes }
import ../rules/fabric { Slot }
import ../rules/measure { Measure }
import ../rules/ruler { Ruler }
import ../rules/sizing { Marks, Sizing, lap_quilt }

live saved_sizing = storage.slot("sizing", lap_quilt)
live saved_wishes = storage.slot("wishes", Wishes {})

// A damaged save can hold measures that the controls don't offer, and so couldn't show.
pub live sizing = measure.converted(@saved_sizing.value, @saved_sizing.value.ruler)
pub live wishes = @saved_wishes.value

pub fn wish_for_growth(growth: Growth) { @saved_wishes.change(it => it.growth = growth) }

pub fn wish_for_all_different(is_wanted: Bool) {
  @saved_wishes.change(it => it.all_different = is_wanted)
}

pub fn set_measure(measure: Measure, marks: Marks) {
  @saved_sizing.change(it => measure.set(edit it, marks))
}

pub fn set_exact(is_wanted: Bool) { @saved_sizing.change(it => it.is_exact = is_wanted) }

pub fn set_border_fabric(slot: Slot) { @saved_sizing.change(it => it.border_slot = slot) }

pub fn set_inner_border(slot: Slot?) { @saved_sizing.change(it => it.inner_slot = slot) }

pub fn use_sizing(chosen: Sizing) { @saved_sizing.set(chosen) }

pub fn use_ruler(ruler: Ruler) { @saved_sizing.set(measure.converted(@sizing, ruler)) }
