// The one record of what the browser has refused to save. warnings.stet says what the listener is
// told of it.
import ../rules/entries { Entry }
import ../rules/placement { Placement }

// The morning and the crowd are in hand anyway, so they need no copy here.
pub type Save = morning | entry(Entry) | crowd | placement(Placement) | removal

// The saves that haven't gone through, oldest first.
pub var held: List<Save> = []

// Whether storage seemed to be full or blocked at the latest save.
pub var seems_full = false

// Records how a save went. The switch may fit where nothing else would, so it's no sign either way.
pub fn note(save: Save, is_saved: Bool) {
  if is_saved { release(save) } else { hold(save) }
  if save is not :placement(_) { @seems_full = not is_saved }
}

// This tab has taken up another's save in its stead, which is as good as one of its own.
pub fn give_way(save: Save) { note(save, true) }

// This is for a save that hasn't been tried.
pub fn hold(save: Save) {
  if not @held.has(save) { @held.push(save) }
}

// This is for one that's no longer wanted.
pub fn release(save: Save) {
  if @held.find(save) is some(at) { _ = @held.remove(at) }
}
