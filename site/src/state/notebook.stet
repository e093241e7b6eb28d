// The mornings that the listener has finished, in this tab or any other.
import ../rules/entries { Entry }
import ../rules/morning { Morning }
import ../rules/pool
import ./refusals
import ./saving

live saved_ids = saving.entry_texts.filter((_, text) => text != saving.removed_mark).keys()

live saved: List<Entry> =
  saving.entry_texts.map((id, text) => entries.decode(id, text)).filter_map(it => it)

// Those that the browser has refused last until the page is left, or until it takes them.
live held: List<Entry> =
  refusals.held.filter_map(it => if it is :entry(entry) { some(entry) } else { none })

live unsaved = @held.filter(it => not saving.has_entry(it.morning.id))

pub live listed = entries.newest_first(@saved + @unsaved)
pub live pooled = pool.add_up(@listed)
pub live is_unsaved = not @unsaved.is_empty()
pub live has_unreadable = @saved.size < @saved_ids.size

// These include the entries that can't be read.
pub live all_ids: List<Text> = @saved_ids + @unsaved.map(it => it.morning.id)

pub fn find(id: Str) -> Entry? { @listed.first_where(it => it.morning.id == id) }

pub fn is_holding(id: Str) -> Bool { @held.any(it => it.morning.id == id) }

// Entering a refused morning would lose a round that another tab has since saved in it.
pub fn give_way_to(saved: Morning) {
  entry = @held.first_where(it => it.morning.id == saved.id) else return
  if not entry.morning.includes(saved) { refusals.give_way(:entry(entry)) }
}

// A morning is entered just once, so if two tabs finish it, the first stands.
pub fn enter(take morning: Morning) {
  saving.read_again()
  if find(morning.id) is none { refusals.hold(:entry(Entry(morning, Clock.now(), @listed))) }
  save_held()
}

pub fn save_held() {
  for refused in copy refusals.held {
    if refused is :entry(entry) { save(entry) }
  }
}

fn save(entry: Entry) {
  if saving.has_entry(entry.morning.id) { return refusals.release(:entry(entry)) }
  refusals.note(:entry(entry), saving.add_entry(entry.morning.id, entry.encode()))
}

// That may make room for those that were refused.
pub fn remove(ids: [Text]) {
  for entry in @held.filter(it => ids.has(it.morning.id)) { refusals.release(:entry(entry)) }
  if not saving.erase_entries(ids) { refusals.note(:removal, false) }
  save_held()
}
