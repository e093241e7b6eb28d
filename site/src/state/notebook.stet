// The mornings that the listener has finished, in this tab or any other.
import ../rules/entries { Entry }
import ../rules/pool
import ../rules/progress { Morning }
import ./saving

live saved_ids = saving.entry_texts.filter((_, text) => text != saving.removed_mark).keys()

live saved: List<Entry> =
  saving.entry_texts.map((id, text) => entries.decode(id, text)).filter_map(it => it)

// Those that the browser has refused last until the page is left, or until it takes them.
var held: List<Entry> = []
live unsaved = @held.filter(it => not saving.entry_texts.has(it.morning.id))

pub live listed = entries.newest_first(@saved + @unsaved)
pub live pooled = pool.add_up(@listed)
pub live has_unsaved = not @unsaved.is_empty()
pub live has_unreadable = @saved.size < @saved_ids.size

// These include the entries that can't be read.
pub live all_ids: List<Text> = @saved_ids + @unsaved.map(it => it.morning.id)

pub fn find(id: Str) -> Entry? { @listed.first_where(it => it.morning.id == id) }

pub fn is_holding(id: Str) -> Bool { @held.any(it => it.morning.id == id) }

// Entering a refused morning would lose a round that another tab has since saved in it.
pub fn give_way_to(saved: Morning) {
  at = @held.find_where(it => it.morning.id == saved.id and not it.morning.includes(saved))
    else return
  @held.remove(at)
  saving.forget_refusal()
}

// A morning is entered just once, so if two tabs finish it, the first stands.
pub fn enter(take morning: Morning) {
  saving.read_again()
  if find(morning.id) is none { @held.push(Entry(morning, Clock.now(), @listed)) }
  save_held()
}

pub fn save_held() {
  for entry in copy @unsaved { saving.add_entry(entry.morning.id, entry.encode()) }
  @held = @unsaved
}

// That may make room for those that were refused.
pub fn remove(ids: [Text]) {
  @held.retain(it => not ids.has(it.morning.id))
  saving.erase_entries(ids)
  save_held()
}
