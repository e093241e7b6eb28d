// The only code that touches the browser's storage. A save returns false if the browser refused it.
import page
import storage

const prefix = "one-voice/"
const morning_key = "{prefix}morning"
const crowd_key = "{prefix}crowd"
const placement_key = "{prefix}placement"
const entry_prefix = "{prefix}notebook/"

// In the other areas, a browser that's killed can lose a minute of saves.
const area = page.StorageArea.unsent

// This is left in place of a removed entry, so that a tab that's still on that morning can't bring
// it back.
pub const removed_mark = "removed"

// These follow what's stored, whichever tab stores it.
pub var morning_text = Storage.get(area, morning_key)
pub var entry_texts = read_entries()
pub var placement_text = Storage.get(area, placement_key)
pub var crowd_text = Storage.get(area, crowd_key)

live other_tabs = storage.watch(prefix, on.outside_change: read_again())

// A page that's frozen, or in the back/forward cache, isn't told of other tabs' saves.
task read_on_return {
  loop {
    await Window.wait_for(["visibilitychange"])
    if Window.is_visible() { read_again() }
  }
}

pub fn read_again() {
  @morning_text = Storage.get(area, morning_key)
  @entry_texts = read_entries()
  @placement_text = Storage.get(area, placement_key)
  read_crowd()
}

pub fn read_crowd() { @crowd_text = Storage.get(area, crowd_key) }

// A full notebook is slow to read, so this reads again only if the unfinished morning has changed,
// or one of these has been entered.
pub fn check_on(ids: [Text]) {
  is_same = Storage.get(area, morning_key) == @morning_text
    and ids.all(id => Storage.get(area, "{entry_prefix}{id}") == @entry_texts.get(id))
  if not is_same { read_again() }
}

// This is true of an entry that's damaged or has been removed, too.
pub fn has_entry(id: Str) -> Bool { @entry_texts.has(id) }

// Each entry has a key of its own, so that no tab's save, and no damage, can take another with it.
fn read_entries() -> Map<Text, Text> {
  var texts = Map<Text, Text>()
  for key in Storage.keys(area) {
    id = key.strip_prefix(entry_prefix) else continue
    if Storage.get(area, key) is some(text) { texts[id] = text }
  }

  texts
}

// If something is saved under this id already, that stands.
pub fn add_entry(id: Str, text: Str) -> Bool {
  claim before Storage.set_if_unchanged(_, _, expected, _) { expected is none }
  claim Storage.set never called

  _ = Storage.set_if_unchanged(area, "{entry_prefix}{id}", none, text)
  read_again()
  has_entry(id)
}

pub fn erase_entries(ids: [Text]) -> Bool {
  claim before Storage.set(_, key, _) {
    any id in ids { key == "{entry_prefix}{id}" }
  }

  var are_erased = true
  for id in ids {
    // Storage that's full may refuse even the mark.
    key = "{entry_prefix}{id}"
    if Storage.set(area, key, removed_mark) { continue }
    if not Storage.set(area, key, none) { are_erased = false }
  }

  read_again()
  are_erased
}

pub fn save_morning(text: Str) -> Bool {
  claim before Storage.set(_, key, _) { key == morning_key }

  is_saved = Storage.set(area, morning_key, text)
  read_again()
  is_saved
}

pub fn clear_morning() {
  claim before Storage.set(_, key, _) { key == morning_key }

  _ = Storage.set(area, morning_key, none)
  read_again()
}

pub fn save_crowd(text: Str) -> Bool {
  claim before Storage.set(_, key, _) { key == crowd_key }

  is_saved = Storage.set(area, crowd_key, text)
  read_crowd()
  is_saved
}

pub fn save_placement(text: Str) -> Bool {
  claim before Storage.set(_, key, _) { key == placement_key }

  is_saved = Storage.set(area, placement_key, text)
  read_again()
  is_saved
}
