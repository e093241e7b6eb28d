// The only code that touches the browser's storage.
import page
import storage

const prefix = "one-voice/"
const morning_key = "{prefix}morning"
const crowd_key = "{prefix}crowd"

// In the other areas, a browser that's killed can lose a minute of saves.
const area = page.StorageArea.unsent

// This follows what's stored, whichever tab stores it.
pub var morning_text = Storage.get(area, morning_key)

// Whether the browser refused the latest save.
pub var is_refused = false

live other_tabs = storage.watch(prefix, on.outside_change: read_again())

pub fn read_again() { @morning_text = Storage.get(area, morning_key) }

pub fn save_morning(text: Str) {
  @is_refused = not Storage.set(area, morning_key, text)
  read_again()
}

pub fn clear_morning() {
  _ = Storage.set(area, morning_key, none)
  read_again()
}

pub fn crowd_text() -> Text? { Storage.get(area, crowd_key) }

// Returns false if the browser refused.
pub fn save_crowd(text: Str) -> Bool {
  @is_refused = not Storage.set(area, crowd_key, text)
  not @is_refused
}
