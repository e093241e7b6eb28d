// The finished mornings in the notebook, and the order in which they're listed.
import json { Json }
import ./findings { Tally }
import ./morning { Morning, SavedMorning }

// Entries are numbered as they're made, since a device's clock can be wrong, or be put back.
pub type Entry {
  pub readonly morning: Morning,
  pub readonly number: Int,
  pub readonly finished_at: Moment,
}
  claim @morning.walked.size == 9

data SavedEntry { morning: SavedMorning, number: Int, finished_at: Moment }
SavedEntry is Json { is_saved = true }

// Makes the entry that comes after those that are listed.
pub fn Entry.new(take morning: Morning, finished_at: Moment, listed: [Entry]) -> Entry {
  require morning.is_over()
  claim result.morning == morning and result.finished_at == finished_at
  claim every earlier in listed {
    result.number > earlier.number or earlier.number == Int.max_value()
  }

  latest = listed.map(it => it.number).max() else 0
  Entry { morning, number: latest.checked_add(1) else latest, finished_at }
}

pub fn Entry.tallies(self) -> List<Tally> { findings.tallies(@morning.walked) }

pub fn Entry.encode(self) -> Text {
  json.encode(SavedEntry { morning: @morning.saved(), number: @number, finished_at: @finished_at })
}

// Reads what was saved under this id.
pub fn decode(id: Str, text: Str) -> Entry? {
  claim if result is some(entry) { entry.morning.id == id }

  SavedEntry { morning: saved, number, finished_at } = try json.try_decode<SavedEntry>(text)
  morning = try saved.restore()
  if morning.id == id and morning.is_over() { Entry { morning, number, finished_at } } else { none }
}

pub proof fn an_entry_comes_back_as_it_was(entry: Entry) {
  claim decode(entry.morning.id, entry.encode()) == entry
}

pub fn newest_first(take entries: List<Entry>) -> List<Entry> {
  claim is_permutation(result, old entries)
  claim every at in 1..result.size { result[at - 1].number >= result[at].number }

  entries.sort_by(it => (it.number, it.finished_at.ms()))
  entries.reversed()
}
