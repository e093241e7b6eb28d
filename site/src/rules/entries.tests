import time
import ./scripts { at_noon, entries_of }

test "an entry comes back as it was, but not under another id, or cut short anywhere" {
  entry = entries_of([[14, 12, 11]])[0]
  text = entry.encode()
  expect decode("0", text) == entry and entry.tallies().map(it => it.right) == [14, 12, 11]
  expect decode("1", text) is none
  for size in 0..text.size by 7 { expect decode("0", text.first_bytes(size)) is none }
}

test "a saved entry that lacks a round, or has one too many, is refused" {
  var saved = json.decode<SavedEntry>(entries_of([[14, 12, 11]])[0].encode())
  match each("lacks noon", "lacks dawn", "noon twice", "a score after noon") {
    "lacks noon" => saved.morning.walked.truncate(8)
    "lacks dawn" => _ = saved.morning.walked.remove(0)
    "noon twice" => saved.morning.walked.push(saved.morning.walked[8])
    else => saved.morning.score = saved.morning.walked[8]
  }

  expect decode("0", json.encode(saved)) is none
}

test "the morning that was finished last is listed first, whatever the clock said" {
  var listed = List<Entry>()
  for at, year in [2027, 9999, 2027, 2027, 1970] {
    var played = at_noon("{at}", :kofi, [8, 8, 8])
    played.walk_on()
    listed.push(
      Entry(played, time.parse("{year}-01-01T00:00:00Z") else panic("no such time"), listed)
    )
    listed = newest_first(listed)
  }

  expect listed.map(it => it.morning.id) == ["4", "3", "2", "1", "0"]
}

// Rounds are dealt again as they're read. If this fails, a change to the dealing or the voices has
// made everyone's saved mornings unreadable, so don't make the file anew.
const first_release: [u8] = embed "saved_entry.json"

test "an entry that the first notebook saved can still be read" {
  entry = decode("0", first_release.utf8_lossy()) else panic("it can't be read")
  expect entry.morning.target == :kofi and entry.tallies().map(it => it.right) == [14, 12, 11]
}
