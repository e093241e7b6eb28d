// The browser's one unfinished morning, as storage has it. Any tab may save it.
import ../rules/morning { Morning }
import ./refusals
import ./saving

live decoded: Morning? = if saving.morning_text is some(text) {
  morning.decode_unfinished(text)
} else {
  none
}

// What a reload would open. A morning that has an entry is finished, even if it's still stored
// here.
pub live morning: Morning? = if @decoded is some(kept) and not saving.has_entry(kept.id) {
  kept
} else {
  none
}

pub live has_rounds = @morning is some(kept) and kept.has_rounds()
pub live is_unreadable = saving.morning_text is not none and @decoded is none

// The latest text that this tab saved itself, or has taken as news.
var known_text = saving.morning_text

// Returns the morning if another tab has saved it since the last call.
pub fn take_news() -> Morning? {
  if saving.morning_text == @known_text { return none }
  @known_text = saving.morning_text
  @morning
}

// Finds out if another tab has saved or finished the stored morning, or finished one of these.
pub fn check_on(ids: [Text]) { saving.check_on(ids + [@decoded?.id].filter_map(it => it)) }

// A tab that has caught up can still be in the way of saved rounds, if they're of a morning whose
// entry was refused. Then its own morning waits, as if that had been refused too.
pub fn save(played: Morning) {
  claim before saving.save_morning(text) {
    text == played.encode() and morning.spares(played, old @morning)
  }

  if not played.carries_on(@morning) { return refusals.hold(:morning) }
  is_saved = saving.save_morning(played.encode())
  refusals.note(:morning, is_saved)
  if is_saved { @known_text = saving.morning_text }
}

// The stored morning is left alone unless it's one of these, since it may be another tab's.
pub fn clear(ids: [Text]) {
  check_on([])
  if @decoded is some(kept) and ids.has(kept.id) { saving.clear_morning() }
}
