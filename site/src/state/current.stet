// The morning that this tab is on. No other file can change it, so only `abandon` loses an
// unfinished morning's rounds, and app.stet claims when that may be called.
import page
import ../rules/attempt { Attempt }
import ../rules/progress { Morning }
import ../rules/vendor { Vendor }
import ./notebook
import ./placing
import ./saving

// Only one unfinished morning is saved, which may be another tab's.
live stored: Morning? = if saving.morning_text is some(text) {
  progress.decode_unfinished(text)
} else {
  none
}

live resumable: Morning? = if @stored is some(kept) and not was_entered(kept) { kept } else { none }
live has_stored_rounds = @resumable is some(kept) and kept.has_rounds()

pub var morning: Morning? = @resumable

pub live walked: List<Attempt> = @morning?.walked else []
pub live has_rounds_to_lose = @morning is some(mine) and mine.has_rounds() and not mine.is_over()
pub live is_unreadable = saving.morning_text is not none and @stored is none

pub live is_unsaved = @has_rounds_to_lose
  and @morning is some(mine)
  and not was_entered(mine)
  and not (@stored is some(kept) and kept.includes(mine))

fn was_entered(played: Morning) -> Bool { saving.entry_texts.has(played.id) }

spec fn is_at_stake(played: Morning?) -> Bool {
  played is some(mine) and mine.walked.size < 9 and (mine.walked.size > 0 or mine.score is not none)
}

// Every round that was saved is still there. Only the score of the hour that the morning had
// reached may be another try's.
spec fn spares(next: Morning?, saved: Morning?) -> Bool {
  kept = saved else return true
  if kept.walked.size == 0 and kept.score is none { return true }
  next is some(mine)
    and mine.id == kept.id
    and mine.walked.size >= kept.walked.size
    and mine.walked[..kept.walked.size] == kept.walked
    and (kept.score is none or mine.score is not none or mine.walked.size > kept.walked.size)
}

pub fn begin(target: Vendor, seed: Int) {
  claim not is_at_stake(old @morning)

  if not put_away() { panic("a morning begins only from the first screen") }
  @morning = Morning(page.uuid(), target, seed)
  save()
}

pub fn record(take attempt: Attempt) {
  edit played = @morning else panic("a round of the morning needs a morning")
  played.record(attempt)
  save()
}

pub fn walk_on() {
  // Walking on from noon hands the notebook this very morning, and no other hour hands it anything.
  claim if @morning is some(mine) and mine.walked.size == 9 { notebook.enter called }
  claim before notebook.enter(entered) { @morning == entered and entered.walked.size == 9 }

  edit played = @morning else panic("a round of the morning needs a morning")
  played.walk_on()
  if not played.is_over() { return save() }
  finished = copy played
  notebook.enter(finished)

  // If the entry was refused, a reload can still come back to the rounds that were saved.
  if was_entered(finished) { clear_saved([finished.id]) }
}

// Returns false, and keeps the morning, if it has rounds to lose.
pub fn put_away() -> Bool {
  claim result == not is_at_stake(old @morning)
  claim result or @morning == old @morning

  if @has_rounds_to_lose { return false }
  saving.read_again()
  if @morning is some(mine) and not @has_stored_rounds { clear_saved([mine.id]) }
  @morning = none
  true
}

pub fn abandon() {
  if @morning is some(mine) { clear_saved([mine.id]) }
  @morning = none
}

// A morning with no rounds yet, or one that another tab has finished, doesn't take the place of
// another tab's rounds.
fn save() {
  claim identical(@morning, old @morning)
  claim before saving.save_morning(text) {
    saving.read_again called and spares(progress.decode_unfinished(text), @resumable)
  }

  played = @morning else return
  saving.read_again()
  notebook.save_held()
  placing.save_held()
  if not was_entered(played) and (played.has_rounds() or not @has_stored_rounds) {
    saving.save_morning(played.encode())
  }
}

// The saved morning is left alone unless it's one of these, since it may be another tab's.
pub fn clear_saved(ids: [Text]) {
  saving.read_again()
  if @stored is some(kept) and ids.has(kept.id) { saving.clear_morning() }
}
