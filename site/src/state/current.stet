// The morning that this tab is on. A browser has one unfinished morning, which `catch_up` follows.
// Only `abandon` throws away its saved rounds, and app.stet claims when that may be called.
import page
import ../rules/attempt { Attempt }
import ../rules/progress { Morning }
import ../rules/vendor { Vendor }
import ./notebook
import ./placing
import ./refusals
import ./saving

live stored: Morning? = if saving.morning_text is some(text) {
  progress.decode_unfinished(text)
} else {
  none
}

live resumable: Morning? = if @stored is some(kept) and not was_entered(kept) { kept } else { none }
live has_stored_rounds = @resumable is some(kept) and kept.has_rounds()

// A morning that this tab has finished stays finished here, even if its entry was refused.
live to_follow: Morning? = if @resumable is some(kept) and not notebook.is_holding(kept.id) {
  kept
} else {
  none
}

pub var morning: Morning? = @resumable

// If its save was refused or is damaged, the morning stays until another tab saves a round.
var was_damaged = false
live is_held = refusals.held.has(:morning) or @was_damaged

// What was saved when this tab last looked, by which it tells that another has saved since.
var seen_text = saving.morning_text

// Which morning this is, and the hour that it has reached.
pub live reached: (Text, Size)? = @morning.map(it => (it.id, it.walked.size))

live was_finished = @morning is some(mine) and was_entered(mine)
pub live is_behind = not @is_held and @morning != @to_follow
pub live walked: List<Attempt> = @morning?.walked else []
pub live has_rounds_to_lose = @morning is some(mine) and mine.has_rounds() and not mine.is_over()
pub live is_unreadable = saving.morning_text is not none and @stored is none

pub live is_unsaved = @has_rounds_to_lose
  and @morning is some(mine)
  and not was_entered(mine)
  and not (@stored is some(kept) and kept.includes(mine))

fn was_entered(played: Morning) -> Bool { saving.has_entry(played.id) }

spec fn is_at_stake(played: Morning?) -> Bool {
  played is some(mine) and mine.walked.size < 9 and (mine.walked.size > 0 or mine.score is not none)
}

task watch_other_tabs {
  restart on saving.morning_text, @was_finished

  take_stock()
}

fn look_again() {
  saving.check_on([@morning?.id, @stored?.id].filter_map(it => it))
  take_stock()
}

// Works out whether what this tab has, and storage lacks, has to give way to another tab's save.
fn take_stock() {
  news = if saving.morning_text != @seen_text { copy @resumable } else { none }
  @seen_text = saving.morning_text
  if news is some(kept) { notebook.give_way_to(kept) }
  mine = @morning else return
  if mine.is_over() { return }
  is_overtaken =
    news is some(kept) and kept.has_rounds() and (kept.includes(mine) or not mine.includes(kept))
  if is_overtaken or @was_finished {
    if refusals.held.has(:morning) { refusals.give_way(:morning) }
    @was_damaged = false
  } else if @is_unreadable {
    @was_damaged = true
  }
}

fn let_go() {
  refusals.release(:morning)
  @was_damaged = false
}

// Takes up the saved morning, as a reload would. Returns false if that changed nothing.
pub fn catch_up() -> Bool {
  look_again()
  if not @is_behind { return false }
  @morning = @to_follow
  true
}

pub fn begin(target: Vendor, seed: Int) {
  claim not is_at_stake(old @morning)

  if not put_away() { panic("a morning begins only from the first screen") }
  @morning = Morning(page.uuid(), target, seed)
  save()
}

pub fn record(take attempt: Attempt) {
  edit played = @morning else panic("a round of the morning needs a morning")
  played.record(attempt)
  save()
}

pub fn walk_on() {
  // Walking on from noon hands the notebook this very morning, and no other hour hands it anything.
  claim if @morning is some(mine) and mine.walked.size == 9 { notebook.enter called }
  claim before notebook.enter(entered) { @morning == entered and entered.walked.size == 9 }

  edit played = @morning else panic("a round of the morning needs a morning")
  played.walk_on()
  if not played.is_over() { return save() }
  finished = copy played
  let_go()
  notebook.enter(finished)

  // If the entry was refused, a reload can still come back to the rounds that were saved.
  if was_entered(finished) { clear_saved([finished.id]) }
}

// Returns false, and keeps the morning, if it has rounds to lose.
pub fn put_away() -> Bool {
  claim result == not is_at_stake(old @morning)
  claim result or @morning == old @morning

  if @has_rounds_to_lose { return false }
  saving.read_again()
  if @morning is some(mine) and not @has_stored_rounds { clear_saved([mine.id]) }
  @morning = none
  let_go()
  true
}

pub fn abandon() {
  if @morning is some(mine) { clear_saved([mine.id]) }
  @morning = none
  let_go()
}

// A tab that has caught up can still be in the way of saved rounds, if they're of a morning whose
// entry was refused. Then this morning waits, as if it had been refused too.
fn save() {
  claim identical(@morning, old @morning)
  claim before save_over(_, _) { saving.read_again called }

  played = @morning else return
  saving.read_again()
  notebook.save_held()
  placing.save_held()
  save_over(@resumable, played)
  @was_damaged = false
}

// app.stet claims that there's no other way to save a morning.
fn save_over(saved: Morning?, played: Morning) {
  claim before saving.save_morning(text) {
    text == played.encode() and progress.spares(played, saved)
  }

  if not played.carries_on(saved) { return refusals.hold(:morning) }
  is_saved = saving.save_morning(played.encode())
  refusals.note(:morning, is_saved)
  if is_saved { @seen_text = saving.morning_text }
}

// The saved morning is left alone unless it's one of these, since it may be another tab's.
pub fn clear_saved(ids: [Text]) {
  look_again()
  if @stored is some(kept) and ids.has(kept.id) { saving.clear_morning() }
}
