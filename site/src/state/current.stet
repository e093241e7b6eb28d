// The morning that this tab has in hand. Only `abandon` throws away its saved rounds, and app.stet
// claims when that may be called.
import page
import ../rules/attempt { Attempt }
import ../rules/morning { Morning }
import ../rules/vendor { Vendor }
import ./notebook
import ./placing
import ./refusals
import ./saving
import ./unfinished

pub var morning: Morning? = unfinished.morning

// Which morning this is, and the hour that it has reached.
pub live reached: (Text, Size)? = @morning.map(it => (it.id, it.walked.size))

pub live walked: List<Attempt> = @morning?.walked else []
pub live was_entered = @morning is some(mine) and saving.has_entry(mine.id)
live has_rounds_to_lose = @morning is some(mine) and mine.has_rounds() and not mine.is_over()

pub live is_unsaved = @has_rounds_to_lose
  and not @was_entered
  and not (@morning is some(mine) and unfinished.morning is some(kept) and kept.includes(mine))

// If its save was refused or is damaged, this tab has the only copy, and doesn't follow storage.
var was_damaged = false
live is_held = refusals.held.has(:morning) or @was_damaged

// A morning that this tab has finished stays finished here, even if its entry was refused.
live to_follow: Morning? = if unfinished.morning is some(kept)
    and not notebook.is_holding(kept.id) {
  kept
} else {
  none
}

pub live is_behind = not @is_held and @morning != @to_follow

spec fn is_at_stake(played: Morning?) -> Bool {
  played is some(mine) and mine.walked.size < 9 and (mine.walked.size > 0 or mine.score is not none)
}

// `news` is the morning that another tab has just saved, if any.
pub fn hold_or_give_way(news: Morning?) {
  mine = @morning else return
  if mine.is_over() { return }
  if @was_entered or (news is some(saved) and mine.gives_way_to(saved)) {
    if refusals.held.has(:morning) { refusals.give_way(:morning) }
    @was_damaged = false
  } else if unfinished.is_unreadable {
    @was_damaged = true
  }
}

// Takes the saved morning in hand, as a reload would, unless this one is held.
pub fn take_up_saved() {
  if @is_behind { @morning = @to_follow }
}

pub fn begin(target: Vendor, seed: Int) {
  claim not is_at_stake(old @morning)

  if not put_away() { panic("a morning begins only from the first screen") }
  @morning = Morning(page.uuid(), target, seed)
  save()
}

pub fn record(take attempt: Attempt) {
  edit played = @morning else panic("a round of the morning needs a morning")
  played.record(attempt)
  save()
}

pub fn walk_on() {
  // Walking on from noon hands the notebook this very morning, and no other hour hands it anything.
  claim if @morning is some(mine) and mine.walked.size == 9 { notebook.enter called }
  claim before notebook.enter(entered) { @morning == entered and entered.walked.size == 9 }

  edit played = @morning else panic("a round of the morning needs a morning")
  played.walk_on()
  if not played.is_over() { return save() }
  finished = copy played
  stop_holding()
  notebook.enter(finished)

  // If the entry was refused, a reload can still come back to the rounds that were saved.
  if @was_entered { unfinished.clear([finished.id]) }
}

// Returns false, and keeps the morning, if it has rounds to lose.
pub fn put_away() -> Bool {
  claim result == not is_at_stake(old @morning)
  claim result or @morning == old @morning

  if @has_rounds_to_lose { return false }
  saving.read_again()
  if @morning is some(mine) and not unfinished.has_rounds { unfinished.clear([mine.id]) }
  @morning = none
  stop_holding()
  true
}

pub fn abandon() {
  if @morning is some(mine) { unfinished.clear([mine.id]) }
  @morning = none
  stop_holding()
}

fn stop_holding() {
  refusals.release(:morning)
  @was_damaged = false
}

fn save() {
  claim identical(@morning, old @morning)
  claim before unfinished.save(_) { saving.read_again called }

  played = @morning else return
  saving.read_again()
  retry_entries()
  placing.save_held()
  unfinished.save(played)
  @was_damaged = false
}

// These go before the morning, since until an entry is saved its rounds are in the way.
fn retry_entries() {
  claim identical(@morning, old @morning)

  notebook.save_held()
}
