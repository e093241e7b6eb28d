// The morning that this tab is on. No other file can change it, so only `abandon` loses an
// unfinished morning's rounds, and app.stet claims when that may be called.
import page
import ../rules/attempt { Attempt }
import ../rules/progress { Morning }
import ../rules/vendor { Vendor }

pub var morning: Morning? = none

pub live walked: List<Attempt> = @morning?.walked else []
pub live has_rounds_to_lose = @morning is some(morning) and morning.has_rounds()

pub fn begin(target: Vendor, seed: Int) {
  if not put_away() { panic("a morning begins only from the first screen") }
  @morning = Morning(page.uuid(), target, seed)
}

pub fn record(take attempt: Attempt) {
  edit played = @morning else panic("a round of the morning needs a morning")
  played.record(attempt)
}

pub fn walk_on() {
  edit played = @morning else panic("a round of the morning needs a morning")
  played.walk_on()
}

// Returns false, and keeps the morning, if it has rounds to lose.
pub fn put_away() -> Bool {
  if @has_rounds_to_lose { return false }
  @morning = none
  true
}

pub fn abandon() { @morning = none }
