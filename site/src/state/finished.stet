// The rounds of the morning that the listener has finished and moved on from. No other file can
// change them, so only `forget` loses one, and app.stet claims when that may be called.
import ../rules/attempt { Attempt }

pub var attempts: List<Attempt> = []

pub fn add(take attempt: Attempt) {
  claim @attempts == old @attempts + [attempt]

  @attempts.push(attempt)
}

pub fn forget() { @attempts = [] }
