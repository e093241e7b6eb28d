// Whatever is pressed, and whatever other tabs have saved meanwhile, nothing saved is lost.
import random
import test_tabs { BrowserTab, css }
import ../keys
import ../listener {
  FakeRuler, FakeSpeaker, open_market, play_for, reopen_at, store_morning, stored_morning,
}
import ../rules/attempt { Attempt }
import ../rules/entries { Entry }
import ../rules/morning { Morning }
import ../rules/scripts { at_score }
import ../sound/speaker { Speaker }
import ./shield { Ruler }

with test_tabs, Speaker = FakeSpeaker { speed: 200.0 }, Ruler = FakeRuler {}

// A stored morning that has an entry is finished, though it hasn't been cleared.
fn unfinished_morning(tab: BrowserTab) -> Morning? {
  played = try stored_morning(tab)
  if tab.stored(:unsent, keys.entry(played.id)) is none { played } else { none }
}

// The rounds that are saved of this morning, in the notebook or else as the unfinished one.
fn saved_rounds(tab: BrowserTab, id: Str) -> List<Attempt> {
  if entries.decode(id, tab.stored(:unsent, keys.entry(id)) else "") is some(entry) {
    return entry.morning.walked
  }

  played = unfinished_morning(tab) else return []
  if played.id != id { return [] }
  if played.score is some(attempt) { played.walked + [attempt] } else { played.walked }
}

// Takes one step as another tab would. Its new mornings jump ahead, so that some reach noon.
fn move_elsewhere(tab: BrowserTab, seed: Int, is_heard: Bool) {
  var played = unfinished_morning(tab) else at_score(seed % 9 + 1, "{seed}", :mira, [8, 8, 8])
  if seed % 7 == 0 {
    return tab.store(:unsent, keys.morning, none, is_heard: is_heard)
  }

  if seed % 2 == 0 and played.score is not none {
    played.walk_on()
  } else {
    lesson = played.lessons()[played.walked.size]
    played.record(Attempt(morning.deal(played.target, lesson, seed, :middle) else panic("refused")))
  }

  if played.is_over() {
    entry = Entry(played, Clock.now(), [])
    tab.store(:unsent, keys.entry(played.id), entry.encode(), is_heard: is_heard)
  } else {
    store_morning(tab, played, is_heard: is_heard)
  }
}

const presses: List<Text> = [
  "Follow Mira",
  "Listen",
  "Try new calls",
  "Walk on",
  "Choose another vendor",
  "Follow someone else",
]

test "a saved round goes only by a new try at the morning's hour, or after a yes" {
  set_time_limit(120s)
  seed = each(0..18)
  has_refusals = seed >= 12
  var rng = random.new(seed), asked_about: Text? = none
  tab = open_market()
  reopen_at(tab, at_score(rng.below(9) + 1, "a", :mira, [8, 8, 8]))
  for _ in 0..30 {
    answers: List<Text> = ["Cancel", "Start again"]
    offered = if tab.is_visible("Cancel") {
      answers
    } else {
      presses.filter(it => tab.is_visible(it))
    }

    press = offered[rng.below(offered.size)]
    is_try = press is "Listen" | "Try new calls"

    // Another tab may save in the middle of a try, or unheard before any other press.
    if is_try { tab.click(press) }
    if rng.below(3) == 0 {
      move_elsewhere(tab, rng.below(1 << 30), is_try and rng.below(2) == 0)
    }

    before = unfinished_morning(tab)
    rounds = saved_rounds(tab, before?.id else "")
    tab.set_storage_full(has_refusals and rng.below(2) == 0)
    if is_try { play_for(750ms) } else { tab.click(press) }
    tab.set_storage_full(false)
    if press == "Choose another vendor" { asked_about = before?.id }

    played = before else continue
    if press == "Start again" and asked_about == played.id { continue }
    left = saved_rounds(tab, played.id)

    // A new try that was refused is saved by a later press.
    kept = if is_try or has_refusals { played.walked } else { rounds }
    expect left.size >= rounds.size and left[..kept.size] == kept
  }
}
