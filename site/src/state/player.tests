import test_tabs { BrowserTab, css }
import ../listener { FakeRuler, FakeSpeaker, arrive_at, follow, open_market, play_for, take_steps }
import ./shield { Ruler }

with test_tabs, Speaker = FakeSpeaker {}, Ruler = FakeRuler {}

test "a round whose sound is suspended is cut short, and can be heard again" {
  tab = arrive_at(1)
  tab.click("Listen")
  play_for(8s)
  expect tab.is_visible("Call 2 of 4")
  Speaker.suspended_at = Clock.now()
  play_for(2s)
  expect tab.texts(css("h2")) == ["The empty square"]
  expect tab.is_visible("That round was cut short, so it doesn’t count.")
  tab.click("Listen")
  follow(tab, "MMMM")
  expect tab.is_visible("You matched all 4 of Mira’s calls")
}

fn after_steps(steps: Str, browser: Str) -> BrowserTab {
  tab = open_market(browser: browser)
  take_steps(tab, steps)
  tab
}

test "whatever is playing, two seconds after it's suspended the page is as Stop would leave it" {
  set_time_limit(120s)
  (steps, stop_button) = each(
    ("Follow Mira, Listen", "Stop"),
    ("Build your own crowd, Listen", "Stop"),
    ("Follow Mira, Listen, answer, Try new calls", "Stop"),
    ("Follow Mira, Listen, answer, Replay", "Replay"),
    ("Build your own crowd, Listen, answer, Mira up close", "Mira up close"),
  )
  heard_for = each(250ms, 6s, 11.75s)
  shown = css("h2, .alert, .actions button, [aria-pressed=true], .playhead, .stall.singing")
  stopped = after_steps(steps, "one")
  play_for(heard_for)
  stopped.click(stop_button)
  expected = stopped.texts(shown)

  suspended = after_steps(steps, "another")
  play_for(heard_for)
  Speaker.suspended_at = Clock.now()
  play_for(2s)
  expect suspended.texts(shown) == expected
}

test "sound that's slow to start is waited for, but not for ever" {
  tab = arrive_at(1)
  pressed_at = Clock.now()
  tab.click("Listen")
  Speaker.suspended_at = pressed_at
  play_for(4s)
  expect tab.is_visible("Stop")
  play_for(2s)
  expect tab.is_visible("That round was cut short, so it doesn’t count.")
}

test "a hiccup in the sound doesn't cost the round" {
  tab = arrive_at(1)
  tab.click("Listen")
  play_for(8s)
  Speaker.suspended_at = Clock.now()
  play_for(500ms)
  Speaker.suspended_at = none
  play_for(9s)
  expect tab.is_visible("You matched 0 of Mira’s 4 calls")
}

// The clock allows for the headphones' lag, which the browser may revise between two readings.
test "a round that has played out counts, even if the clock then steps back" {
  tab = arrive_at(1)
  tab.click("Listen")
  play_for(15.5s)
  Speaker.elapsed.answer_next(16.31)
  play_for(1s)
  expect tab.is_visible("You matched 0 of Mira’s 4 calls")
}
