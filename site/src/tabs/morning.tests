// A browser has one unfinished morning, and every page follows it.
import test_tabs { css, wait }
import ../keys
import ../listener {
  FakeRuler, FakeSpeaker, alerts, arrive_at, asks_to_reload, begin_and_walk, first_screen, follow,
  hour, listed, not_kept, not_read, not_saving, open_at_score, open_market, play_for, reopen_at,
  store_morning, stored_morning, take_steps, two_tabs_at_score,
}
import ../rules/morning { Morning }
import ../rules/scripts { at_score }
import ../sound/speaker { Speaker }
import ../state/shield { Ruler }

with test_tabs, Speaker = FakeSpeaker {}, Ruler = FakeRuler {}

test "two tabs have one unfinished morning, so neither asks before a reload" {
  (first, second) = (open_market(), open_market())
  begin_and_walk(first, :kofi, 2)
  expect first.screen() == second.screen() and hour(second) == ["8:00"]
  expect not asks_to_reload(first) and not asks_to_reload(second)
  expect first.screen() == second.screen() and hour(second) == ["8:00"]
}

test "a tab doesn't ask before a reload, whether it has followed another to a score or is behind" {
  is_behind = each(false, true)
  first = arrive_at(2)
  second = open_market()
  first.click("Listen")
  follow(first, "MMMMMMMM")
  expect second.screen() == first.screen()
  if is_behind {
    var later = stored_morning(first) else panic("nothing is saved")
    later.walk_on()
    store_morning(second, later, is_heard: false)
    expect hour(second) == ["7:00"]
  }

  expect not asks_to_reload(second) and second.screen() == open_market().screen()
  expect hour(second) == [if is_behind { "8:00" } else { "7:00" }]
}

test "a tab that had no rounds doesn't clear those that another has since played in its morning" {
  tab = open_market()
  reopen_at(tab, Morning("a", :mira, 1))
  store_morning(tab, at_score(1, "a", :mira, [8, 8, 8]), is_heard: false)
  tab.click("Choose another vendor")
  expect not asks_to_reload(tab) and tab.is_visible("You matched all 4 of Mira’s calls")
}

test "a page that comes back into view shows the latest score, in silence" {
  tab = open_at_score(1)
  tab.hide()
  later = at_score(3, "a", :mira, [14, 12, 11])
  store_morning(tab, later, is_heard: false)
  tab.show()
  wait(2s)
  expect hour(tab) == ["8:00"] and tab.screen() == open_market().screen()
  expect Speaker.play.calls.is_empty()
  tab.click("Walk on")
  expect not asks_to_reload(tab) and hour(tab) == ["8:30"]
  expect stored_morning(tab)?.walked == later.walked + [later.score else panic("no score")]
}

test "a replay stops when the morning moves on in another tab, and not for other saves" {
  (first, second) = two_tabs_at_score(2)
  second.click("Replay")
  first.store(:unsent, keys.placement, "stalls")
  play_for(1s)
  expect second.count(css(".stall.singing")) > 0
  first.click("Walk on")
  play_for(1s)
  expect second.count(css(".stall.singing")) == 0 and second.screen() == first.screen()
}

test "the first screen follows at once, and the workshop when it's left" {
  set_time_limit(120s)
  (idle, busy, third) = (open_market(), open_market(), open_market())
  busy.click("Build your own crowd")
  workshop = busy.screen()
  reopen_at(third, at_score(8, "a", :kofi, [14, 12, 11]))
  for step in ["Walk on", "Listen"] { third.click(step) }
  follow(third, "KKKKxKKK")
  score = third.screen()
  third.close()
  expect idle.screen() == score and busy.screen() == workshop
  busy.click("Back")
  expect busy.screen() == score
  busy.click("Walk on")
  expect busy.count(css(".hour")) == 9 and idle.is_visible(first_screen)
  idle.click("Notebook")
  expect listed(idle) == ["Kofi 14 12 11"]
}

test "a summary and the notebook stay until they're left" {
  (first, second) = two_tabs_at_score(9)
  first.click("Walk on")
  is_in_notebook = each(false, true)
  if is_in_notebook { first.click("Notebook") }
  before = first.screen()
  begin_and_walk(second, :bruno, 1)
  expect first.screen() == before
  if is_in_notebook { first.click("Back") }
  first.click("Follow someone else")
  expect first.screen() == second.screen() and hour(first) == ["7:00"]
}

// Tabs share the one fake speaker, so test/returning.mjs has the two tries that play at once.
test "a try plays to its end, and is kept only if its morning is still at that hour" {
  set_time_limit(120s)
  (id, number, is_kept) = each(("a", 2, true), ("a", 3, false), ("b", 2, false))
  tab = open_at_score(1)
  for step in ["Walk on", "Listen"] { tab.click(step) }
  elsewhere = at_score(number, id, :mira, [14, 12, 11])
  store_morning(tab, elsewhere, is_heard: each(true, false))
  play_for(27s)
  expect tab.is_visible("Call 8 of 8") and hour(tab) == ["7:00"]
  play_for(2s)
  if is_kept {
    expect tab.is_visible("You matched 0 of Mira’s 8 calls")
      and tab.screen() == open_market().screen()
  } else {
    expect alerts(tab) == [not_kept] and stored_morning(tab) == elsewhere
    expect tab.texts(css("hgroup")) == open_market().texts(css("hgroup"))
    tab.click("Try new calls")
    expect alerts(tab).is_empty()
  }
}

test "a try is dropped if its morning has ended, whether it's finished or stopped" {
  tab = arrive_at(1)
  tab.click("Listen")
  tab.store(:unsent, keys.morning, none)
  if each(false, true) { follow(tab, "MMMM") } else { tab.click("Stop") }
  expect alerts(tab) == [not_kept] and tab.is_visible(first_screen) and stored_morning(tab) is none
}

test "a try that's cut short gives way to the score that another tab saved meanwhile" {
  tab = open_at_score(1)
  for step in ["Walk on", "Listen"] { tab.click(step) }
  store_morning(tab, at_score(2, "a", :mira, [14, 12, 11]), is_heard: false)
  tab.click("Stop")
  expect tab.is_visible("You matched all 8 of Mira’s calls")
  expect tab.has_text(css(".alert"), "cut short")
}

test "a press on a page that has missed a save only catches it up" {
  set_time_limit(120s)
  (steps, press) = each(
    ("", "Walk on"),
    ("", "Try new calls"),
    ("", "Choose another vendor"),
    ("Walk on", "Listen"),
    ("Walk on", "Choose another vendor"),
    ("Walk on, Choose another vendor, Start again", "Follow Mira"),
  )
  tab = open_at_score(1)
  take_steps(tab, steps)
  later = at_score(3, each("a", "b"), :mira, [14, 12, 11])
  store_morning(tab, later, is_heard: false)
  tab.click(press)
  expect stored_morning(tab) == later and tab.screen() == open_market().screen()
}

test "a no leaves both tabs where they were, and a yes brings both to the first screen" {
  is_at_score = each(true, false)
  (first, second) = two_tabs_at_score(if is_at_score { 5 } else { 4 })
  if not is_at_score { first.click("Walk on") }
  before = first.screen()
  for step in ["Choose another vendor", "Cancel"] { first.click(step) }
  expect first.screen() == before and second.screen() == before and hour(first) == ["9:00"]
  for step in ["Choose another vendor", "Start again"] { first.click(step) }
  for tab in [second, first] {
    expect tab.is_visible(first_screen) and not asks_to_reload(tab) and tab.is_visible(first_screen)
  }
}

test "a yes is only about the morning that was asked about" {
  tab = open_at_score(1)
  for step in ["Walk on", "Choose another vendor"] { tab.click(step) }
  other = at_score(3, "b", :kofi, [14, 12, 11])
  if each(true, false) {
    store_morning(tab, other)
    expect not tab.is_visible("Start again")
  } else {
    store_morning(tab, other, is_heard: false)
    tab.click("Start again")
  }

  expect stored_morning(tab) == other and tab.screen() == open_market().screen()
}

test "a morning that was refused stays until another tab saves a round" {
  (tab, other) = (open_market(), open_market())
  tab.set_storage_full(true)
  begin_and_walk(tab, :bruno, 1)
  tab.click("Listen")
  follow(tab, "BBBBBBBB")
  score = tab.screen()
  tab.hide()
  tab.show()
  wait(2s)
  expect tab.screen() == score and alerts(tab) == [not_saving] and hour(tab) == ["7:00"]

  tab.set_storage_full(false)
  for step in ["Follow Mira", "Listen"] { other.click(step) }
  expect tab.screen() == score
  follow(other, "MMMM")
  expect tab.screen() == other.screen() and alerts(tab).is_empty()
}

test "rounds that were refused outlast another tab's walking on, and are saved at the next chance" {
  (tab, other) = two_tabs_at_score(1)
  tab.set_storage_full(true)
  for step in ["Walk on", "Listen"] { tab.click(step) }
  follow(tab, "MMMMMMMx")
  tab.set_storage_full(false)
  other.click("Walk on")
  expect tab.is_visible("You matched 7 of Mira’s 8 calls")
  tab.click("Walk on")
  expect hour(other) == ["8:00"] and other.screen() == tab.screen()
}

test "a morning whose save is damaged stays until another tab saves a round" {
  tab = open_at_score(3)
  title = tab.texts(css("h2"))
  other = open_market()
  other.store(:unsent, keys.morning, "damaged")
  other.reload()
  expect tab.texts(css("h2")) == title and alerts(tab) == [not_read]
  for step in ["Follow Mira", "Listen"] { other.click(step) }
  expect tab.texts(css("h2")) == title
  follow(other, "MMMM")
  expect tab.screen() == other.screen()
}
