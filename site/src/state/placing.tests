import test_tabs { BrowserTab, css }
import ../keys
import ../listener {
  FakeRuler, FakeSpeaker, alerts, asks_to_reload, begin_and_walk, follow, heard_after, last_played,
  not_saving, open_market, play_for, stall_switch,
}
import ../sound/speaker { Speaker }
import ./shield { Ruler }

with test_tabs, Speaker = FakeSpeaker {}, Ruler = FakeRuler {}

fn meet_bruno(tab: BrowserTab) -> Placement {
  tab.click("Meet Bruno")
  placement = last_played().placement
  play_for(3s)
  placement
}

test "the switch is off in a new browser, and is remembered in silence" {
  tab = open_market()
  expect not tab.is_checked(stall_switch) and meet_bruno(tab) == :middle
  for expected in [Placement.stalls, :middle] {
    plays = Speaker.play.calls.size
    tab.click(stall_switch)
    expect not asks_to_reload(tab)
    play_for(2s)
    expect Speaker.play.calls.size == plays
    expect tab.is_checked(stall_switch) == (expected is :stalls) and meet_bruno(tab) == expected
  }
}

test "the first screen's samples follow the switch, and one that has begun plays on" {
  label = each("Signature phrase", "A rising call", "A falling call")
  tab = open_market()
  for step in [label, stall_switch] { tab.click(step) }
  expect last_played().placement == :middle and tab.texts(css(".sounding")) == [label]
  tab.click(label)
  expect last_played().placement == :stalls
}

test "tabs share the switch, and browsers don't" {
  (first, second, phone) = (open_market(), open_market(), open_market(browser: "phone"))
  first.click(stall_switch)
  expect second.is_checked(stall_switch) and meet_bruno(second) == :stalls
  expect not phone.is_checked(stall_switch)
  second.click(stall_switch)
  expect not first.is_checked(stall_switch) and meet_bruno(first) == :middle
}

test "a choice that's refused still holds, and is saved with the next morning" {
  has_room_later = each(false, true)
  tab = open_market()
  tab.set_storage_full(true)
  tab.click(stall_switch)
  expect meet_bruno(tab) == :stalls and alerts(tab) == [not_saving]
  tab.set_storage_full(not has_room_later)
  for step in ["Follow Bruno", "Choose another vendor"] { tab.click(step) }
  expect tab.is_checked(stall_switch) and tab.is_visible(not_saving) == not has_room_later
  expect asks_to_reload(tab) == not has_room_later
  expect tab.is_checked(stall_switch) == has_room_later
}

test "a choice that was refused gives way to a later one from another tab" {
  (tab, other) = (open_market(), open_market())
  tab.set_storage_full(true)
  tab.click(stall_switch)
  tab.set_storage_full(false)
  for _ in 0..2 { other.click(stall_switch) }
  expect not tab.is_checked(stall_switch) and tab.count(css(".alert")) == 0
}

test "a setting that can't be read is off" {
  tab = open_market()
  tab.click(stall_switch)
  tab.store(:unsent, keys.placement, "stal")
  expect not asks_to_reload(tab) and tab.count(css(".alert")) == 0
  expect not tab.is_checked(stall_switch) and meet_bruno(tab) == :middle
}

test "a replay has the places that its try had, and a new try follows the switch" {
  set_time_limit(120s)
  (first, second) = (open_market(), open_market())

  // The workshop has the switch, and doesn't follow the morning to its scores.
  second.click("Build your own crowd")
  first.click(stall_switch)
  begin_and_walk(first, :kofi, 1)
  first.click("Listen")
  follow(first, "KKKKKKKK")
  (score, replays) = (first.screen(), ["Replay", "Kofi up close"])
  second.click(stall_switch)
  expect not asks_to_reload(first) and first.screen() == score
  expect heard_after(first, replays) == [:stalls, :stalls]

  // A try that's cut short leaves the places of the last one that was finished.
  for step in ["Try new calls", "Stop"] { first.click(step) }
  expect last_played().placement == :middle and heard_after(first, replays) == [:stalls, :stalls]

  // Nor does the switch move a try that has begun.
  first.click("Try new calls")
  second.click(stall_switch)
  follow(first, "KKKKKKKK")
  expect last_played().placement == :middle and heard_after(first, replays) == [:middle, :middle]

  // A page that's unloading can't call a fake speaker, so this stops the replay first.
  first.click("Kofi up close")
  expect not asks_to_reload(first) and heard_after(first, replays) == [:middle, :middle]
}
