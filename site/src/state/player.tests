import test_tabs { css }
import ../listener { FakeSpeaker, arrive_at, follow, play_for }

with test_tabs, Speaker = FakeSpeaker {}

test "a round whose sound is suspended is cut short, and can be heard again" {
  tab = arrive_at(1)
  tab.click("Listen")
  play_for(8s)
  expect tab.is_visible("Call 2 of 4")
  Speaker.suspended_at = Clock.now()
  play_for(2s)
  expect tab.texts(css("h2")) == ["The empty square"]
  expect tab.is_visible("That round was cut short, so it doesn’t count.")
  tab.click("Listen")
  follow(tab, "MMMM")
  expect tab.is_visible("You matched all 4 of Mira’s calls")
}
