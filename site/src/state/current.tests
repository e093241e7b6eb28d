import test_tabs { css }
import ../keys
import ../listener {
  FakeRuler, FakeSpeaker, alerts, arrive_at, asks_to_reload, begin_and_walk, first_screen, follow,
  hour, last_played, not_read, open_market, play_for,
}
import ../sound/speaker { Speaker }
import ./shield { Ruler }

with test_tabs, Speaker = FakeSpeaker {}, Ruler = FakeRuler {}

test "a reload returns in silence to the score that wasn't walked on from, or else the briefing" {
  set_time_limit(120s)
  tab = open_market()
  begin_and_walk(tab, :kofi, 3)
  tab.click("Listen")
  sung = last_played().cues[1..]
  follow(tab, "KKKxKKKK")
  (score, plays) = (tab.screen(), Speaker.play.calls.size)
  expect not asks_to_reload(tab)
  play_for(5s)
  expect tab.screen() == score and Speaker.play.calls.size == plays
  tab.click("Replay")
  expect last_played().cues == sung

  // A page that's unloading can't call a fake speaker, so this hides it first, as a reload does.
  // test/hearing.mjs reloads while the real one sings.
  tab.click("Try new calls")
  play_for(11s)
  expect tab.is_visible("Call 3 of 8") and open_market().screen() == score
  tab.hide()
  _ = asks_to_reload(tab)
  tab.show()
  expect tab.screen() == score

  tab.click("Walk on")
  briefing = tab.screen()
  expect not asks_to_reload(tab)
  expect tab.screen() == briefing and hour(tab) == ["9:00"]
  for _ in 5..=9 {
    tab.click("Listen")
    follow(tab, "KKKKKKKK")
    tab.click("Walk on")
  }

  expect tab.texts(css(".hour .figure"))
    == ["4/4", "8/8", "8/8", "7/8", "8/8", "8/8", "8/8", "8/8", "8/8"]
  expect tab.texts(css(".finding .figure")).sorted() == ["15 of 16", "16 of 16", "16 of 16"]
}

test "a morning that has only begun is returned to, and one that's abandoned isn't" {
  rounds = each(0, 1)
  tab = open_market()
  begin_and_walk(tab, :odile, rounds)
  briefing = tab.screen()
  expect not asks_to_reload(tab) and tab.screen() == briefing
  tab.click("Choose another vendor")
  if rounds > 0 { tab.click("Start again") }
  expect not asks_to_reload(tab) and tab.is_visible(first_screen)
}

test "an unfinished morning that's damaged is never played, and the page says so" {
  (sound, damaged) = each(("}", ""), (`"pitch":"deep"`, `"pitch":"high"`))
  tab = arrive_at(3)
  text = tab.stored(:unsent, keys.morning) else panic("nothing is saved")
  tab.store(:unsent, keys.morning, text.replace(sound, damaged))
  expect asks_to_reload(tab) and tab.is_visible(first_screen)
  expect alerts(tab) == [not_read]
  tab.click("Follow Mira")
  expect hour(tab) == ["6:00"] and tab.count(css(".alert")) == 0
}
