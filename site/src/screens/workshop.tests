import test_tabs { BrowserTab, css }
import ../keys
import ../listener {
  FakeRuler, FakeSpeaker, alerts, asks_to_reload, first_screen, follow, last_played, not_read,
  open_market, open_workshop, take_steps,
}
import ../rules/voice { Voice }
import ../sound/speaker { Speaker }
import ../state/shield { Ruler }

with test_tabs, Speaker = FakeSpeaker {}, Ruler = FakeRuler {}

test "a twin of the target can't sing until it differs, and then sings as it was tuned" {
  tab = open_workshop()
  tab.type("Tomas’s pitch", "3")
  tab.type("Tomas’s vowel", "3")
  tab.type("Tomas’s pace", "1")
  expect tab.is_disabled("Listen") and tab.has_text(css(".alert"), "Tomas sounds exactly like Mira")
  tab.type("Tomas’s vowel", "4")
  tab.click("Listen")
  tuned = Voice { pitch: :high, vowel: :ee, pace: :slow }
  expect last_played().cues.count(it => it.vendor == :tomas and it.voice == tuned) == 8
  follow(tab, "TTTTTTTT")
  expect tab.has_text(css("hgroup"), "slipped to Tomas")
  expect not tab.is_visible("Choose another vendor")
  tab.click("Change the crowd")
  expect tab.texts(css("section.vendor-tomas strong")) == ["high", "“ee”", "slow"]
}

test "a crowd has from one to four rivals" {
  tab = open_workshop()
  tab.click("Close a stall")
  expect tab.is_disabled("Close a stall") and tab.count(css(".stall.open")) == 2
  for _ in 0..3 { tab.click("Open a stall") }
  expect tab.is_disabled("Open a stall") and tab.count(css(".stall.open")) == 5
  tab.click("Back")
  expect tab.is_visible(first_screen)
}

test "a stall that's closed and opened again keeps the voice that it was given" {
  tab = open_workshop()
  tab.type("Tomas’s pitch", "4")
  for step in ["Close a stall", "Open a stall"] { tab.click(step) }
  expect tab.texts(css("section.vendor-tomas strong")) == ["soaring", "“oo”", "drawling"]
}

test "wherever the listener goes, their crowd is as they left it" {
  set_time_limit(120s)
  tab = open_workshop()
  for _ in 0..2 { tab.click("Open a stall") }
  for rival in ["Bruno", "Tomas", "Odile", "Kofi"] { tab.type("{rival}’s pitch", "1") }
  tuned = tab.texts(css(".singers strong"))
  detours = [
    "Listen, Stop",
    "Back, Meet Kofi, Build your own crowd, Back, Meet Mira, Build your own crowd",
    "Back, Follow Mira, Choose another vendor, Build your own crowd",
    "Close a stall, Close a stall, Close a stall, Open a stall, Open a stall, Open a stall",
  ]
  for detour in detours {
    take_steps(tab, detour)
    expect tab.texts(css(".singers strong")) == tuned
  }
}

test "after a reload the crowd is as it was left, round the same vendor, closed stalls and all" {
  tab = open_market()
  for step in ["Meet Kofi", "Build your own crowd", "Open a stall", "Open a stall"] {
    tab.click(step)
  }

  tab.type("Odile’s pitch", "4")
  tab.type("Mira’s vowel", "1")
  tab.click("Close a stall")
  workshop = tab.screen()
  expect not asks_to_reload(tab)
  tab.click("Build your own crowd")
  expect tab.screen() == workshop
  tab.click("Open a stall")
  expect tab.texts(css("section.vendor-odile strong")) == ["soaring", "“ah”", "racing"]
}

test "a twin that's tuned in another tab doesn't get into this tab's crowd" {
  tab = open_workshop()
  tab.click("Listen")
  follow(tab, "MMMMMMMM")
  other = open_workshop()
  for (of, step) in [("pitch", "3"), ("vowel", "3"), ("pace", "1")] {
    other.type("Tomas’s {of}", step)
  }

  expect other.is_disabled("Listen")
  tab.click("Try new calls")
  expect tab.is_visible("Stop")
}

test "a saved crowd that's damaged gives way to a new one, and the page says so" {
  (sound, damaged) = each(
    ("}", ""),
    (`"open_count":3`, `"open_count":0`),
    (`"open_count":3`, `"open_count":5`),
    ("deep", "bass"),
  )
  tab = open_workshop()
  fresh = tab.texts(css(".singers strong"))
  tab.click("Open a stall")
  text = tab.stored(:unsent, keys.crowd) else panic("nothing is saved")
  tab.store(:unsent, keys.crowd, text.replace(sound, damaged))
  tab.reload()
  expect alerts(tab) == [not_read]
  tab.click("Build your own crowd")
  expect tab.texts(css(".singers strong")) == fresh
}
