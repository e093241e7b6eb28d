import test_tabs { BrowserTab, css }
import ../listener { FakeRuler, FakeSpeaker, follow, last_played, open_market }
import ../rules/voice { Voice }
import ../sound/speaker { Speaker }
import ../state/shield { Ruler }

with test_tabs, Speaker = FakeSpeaker {}, Ruler = FakeRuler {}

fn open_workshop() -> BrowserTab {
  tab = open_market()
  tab.click("Build your own crowd")
  tab
}

test "a twin of the target can't sing until it differs, and then sings as it was tuned" {
  tab = open_workshop()
  tab.type("Tomas’s pitch", "3")
  tab.type("Tomas’s vowel", "3")
  tab.type("Tomas’s pace", "1")
  expect tab.is_disabled("Listen") and tab.has_text(css(".alert"), "Tomas sounds exactly like Mira")
  tab.type("Tomas’s vowel", "4")
  tab.click("Listen")
  tuned = Voice { pitch: :high, vowel: :ee, pace: :slow }
  expect last_played().cues.count(it => it.vendor == :tomas and it.voice == tuned) == 8
  follow(tab, "TTTTTTTT")
  expect tab.has_text(css("hgroup"), "slipped to Tomas")
  tab.click("Change the crowd")
  expect tab.texts(css("section.vendor-tomas strong")) == ["high", "“ee”", "slow"]
}

test "a crowd has from one to four rivals" {
  tab = open_workshop()
  tab.click("Close a stall")
  expect tab.is_disabled("Close a stall") and tab.count(css(".stall.open")) == 2
  for _ in 0..3 { tab.click("Open a stall") }
  expect tab.is_disabled("Open a stall") and tab.count(css(".stall.open")) == 5
  tab.click("Back")
  expect tab.is_visible("Whose voice will you follow?")
}

test "a stall that's closed and opened again keeps the voice that it was given" {
  tab = open_workshop()
  tab.type("Tomas’s pitch", "4")
  for step in ["Close a stall", "Open a stall"] { tab.click(step) }
  expect tab.texts(css("section.vendor-tomas strong")) == ["soaring", "“oo”", "drawling"]
}

test "wherever the listener goes, their crowd is as they left it" {
  set_time_limit(120s)
  tab = open_workshop()
  for _ in 0..2 { tab.click("Open a stall") }
  for rival in ["Bruno", "Tomas", "Odile", "Kofi"] { tab.type("{rival}’s pitch", "1") }
  tuned = tab.texts(css(".singers strong"))
  detours = [
    "Listen, Stop",
    "Back, Meet Kofi, Build your own crowd, Back, Meet Mira, Build your own crowd",
    "Back, Follow Mira, Choose another vendor, Build your own crowd",
    "Close a stall, Close a stall, Close a stall, Open a stall, Open a stall, Open a stall",
  ]
  for detour in detours {
    for step in detour.split_text(", ") { tab.click(step) }
    expect tab.texts(css(".singers strong")) == tuned
  }
}
