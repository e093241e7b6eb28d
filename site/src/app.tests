import test_tabs { BrowserTab, css, open_tab }
import ./keys
import ./listener {
  FakeRuler, FakeSpeaker, alerts, asks_to_reload, follow, last_played, not_read, not_saving,
  open_at_score, open_market, play_for, store_morning, take_steps,
}
import ./rules/scripts { at_score }
import ./rules/voice { Voice }

with test_tabs, Speaker = FakeSpeaker {}, Ruler = FakeRuler {}

test "the chosen vendor is marked in the market" {
  tab = open_tab("/")
  expect tab.texts(css(".stall.target .name")) == ["Mira"]
  tab.click("Meet Tomas")
  expect tab.texts(css(".stall.target .name")) == ["Tomas"]
  expect tab.texts(css("[aria-pressed=true] small")) == ["low · “eh” · quick"]
}

test "a vendor who's met sings their signature phrase, and then falls silent" {
  tab = open_tab("/")
  expect Speaker.play.calls.is_empty()
  tab.click("Meet Kofi")
  expect last_played().cues.map(it => it.phrase) == [:signature(:kofi)]
  play_for(1s)
  expect tab.texts(css(".stall.singing .name")) == ["Kofi"]
  play_for(2s)
  expect tab.count(css(".stall.singing")) == 0
}

test "the sample calls go the way that their buttons say" {
  tab = open_tab("/")
  tab.click("A rising call")
  expect last_played().cues.map(it => it.phrase) == [:call(:rise)]
  tab.click("A falling call")
  expect last_played().cues.map(it => it.phrase) == [:call(:fall)]
  expect tab.texts(css(".sounding")) == ["A falling call"]
}

test "whoever is followed keeps the voice that they were met in, in the morning and in a crowd" {
  set_time_limit(120s)
  vendor = each(Vendor.all)
  (name, initial) = (vendor.label, vendor.label.first_bytes(1))
  tab = open_market()
  tab.click("Meet {name}")
  expect last_played().cues.map(it => it.voice) == [vendor.voice()]
  for step in ["Follow {name}", "Listen"] { tab.click(step) }
  expect singers_in(vendor.voice()) == [vendor]
  follow(tab, initial.repeat(4))
  expect tab.is_visible("You matched all 4 of {name}’s calls")

  for step in ["Walk on", "Listen"] { tab.click(step) }
  expect singers_in(vendor.voice()) == [vendor] and last_played().cues.size == 1 + 2 * 8

  for step in ["Stop", "Choose another vendor", "Start again"] { tab.click(step) }
  for step in ["Build your own crowd", "Open a stall", "Open a stall", "Listen"] { tab.click(step) }
  expect singers_in(vendor.voice()) == [vendor] and last_played().cues.size == 1 + 5 * 8
}

// Who sang in this voice in the latest program.
fn singers_in(voice: Voice) -> List<Vendor> {
  Vendor.all.filter(
    vendor => last_played().cues.any(it => it.vendor == vendor and it.voice == voice)
  )
}

test "a browser with no sound is told so" with Speaker = FakeSpeaker { works: false } {
  tab = open_tab("/")
  tab.click("Meet Kofi")
  expect tab.has_text(css(".alert"), "can’t synthesize sound")
}

test "with no sound, a try changes nothing" with Speaker = FakeSpeaker { works: false } {
  tab = open_at_score(1)
  (score, saved) = (tab.texts(css("hgroup, .score")), tab.stored(:unsent, keys.morning))
  tab.click("Try new calls")
  play_for(20s)
  expect tab.texts(css("hgroup, .score")) == score and tab.stored(:unsent, keys.morning) == saved
  take_steps(tab, "Walk on, Listen")
  expect tab.texts(css("h2")) == ["A second stall opens"]
  expect alerts(tab)
    == ["This browser can’t synthesize sound, and the market is nothing without it. Try another."]
  expect not asks_to_reload(tab)
}

test "three notices stand in order over a score, and each goes when it's no longer true" {
  tab = open_market()
  tab.store(:unsent, keys.entry("a"), "damaged")
  tab.set_storage_full(true)
  take_steps(tab, "Follow Mira, Listen")
  follow(tab, "MMxM")
  take_steps(tab, "Try new calls, Stop")
  expect tab.texts(css("h2")) == ["You matched 3 of Mira’s 4 calls"]
  expect alerts(tab) == [
    not_saving,
    not_read,
    "That round was cut short, so it doesn’t count. This is the last one that you finished.",
  ]
  tab.set_storage_full(false)
  tab.click("Walk on")
  expect alerts(tab) == [not_read]
}

fn light_of_sky(tab: BrowserTab) -> F64? {
  style = try tab.attribute(css(".day"), "style")
  (try style.cut(':').1).cut(';').0.trim().to_float()
}

test "the sky gains an eighth of its daylight with each round, and keeps it after noon" {
  set_time_limit(120s)
  tab = open_market()
  expect light_of_sky(tab) == 0.0
  tab.click("Follow Mira")
  for walked in 0..9 {
    expect light_of_sky(tab) == F64(walked) / 8.0
    store_morning(tab, at_score(walked + 1, "a", :mira, [14, 12, 11]))
    expect tab.is_visible("Walk on") and light_of_sky(tab) == F64(walked) / 8.0
    tab.click("Walk on")
  }

  expect tab.is_visible("Follow someone else")
  for steps in ["", "Notebook", "Back, Build your own crowd"] {
    take_steps(tab, steps)
    expect light_of_sky(tab) == 1.0
  }
}

test "the screens fit a small phone" {
  set_time_limit(120s)
  tab = open_market()
  tab.resize(340, 700)
  steps = ["Follow Mira", "Choose another vendor", "Build your own crowd", "Open a stall", "Listen"]
  for step in steps {
    tab.click(step)
    expect not tab.overflows_horizontally(css("html"))
  }

  follow(tab, "MMBBBBBB")
  expect tab.is_visible("Replay") and not tab.overflows_horizontally(css("html"))
}

fn is_in_view(tab: BrowserTab, target: Str, window_height: Int) -> Bool {
  box = tab.bounding_box(target)
  box.y > -1.0 and box.y + box.height < F64(window_height) + 1.0
}

test "on a phone that's held sideways, a round begins with Up and Down in view" {
  set_time_limit(120s)
  tab = open_market()
  tab.resize(844, 340)
  for step in ["Build your own crowd", "Open a stall", "Open a stall", "Listen"] { tab.click(step) }
  expect is_in_view(tab, "Up", 340) and is_in_view(tab, "Down", 340)
}

test "coming back to the first screen brings the focus to its title" {
  tab = open_market()
  for step in ["Build your own crowd", "Back"] { tab.click(step) }
  expect tab.is_focused(css("h2"))
}

test "each screen opens with its title focused and in view, along with any Up and Down" {
  set_time_limit(120s)
  (width, height) = each((844, 340), (667, 320), (320, 500), (1366, 625))
  tab = open_market()
  tab.resize(width, height)
  tour = [
    "Build your own crowd",
    "Open a stall, Open a stall, Listen",
    "Stop",
    "Back",
    "Follow Mira",
    "Listen",
    "answer",
    "Try new calls",
    "Stop",
    "Walk on",
    "Choose another vendor, Start again",
  ]
  for steps in tour {
    take_steps(tab, steps)
    expect tab.is_focused(css("h2")) and is_in_view(tab, css("h2"), height)
    if tab.is_visible("Stop") { expect is_in_view(tab, css(".choices"), height) }
  }
}
