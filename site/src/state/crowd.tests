// A browser has one crowd, and every page follows it.
import test_tabs { BrowserTab, css, wait }
import ../keys
import ../listener {
  FakeRuler, FakeSpeaker, alerts, asks_to_reload, follow, hour, last_played, not_saving,
  open_market, open_workshop, take_steps,
}
import ../sound/speaker { Speaker }
import ./shield { Ruler }

with test_tabs, Speaker = FakeSpeaker {}, Ruler = FakeRuler {}

// Each card's vendor and voice, with the target's first.
fn cards(tab: BrowserTab) -> List<Text> {
  tab.texts(css(".singers button, .singers strong")).chunks(4).map(it => it.join(" "))
}

fn save_elsewhere(tab: BrowserTab, kept: Crowd, is_heard: Bool) {
  tab.store(:unsent, keys.crowd, json.encode(kept), is_heard: is_heard)
}

const round_bruno = Crowd { stalls: newcomers, open_count: 4, around: :bruno }

test "a workshop shows the crowd that another tab saves, round the same vendor" {
  (tab, idle, other) = (open_market(), open_market(), open_market())
  for step in ["Meet Odile", "Build your own crowd"] { tab.click(step) }
  for step in ["Meet Kofi", "Build your own crowd", "Open a stall"] { other.click(step) }
  other.type("Tomas’s pitch", "4")
  idle.click("Build your own crowd")
  expect cards(other)[3] == "Tomas soaring “ee” racing"
  expect tab.screen() == other.screen() and idle.screen() == other.screen()
}

test "a vendor who was picked on the first screen stays picked" {
  tab = open_market()
  tab.click("Meet Odile")
  save_elsewhere(tab, round_bruno, true)
  expect tab.is_visible("Follow Odile")
}

test "a workshop that comes back into view shows the saved crowd" {
  tab = open_workshop()
  tab.hide()
  save_elsewhere(tab, round_bruno, false)
  tab.show()
  wait(2s)
  expect cards(tab).size == 5 and tab.screen() == open_workshop().screen()
}

test "a slider in a workshop that has missed a save changes just that rival's trait" {
  tab = open_workshop()
  save_elsewhere(tab, round_bruno, false)
  expected = cards(open_workshop()).map(it => it.replace("“oo” drawling", "“oo” racing"))
  tab.type("Tomas’s pace", "4")
  expect cards(tab) == expected and cards(open_workshop()) == expected
  expect expected[2] == "Tomas deep “oo” racing"
}

test "a round in hand keeps its voices, and so do new calls for it" {
  tab = open_workshop()
  tab.click("Listen")
  singers = Set.of(last_played().cues.map(it => (it.vendor, it.voice)))
  save_elsewhere(tab, round_bruno, true)
  follow(tab, "MMMMMMMM")
  expect tab.texts(css(".stall.open .name")) == ["Bruno", "Mira", "Tomas"]
  tab.click("Try new calls")
  expect Set.of(last_played().cues.map(it => (it.vendor, it.voice))) == singers
  for step in ["Stop", "Change the crowd"] { tab.click(step) }
  expect tab.screen() == open_workshop().screen() and cards(tab).size == 5
}

test "a crowd that was refused, or whose save is damaged, stays until another tab saves one" {
  is_refused = each(true, false)
  (tab, other) = (open_workshop(), open_market())
  tab.set_storage_full(is_refused)
  tab.click("Open a stall")
  tab.set_storage_full(false)
  if not is_refused { tab.store(:unsent, keys.crowd, "damaged") }
  tab.hide()
  tab.show()
  for step in ["Follow Mira", "Choose another vendor"] { other.click(step) }
  expect cards(tab).size == 4 and tab.count(css(".alert")) == 1
  other.reload()
  for step in ["Build your own crowd", "Close a stall"] { other.click(step) }
  expect cards(tab).size == 2 and tab.screen() == other.screen() and not asks_to_reload(tab)
}

test "a crowd that was refused is saved whole at its next change" {
  tab = open_workshop()
  tab.set_storage_full(true)
  tab.click("Open a stall")
  tab.set_storage_full(false)
  tab.type("Bruno’s pace", "0")
  expect cards(tab).size == 4 and tab.screen() == open_workshop().screen()
}

test "a refused crowd's notice goes at the next save, and the browser asks until it's saved" {
  tab = open_market()
  tab.set_storage_full(true)
  take_steps(tab, "Build your own crowd, Open a stall")
  expect alerts(tab) == [not_saving]
  tab.set_storage_full(false)
  tab.click("Back")
  expect alerts(tab) == [not_saving]
  tab.click("Follow Mira")
  expect alerts(tab).is_empty()
  expect asks_to_reload(tab) and tab.is_visible("The empty square") and hour(tab) == ["6:00"]
  take_steps(tab, "Choose another vendor, Build your own crowd")
  expect cards(tab).size == 1 + 2
}

type Change = open | close | slide(Vendor, Trait)

// The workshop was opened on three rivals round Mira, and hasn't heard of `later`.
test "a change alters only what was changed in the saved crowd" (later: Crowd, made: Change) {
  tab = open_workshop()
  tab.click("Open a stall")
  save_elsewhere(tab, later, false)
  var expected = later
  match made {
    :open => {
      tab.click("Open a stall")
      expected.open_count = min(later.open_count + 1, 4)
    }
    :close => {
      tab.click("Close a stall")
      expected.open_count = max(later.open_count - 1, 1)
    }
    :slide(vendor, of) => {
      if vendor is :mira | :kofi { return }

      // No newcomer starts on this step, so the slider moves.
      tab.type("{vendor.label}’s {of.name}", "1")
      if Vendor.all.filter(it => it != later.around).find(vendor) is some(at) {
        expected.stalls[at] = later.stalls[at].with_step(of, 1)
      }
    }
  }

  expect json.try_decode<Crowd>(tab.stored(:unsent, keys.crowd) else "") == expected
}
