// What earlier versions of the page saved has to open as it was.
import test_tabs { css }
import ./keys
import ./listener {
  FakeRuler, FakeSpeaker, asks_to_reload, last_played, listed, open_market, stall_switch,
}
import ./sound/speaker { Speaker }
import ./state/shield { Ruler }

with test_tabs, Speaker = FakeSpeaker {}, Ruler = FakeRuler {}

// These are what the page saved before it had the switch. If the test fails, don't make them anew.
const entry: [u8] = embed "rules/saved_entry.json"
const at_noons_score: [u8] = embed "rules/saved_morning.json"

const crowd = """
  \{"stalls":[\{"pitch":"soaring","vowel":"ah","pace":"steady"},
  \{"pitch":"deep","vowel":"oo","pace":"drawling"},\{"pitch":"middle","vowel":"ee","pace":"racing"},
  \{"pitch":"deep","vowel":"ah","pace":"racing"}],"open_count":3,"around":"odile"}
  """

test "mornings and a crowd from before the switch open as they were, in the middle" {
  tab = open_market()
  if each(false, true) { tab.click(stall_switch) }
  for id in ["0", "1"] {
    text = entry.utf8_lossy().replace(`"id":"0"`, `"id":"` + id + `"`)
    tab.store(:unsent, keys.entry(id), text)
  }

  tab.store(:unsent, keys.morning, at_noons_score.utf8_lossy())
  tab.store(:unsent, keys.crowd, crowd)
  expect not asks_to_reload(tab) and tab.count(css(".alert")) == 0
  expect tab.texts(css("h2")) == ["You matched all 8 of Odile’s calls"]
  for label in ["Replay", "Odile up close"] {
    tab.click(label)
    expect last_played().placement == :middle
  }

  for step in ["Walk on", "Notebook"] { tab.click(step) }
  expect listed(tab) == ["Odile 9 13 16", "Kofi 14 12 11", "Kofi 14 12 11"]
  for step in ["Back", "Build your own crowd"] { tab.click(step) }
  expect tab.texts(css("section:not(.fixed) strong")).chunks(3).map(it => it.join(" "))
    == ["soaring “ah” steady", "deep “oo” drawling", "middle “ee” racing"]
  expect tab.count(css(".alert")) == 0
}
