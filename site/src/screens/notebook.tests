import test_tabs { css, open_blank_tab }
import ../listener {
  FakeRuler, FakeSpeaker, asks_to_reload, finish_from_noon, first_screen, listed, open_market,
  open_with, play_morning, pooled, press_remove,
}
import ../rules/scripts { entries_of }
import ../sound/speaker { Speaker }
import ../state/shield { Ruler }

with test_tabs, Speaker = FakeSpeaker {}, Ruler = FakeRuler {}

test "two mornings are listed newest first after a reload, and one opens as it was" {
  set_time_limit(120s)
  tab = open_market()
  expect not tab.is_visible("Notebook")
  play_morning(tab, :mira, [14, 12, 11])
  expect tab.texts(css("h2")) == ["Pitch and vowel helped you about equally"]
  results = css("hgroup, .finding, .best strong, .hour, .legend li")
  miras = tab.texts(results)
  expect tab.count(css(".hour")) == 9 and tab.has_text(css(".legend"), "slip")
  expect not tab.has_text(css("main"), "Over your last") and tab.is_visible(wording.invitation)
  tab.click("Notebook")
  expect pooled(tab).is_empty() and tab.is_visible(wording.invitation)
  tab.click("Back")
  expect tab.texts(results) == miras

  tab.click("Follow someone else")
  play_morning(tab, :bruno, [14, 11, 12])
  expect tab.texts(css("h2")) == ["Pitch and pace helped you about equally"]
  together = "Over your last 2 mornings: Pitch helped you most"
  expect tab.is_visible(together) and not tab.is_visible(wording.invitation)
  expect not asks_to_reload(tab) and tab.is_visible(first_screen)
  tab.click("Notebook")
  expect pooled(tab) == [together, "28 of 32", "23 of 32", "23 of 32"]
  expect tab.texts(css(".best strong")) == ["Pitch"]
    and tab.has_text(css(".pool"), "at least 23, and any within 4")
  expect listed(tab) == ["Bruno 14 11 12", "Mira 14 12 11"]
  expect tab.texts(css("tbody td:nth-child(6)"))
    == ["Pitch and pace helped you about equally", "Pitch and vowel helped you about equally"]
  tab.click(css("tbody tr:nth-child(2) button", text: "Open"))
  expect tab.texts(results) == miras
  for step in ["Back to the notebook", "Back"] { tab.click(step) }
  expect tab.is_visible(first_screen)
}

test "a morning is dated by when it was walked on from, in the listener's own time zone" {
  tab = open_blank_tab()
  tab.set_time_zone("Pacific/Honolulu")
  tab.visit("/")
  finish_from_noon(tab, "a", :odile, [8, 8, 8])
  tab.click("Notebook")
  expect tab.texts(css("tbody td:first-child")) == ["Feb 28, 2027, 11:00 PM"]
}

test "a long notebook is in pages, which between them list every morning" {
  set_time_limit(120s)
  tab = open_with(entries_of(List.filled_by(30, at => [at / 10, at % 10, 0])))
  tab.click("Notebook")
  first_page = listed(tab)
  tab.click("Next page")
  for step in [css("tbody tr:first-child button", text: "Open"), "Back to the notebook"] {
    tab.click(step)
  }

  expect first_page + listed(tab)
    == List.filled_by(30, at => "Mira {at / 10} {at % 10} 0").reversed()
}

test "removing the only morning on the last page shows the page before" {
  set_time_limit(120s)
  tab = open_with(entries_of(List.filled_by(26, at => [at / 10, at % 10, 0])))
  for step in ["Notebook", "Next page"] { tab.click(step) }
  expect listed(tab) == ["Mira 0 0 0"]
  press_remove(tab, 1)
  tab.click("Yes, remove it")
  expect listed(tab) == List.filled_by(26, at => "Mira {at / 10} {at % 10} 0")[1..].reversed()
  expect not tab.is_visible("Next page")
}

test "just the chosen morning is removed, and only after a yes" {
  row = each(1, 2, 3)
  tab = open_with(entries_of([[3, 3, 3], [2, 2, 2], [1, 1, 1]]))
  tab.click("Notebook")
  all = listed(tab)
  press_remove(tab, row)
  if each(true, false) { tab.click("Cancel") } else { tab.press("escape") }
  expect listed(tab) == all and all.size == 3
  press_remove(tab, row)
  tab.click("Yes, remove it")
  rest = all.filter(it => it != "Mira {row} {row} {row}")
  expect listed(tab) == rest and not asks_to_reload(tab)
  tab.click("Notebook")
  expect listed(tab) == rest and tab.count(css(".alert")) == 0
}

test "the notebook is emptied only after a yes, and nothing of its mornings is left" {
  tab = open_with(entries_of([[3, 3, 3], [2, 2, 2]]))
  finish_from_noon(tab, "a", :kofi, [1, 1, 1])
  for step in ["Notebook", "Empty the notebook", "Cancel"] { tab.click(step) }
  expect listed(tab) == ["Kofi 1 1 1", "Mira 2 2 2", "Mira 3 3 3"]
  for step in ["Empty the notebook", "Yes, empty it"] { tab.click(step) }
  expect tab.is_visible("There are no mornings in it.") and not tab.is_visible("Empty the notebook")
  tab.click("Back")
  expect tab.is_visible(first_screen) and not tab.is_visible("Notebook")
  expect not asks_to_reload(tab) and not tab.is_visible("Notebook")
  expect tab.stored_keys(:unsent).all(key => tab.stored(:unsent, key) == "removed")
}

test "a sixth morning takes the first one's place in the pool, until it's removed" {
  tab = open_with(entries_of([[4, 16, 8], [12, 10, 10], [12, 10, 10], [12, 10, 10], [12, 10, 10]]))
  five: List<Text> = [
    "Over your last 5 mornings: Pitch and vowel helped you about equally",
    "52 of 80",
    "56 of 80",
    "48 of 80",
  ]
  six: List<Text> = [
    "Over your last 5 mornings: Pitch helped you most",
    "60 of 80",
    "50 of 80",
    "50 of 80",
  ]
  tab.click("Notebook")
  expect pooled(tab) == five
  finish_from_noon(tab, "sixth", :tomas, [12, 10, 10])
  tab.click("Notebook")
  expect pooled(tab) == six and listed(tab).size == 6 and listed(tab)[0] == "Tomas 12 10 10"
  press_remove(tab, 1)
  tab.click("Cancel")
  expect pooled(tab) == six and listed(tab).size == 6
  press_remove(tab, 1)
  tab.click("Yes, remove it")
  expect pooled(tab) == five and not asks_to_reload(tab)
  tab.click("Notebook")
  expect pooled(tab) == five and listed(tab).size == 5
}

test "the pool has the mornings that were finished last, whatever their ids" {
  ids = each(["c", "f", "a", "e", "b", "d"], ["f", "e", "d", "c", "b", "a"])
  tab = open_market()
  for at, id in ids {
    finish_from_noon(tab, id, :mira, if at == 0 { [4, 16, 8] } else { [12, 10, 10] })
  }

  expect not asks_to_reload(tab)
  tab.click("Notebook")
  expect listed(tab) == List<Text>.filled(5, "Mira 12 10 10") + ["Mira 4 16 8"]
  expect pooled(tab)
    == ["Over your last 5 mornings: Pitch helped you most", "60 of 80", "50 of 80", "50 of 80"]
}

test "Back returns to the summary until its own morning is removed, and then to its vendor" {
  tab = open_with(entries_of([[12, 10, 10]]))
  finish_from_noon(tab, "a", :kofi, [14, 12, 11])
  expect tab.is_visible("Over your last 2 mornings: Pitch and vowel helped you about equally")
  tab.click("Notebook")
  press_remove(tab, 2)
  for step in ["Yes, remove it", "Back"] { tab.click(step) }
  expect tab.texts(css(".finding .figure")) == ["14 of 16", "12 of 16", "11 of 16"]
  expect tab.has_text(css("hgroup"), "set Kofi apart")
  expect tab.has_text(css("main"), "One morning says little.")
  expect not tab.has_text(css("main"), "Over your last")

  tab.click("Notebook")
  press_remove(tab, 1)
  for step in ["Yes, remove it", "Back"] { tab.click(step) }
  expect tab.is_visible(first_screen) and tab.is_visible("Follow Kofi")
  expect not tab.is_visible("Notebook")
}

test "the notebook fits any window, and an opened morning has its title in focus and its own vendor marked" {
  set_time_limit(120s)
  tab = open_with(entries_of([[16, 16, 16], [4, 16, 8]], target: :kofi))
  tab.click("Notebook")
  for width in [1280, 800, 700, 390, 340] {
    tab.resize(width, 700)
    expect not tab.overflows_horizontally(css("html, .mornings, .mornings div:has(> table)"))
  }

  tab.click(css("tbody tr:nth-child(2) button", text: "Open"))
  expect tab.is_focused(css("h2")) and tab.texts(css(".stall.target .name")) == ["Kofi"]
  tab.click("Back to the notebook")
  expect tab.is_focused(css("h2")) and tab.texts(css(".stall.target .name")) == ["Mira"]
}
