import test_tabs { css }
import ../keys
import ../listener {
  FakeRuler, FakeSpeaker, alerts, asks_to_reload, begin_and_walk, finish_from_noon, first_screen,
  follow, listed, listed_in_new_tab, not_read, not_saving, open_at_score, open_market, open_with,
  play_morning, pooled, press_remove, stored_morning,
}
import ../rules/scripts { at_noon, entries_of }
import ../sound/speaker { Speaker }
import ./shield { Ruler }

with test_tabs, Speaker = FakeSpeaker {}, Ruler = FakeRuler {}

test "neither an abandoned morning nor a round with one's own crowd is entered" {
  set_time_limit(120s)
  tab = open_with(entries_of([[14, 12, 11], [14, 11, 12]]))
  tab.click("Notebook")
  (rows, sums) = (listed(tab), pooled(tab))
  tab.click("Back")
  begin_and_walk(tab, :kofi, 8)
  for step in ["Choose another vendor", "Start again", "Build your own crowd", "Open a stall"] {
    tab.click(step)
  }

  tab.type("Mira’s pace", "4")
  workshop = tab.screen()
  tab.click("Listen")
  follow(tab, "KKKKKKKK")
  expect asks_to_reload(tab) and tab.is_visible(first_screen)
  tab.click("Notebook")
  expect listed(tab) == rows and pooled(tab) == sums and rows.size == 2
  for step in ["Back", "Build your own crowd"] { tab.click(step) }
  expect tab.screen() == workshop
}

test "with storage full from the start, the notebook works until the page is left, which it asks about" {
  set_time_limit(120s)
  tab = open_market()
  tab.set_storage_full(true)
  play_morning(tab, :mira, [14, 12, 11])
  expect tab.texts(css("h2")) == ["Pitch and vowel helped you about equally"]
  tab.click("Notebook")
  expect listed(tab) == ["Mira 14 12 11"] and alerts(tab) == [not_saving]
  for step in ["Back", "Follow someone else"] { tab.click(step) }
  expect asks_to_reload(tab) and not tab.is_visible("Notebook")
}

test "a morning whose entry is refused can be finished again after a reload, unless it's removed" {
  is_removed = each(false, true)
  tab = open_at_score(9)
  tab.set_storage_full(true)
  for step in ["Walk on", "Follow someone else", "Notebook"] { tab.click(step) }
  if is_removed {
    press_remove(tab, 1)
    tab.click("Yes, remove it")
  }

  expect listed(tab).is_empty() == is_removed
  expect asks_to_reload(tab) == not is_removed
  expect tab.is_visible("Walk on") == not is_removed
}

test "a new morning isn't saved over the rounds of one whose entry was refused" {
  tab = open_at_score(9)
  tab.set_storage_full(true)
  for step in ["Walk on", "Follow someone else"] { tab.click(step) }
  begin_and_walk(tab, :kofi, 1)
  expect stored_morning(tab) == at_noon("a", :mira, [14, 12, 11]) and alerts(tab) == [not_saving]
}

test "a refused entry is saved at the next chance" {
  tab = open_at_score(9)
  tab.set_storage_full(true)
  tab.click("Walk on")
  tab.set_storage_full(false)
  for step in ["Follow someone else", "Follow Mira"] { tab.click(step) }
  expect tab.count(css(".alert")) == 0 and not asks_to_reload(tab)
  tab.click("Choose another vendor")
  expect listed_in_new_tab() == ["Mira 14 12 11"]
}

test "a damaged morning is left out, the page says so, and the others are kept" {
  (sound, damaged) = each(
    (`"walked":[`, `"walked":`),
    (`"pace":"racing"`, `"pace":"slow"`),
    (`"id":"1"`, `"id":"0"`),
  )
  three = entries_of([[14, 12, 11], [0, 16, 0], [14, 11, 12]])
  tab = open_with(three)
  text = three[1].encode().replace(sound, damaged)
  tab.store(:unsent, keys.entry("1"), text)
  expect not asks_to_reload(tab) and alerts(tab) == [not_read]
  tab.click("Notebook")
  expect listed(tab) == ["Mira 14 11 12", "Mira 14 12 11"]
  expect pooled(tab)
    == ["Over your last 2 mornings: Pitch helped you most", "28 of 32", "23 of 32", "23 of 32"]

  finish_from_noon(tab, "a", :kofi, [8, 8, 8])
  tab.click("Notebook")
  expect listed(tab).size == 3
    and pooled(tab)[0]
      == "Over your last 3 mornings: All three differences helped you about equally"
  expect tab.stored(:unsent, keys.entry("1")) == text
  for step in ["Empty the notebook", "Yes, empty it"] { tab.click(step) }
  expect tab.count(css(".alert")) == 0
}
