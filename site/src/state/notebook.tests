import test_tabs { BrowserTab, css }
import ../keys
import ../listener {
  FakeRuler, FakeSpeaker, alerts, asks_to_reload, begin_and_walk, finish_from_noon, first_screen,
  follow, listed, not_read, not_saving, open_market, open_with, play_morning, pooled, press_remove,
  two_tabs_at_score,
}
import ../rules/scripts { at_noon, entries_of }
import ../sound/speaker { Speaker }
import ./shield { Ruler }

with test_tabs, Speaker = FakeSpeaker {}, Ruler = FakeRuler {}

fn listed_in_new_tab() -> List<Text> {
  tab = open_market()
  if not tab.is_visible("Notebook") { return [] }
  tab.click("Notebook")
  listed(tab)
}

test "neither an abandoned morning nor a round with one's own crowd is entered" {
  set_time_limit(120s)
  tab = open_with(entries_of([[14, 12, 11], [14, 11, 12]]))
  tab.click("Notebook")
  (rows, sums) = (listed(tab), pooled(tab))
  tab.click("Back")
  begin_and_walk(tab, :kofi, 8)
  for step in ["Choose another vendor", "Start again", "Build your own crowd", "Open a stall"] {
    tab.click(step)
  }

  tab.type("Mira’s pace", "4")
  workshop = tab.screen()
  tab.click("Listen")
  follow(tab, "KKKKKKKK")
  expect asks_to_reload(tab) and tab.is_visible(first_screen)
  tab.click("Notebook")
  expect listed(tab) == rows and pooled(tab) == sums and rows.size == 2
  for step in ["Back", "Build your own crowd"] { tab.click(step) }
  expect tab.screen() == workshop
}

test "if two tabs finish one morning the first stands, and their next mornings are both kept" {
  set_time_limit(120s)
  (first, second) = two_tabs_at_score(9)

  // Only a refusal can keep one tab's finish from the other.
  second.set_storage_full(true)
  second.click("Try new calls")
  follow(second, "MMM-----")
  second.click("Walk on")
  second.set_storage_full(false)
  first.click("Walk on")
  figures = first.texts(css(".hour .figure"))
  expect open_market().is_visible(first_screen)
  expect second.has_text(css(".alert"), "Another tab finished this morning first")
  expect first.count(css(".alert")) == 0 and figures[8] == "8/8"
  second.click("Notebook")
  expect listed(second) == ["Mira 14 12 11"]
  second.click(css("tbody button", text: "Open"))
  expect second.texts(css(".hour .figure")) == figures

  for step in ["Back to the notebook", "Back", "Follow someone else"] { second.click(step) }
  first.click("Follow someone else")
  play_morning(first, :kofi, [9, 9, 9])
  play_morning(second, :bruno, [7, 7, 7])
  first.click("Notebook")
  expect listed(first) == ["Bruno 7 7 7", "Kofi 9 9 9", "Mira 14 12 11"]
  expect listed_in_new_tab() == listed(first)
}

test "the first stands even if the second tab was frozen, and never heard of it" {
  (tab, _) = two_tabs_at_score(9)
  elsewhere = entries_of([[5, 5, 5]])[0].encode().replace(`"id":"0"`, `"id":"a"`)
  tab.store(:unsent, keys.entry("a"), elsewhere, is_heard: false)
  tab.click("Walk on")
  expect listed_in_new_tab() == ["Mira 5 5 5"]
}

test "a tab that's still on a morning doesn't bring it back once it has been removed" {
  (tab, _) = two_tabs_at_score(9)
  tab.store(:unsent, keys.entry("a"), "removed", is_heard: false)
  tab.click("Walk on")
  expect tab.is_visible(first_screen) and listed_in_new_tab().is_empty()
}

test "a summary says so when another tab removes its morning" {
  (first, second) = two_tabs_at_score(9)
  first.click("Walk on")
  for step in ["Notebook", "Empty the notebook", "Yes, empty it"] { second.click(step) }
  expect alerts(first) == ["This morning is no longer in your notebook."]
}

test "a yes doesn't remove a morning that another tab finished while the question was up" {
  tab = open_with(entries_of([[5, 5, 5]]))
  for step in ["Notebook", "Empty the notebook"] { tab.click(step) }
  finish_from_noon(open_market(), "a", :kofi, [6, 6, 6])
  tab.click("Yes, empty it")
  expect listed(tab) == ["Kofi 6 6 6"]
}

test "an open morning that another tab removes gives way to the list" {
  (tab, other) = (open_with(entries_of([[5, 5, 5]])), open_market())
  for step in ["Notebook", css("tbody button", text: "Open")] { tab.click(step) }
  for step in ["Notebook", "Empty the notebook", "Yes, empty it"] { other.click(step) }
  expect tab.is_visible("There are no mornings in it.")
}

test "with storage full from the start, the notebook works until the page is left, which it asks about" {
  set_time_limit(120s)
  tab = open_market()
  tab.set_storage_full(true)
  play_morning(tab, :mira, [14, 12, 11])
  expect tab.texts(css("h2")) == ["Pitch and vowel helped you about equally"]
  tab.click("Notebook")
  expect listed(tab) == ["Mira 14 12 11"] and alerts(tab) == [not_saving]
  for step in ["Back", "Follow someone else"] { tab.click(step) }
  expect asks_to_reload(tab) and not tab.is_visible("Notebook")
}

test "a morning whose entry is refused can be finished again after a reload, unless it's removed" {
  is_removed = each(false, true)
  (tab, _) = two_tabs_at_score(9)
  tab.set_storage_full(true)
  for step in ["Walk on", "Follow someone else", "Notebook"] { tab.click(step) }
  if is_removed {
    press_remove(tab, 1)
    tab.click("Yes, remove it")
  }

  expect listed(tab).is_empty() == is_removed
  expect asks_to_reload(tab) == not is_removed
  expect tab.is_visible("Walk on") == not is_removed
}

test "a refused entry is saved at the next chance" {
  (tab, _) = two_tabs_at_score(9)
  tab.set_storage_full(true)
  tab.click("Walk on")
  tab.set_storage_full(false)
  for step in ["Follow someone else", "Follow Mira"] { tab.click(step) }
  expect tab.count(css(".alert")) == 0 and not asks_to_reload(tab)
  tab.click("Choose another vendor")
  expect listed_in_new_tab() == ["Mira 14 12 11"]
}

test "a damaged morning is left out, the page says so, and the others are kept" {
  (sound, damaged) = each(
    (`"walked":[`, `"walked":`),
    (`"pace":"racing"`, `"pace":"slow"`),
    (`"id":"1"`, `"id":"0"`),
  )
  three = entries_of([[14, 12, 11], [0, 16, 0], [14, 11, 12]])
  tab = open_with(three)
  text = three[1].encode().replace(sound, damaged)
  tab.store(:unsent, keys.entry("1"), text)
  expect not asks_to_reload(tab) and alerts(tab) == [not_read]
  tab.click("Notebook")
  expect listed(tab) == ["Mira 14 11 12", "Mira 14 12 11"]
  expect pooled(tab)
    == ["Over your last 2 mornings: Pitch helped you most", "28 of 32", "23 of 32", "23 of 32"]

  finish_from_noon(tab, "a", :kofi, [8, 8, 8])
  tab.click("Notebook")
  expect listed(tab).size == 3
    and pooled(tab)[0]
      == "Over your last 3 mornings: All three differences helped you about equally"
  expect tab.stored(:unsent, keys.entry("1")) == text
  for step in ["Empty the notebook", "Yes, empty it"] { tab.click(step) }
  expect tab.count(css(".alert")) == 0
}

type Move = walk_on | remove | reload

test "whatever two tabs do after one finishes their morning, it's listed once until it's removed" {
  set_time_limit(120s)
  (first, second) = two_tabs_at_score(9)
  first.click("Walk on")
  var is_removed = false
  for _ in 0..2 {
    (tab, move) = each(
      (first, Move.remove),
      (first, Move.reload),
      (second, Move.walk_on),
      (second, Move.remove),
      (second, Move.reload),
    )
    match move {
      :walk_on => if tab.is_visible("Walk on") { tab.click("Walk on") }
      :remove => if tab.is_visible("Notebook") {
        for step in ["Notebook", "Empty the notebook", "Yes, empty it", "Back"] { tab.click(step) }
        is_removed = true
      }
      :reload => expect not asks_to_reload(tab) and tab.is_visible(first_screen)
    }
  }

  expect listed_in_new_tab() == List.filled(if is_removed { 0 } else { 1 }, "Mira 14 12 11")
}
