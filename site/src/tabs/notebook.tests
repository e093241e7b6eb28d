// A browser has one notebook, in which a morning is entered once, whichever tabs finish it.
import test_tabs { css }
import ../keys
import ../listener {
  FakeRuler, FakeSpeaker, alerts, asks_to_reload, finish_from_noon, first_screen, follow, listed,
  listed_in_new_tab, open_market, open_with, play_morning, two_tabs_at_score,
}
import ../rules/scripts { entries_of }
import ../sound/speaker { Speaker }
import ../state/shield { Ruler }

with test_tabs, Speaker = FakeSpeaker {}, Ruler = FakeRuler {}

test "if two tabs finish one morning the first stands, and their next mornings are both kept" {
  set_time_limit(120s)
  (first, second) = two_tabs_at_score(9)

  // Only a refusal can keep one tab's finish from the other.
  second.set_storage_full(true)
  second.click("Try new calls")
  follow(second, "MMM-----")
  second.click("Walk on")
  second.set_storage_full(false)
  first.click("Walk on")
  figures = first.texts(css(".hour .figure"))
  expect open_market().is_visible(first_screen)
  expect second.has_text(css(".alert"), "Another tab finished this morning first")
  expect first.count(css(".alert")) == 0 and figures[8] == "8/8"
  second.click("Notebook")
  expect listed(second) == ["Mira 14 12 11"]
  second.click(css("tbody button", text: "Open"))
  expect second.texts(css(".hour .figure")) == figures

  for step in ["Back to the notebook", "Back", "Follow someone else"] { second.click(step) }
  first.click("Follow someone else")
  play_morning(first, :kofi, [9, 9, 9])
  play_morning(second, :bruno, [7, 7, 7])
  first.click("Notebook")
  expect listed(first) == ["Bruno 7 7 7", "Kofi 9 9 9", "Mira 14 12 11"]
  expect listed_in_new_tab() == listed(first)
}

test "the first stands even if the second tab was frozen, and never heard of it" {
  (tab, _) = two_tabs_at_score(9)
  elsewhere = entries_of([[5, 5, 5]])[0].encode().replace(`"id":"0"`, `"id":"a"`)
  tab.store(:unsent, keys.entry("a"), elsewhere, is_heard: false)
  tab.click("Walk on")
  expect listed_in_new_tab() == ["Mira 5 5 5"]
}

test "a tab that's still on a morning doesn't bring it back once it has been removed" {
  (tab, _) = two_tabs_at_score(9)
  tab.store(:unsent, keys.entry("a"), "removed", is_heard: false)
  tab.click("Walk on")
  expect tab.is_visible(first_screen) and listed_in_new_tab().is_empty()
}

test "a summary says so when another tab removes its morning" {
  (first, second) = two_tabs_at_score(9)
  first.click("Walk on")
  for step in ["Notebook", "Empty the notebook", "Yes, empty it"] { second.click(step) }
  expect alerts(first) == ["This morning is no longer in your notebook."]
}

test "a yes doesn't remove a morning that another tab finished while the question was up" {
  tab = open_with(entries_of([[5, 5, 5]]))
  for step in ["Notebook", "Empty the notebook"] { tab.click(step) }
  finish_from_noon(open_market(), "a", :kofi, [6, 6, 6])
  tab.click("Yes, empty it")
  expect listed(tab) == ["Kofi 6 6 6"]
}

test "an open morning that another tab removes gives way to the list" {
  (tab, other) = (open_with(entries_of([[5, 5, 5]])), open_market())
  for step in ["Notebook", css("tbody button", text: "Open")] { tab.click(step) }
  for step in ["Notebook", "Empty the notebook", "Yes, empty it"] { other.click(step) }
  expect tab.is_visible("There are no mornings in it.")
}

test "an entry that was refused gives way to a round that another tab then saves in its morning" {
  (tab, other) = two_tabs_at_score(9)
  tab.set_storage_full(true)
  for step in ["Walk on", "Follow someone else"] { tab.click(step) }
  tab.set_storage_full(false)
  other.click("Try new calls")
  follow(other, "MMM-----")
  expect tab.screen() == other.screen()
  tab.click("Walk on")
  expect tab.texts(css(".hour .figure"))[8] == "3/8" and alerts(tab).is_empty()
}

type Move = walk_on | remove | reload

test "whatever two tabs do after one finishes their morning, it's listed once until it's removed" {
  set_time_limit(120s)
  (first, second) = two_tabs_at_score(9)
  first.click("Walk on")
  var is_removed = false
  for _ in 0..2 {
    (tab, move) = each(
      (first, Move.remove),
      (first, Move.reload),
      (second, Move.walk_on),
      (second, Move.remove),
      (second, Move.reload),
    )
    match move {
      :walk_on => if tab.is_visible("Walk on") { tab.click("Walk on") }
      :remove => if tab.is_visible("Notebook") {
        for step in ["Notebook", "Empty the notebook", "Yes, empty it", "Back"] { tab.click(step) }
        is_removed = true
      }
      :reload => expect not asks_to_reload(tab) and tab.is_visible(first_screen)
    }
  }

  expect listed_in_new_tab() == List.filled(if is_removed { 0 } else { 1 }, "Mira 14 12 11")
}
