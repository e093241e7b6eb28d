import test_tabs { css }
import ../listener {
  FakeRuler, FakeSpeaker, alerts, arrive_at, asks_to_reload, follow, heard_from, hour, not_saving,
  open_market, open_workshop, stall_switch, take_steps,
}
import ../sound/speaker { Speaker }
import ./shield { Ruler }

with test_tabs, Speaker = FakeSpeaker {}, Ruler = FakeRuler {}

test "the browser asks before a reload, just when something unsaved would be lost" {
  (made, is_saved) = each(
    ("nothing", true),
    ("a voice", true),
    ("a score", true),
    ("a round", true),
    ("a crowd's score", false),
  )
  is_full = each(false, true)
  tab = open_market()
  tab.set_storage_full(is_full)
  if made is "nothing" | "a voice" {
    tab.click("Build your own crowd")
    if made == "a voice" { tab.type("Bruno’s pace", "0") }
    tab.click("Back")
  } else {
    tab.click(if made == "a crowd's score" { "Build your own crowd" } else { "Follow Mira" })
    tab.click("Listen")
    follow(tab, "M".repeat(heard_from(:mira).size))
    if made == "a round" { tab.click("Walk on") }
  }

  expect asks_to_reload(tab) == (made != "nothing" and (is_full or not is_saved))
}

test "the page says that it isn't saving, until it is again" {
  tab = arrive_at(2)
  tab.set_storage_full(true)
  tab.click("Listen")
  follow(tab, "MMMMMMMM")
  expect alerts(tab) == [not_saving]
  tab.set_storage_full(false)
  tab.click("Walk on")
  expect tab.count(css(".alert")) == 0 and not asks_to_reload(tab) and hour(tab) == ["8:00"]
}

test "the notice outlasts a refused morning and a saved switch, until a crowd is saved" {
  tab = open_market()
  tab.set_storage_full(true)
  take_steps(tab, "Follow Mira, Choose another vendor")
  tab.set_storage_full(false)
  tab.click(stall_switch)
  expect alerts(tab) == [not_saving]
  take_steps(tab, "Build your own crowd, Open a stall")
  expect alerts(tab).is_empty() and not asks_to_reload(tab)
}

test "a refused switch keeps the notice while a crowd is saved, until it's flipped back" {
  tab = open_workshop()
  tab.set_storage_full(true)
  tab.click(stall_switch)
  tab.set_storage_full(false)
  tab.click("Open a stall")
  expect alerts(tab) == [not_saving]
  tab.set_storage_full(true)
  tab.click(stall_switch)
  expect alerts(tab).is_empty() and not asks_to_reload(tab)
}
