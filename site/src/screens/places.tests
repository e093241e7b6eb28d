import test_tabs { BrowserTab, css }
import ../keys
import ../listener {
  FakeRuler, FakeSpeaker, arrive_at, follow, heard_after, heard_from, open_market, reopen_at,
  stall_switch,
}
import ../rules/placement { Placement }
import ../rules/scripts { at_score }
import ../rules/vendor { Vendor }
import ../sound/speaker { Speaker }
import ../state/shield { Ruler }

with test_tabs, Speaker = FakeSpeaker {}, Ruler = FakeRuler {}

const at_stalls = "Each voice comes from its own stall."
const in_middle = "All voices come from the middle."
const reason = "This round tests one difference, and direction would be a second."

fn said(tab: BrowserTab) -> List<Text> { tab.texts(css(".places p span")) }

test "in a new browser, the first briefing says that all voices come from the middle" {
  tab = open_market()
  for step in ["Meet Bruno", "Follow Bruno"] { tab.click(step) }
  expect said(tab) == [in_middle] and not tab.is_checked(stall_switch)
  expect heard_after(tab, ["Hear Bruno", "Listen"]) == [:middle, :middle]
}

test "with the switch on, each briefing says what's then heard, and the tallies are all there" {
  set_time_limit(120s)
  tab = open_market()
  for step in [stall_switch, "Meet Kofi", "Follow Kofi"] { tab.click(step) }
  for number in 1..=9 {
    expected: Placement = if number is 1 | 2 | 9 { :stalls } else { :middle }
    expect said(tab) == if expected is :stalls { [at_stalls] } else { [in_middle, reason] }
    expect tab.is_checked(stall_switch)
    if number > 1 { expect heard_after(tab, ["Hear Bruno"]) == [expected] }
    expect heard_after(tab, ["Hear Kofi", "Listen"]) == [expected, expected]
    follow(tab, "K".repeat(heard_from(:kofi).size))
    expect heard_after(tab, ["Replay", "Try new calls"]) == [expected, expected]
    for step in ["Stop", "Walk on"] { tab.click(step) }
  }

  expect tab.texts(css(".finding .figure")) == ["16 of 16", "16 of 16", "16 of 16"]
}

test "turning the switch on at noon's briefing changes the line at once, and the round" {
  tab = open_market()
  reopen_at(tab, at_score(8, "a", :mira, [8, 8, 8]))
  tab.click("Walk on")
  expect tab.is_visible("The noon chorus") and said(tab) == [in_middle]
  tab.click(stall_switch)
  expect said(tab) == [at_stalls] and heard_after(tab, ["Listen"]) == [:stalls]
  expect Vendor.all.all(it => heard_from(it).size == 8)
}

test "a briefing stays true when another tab flips the switch, even if this one never hears of it" {
  is_heard = each(true, false)
  tab = arrive_at(1)
  tab.store(:unsent, keys.placement, "stalls", is_heard: is_heard)
  expect said(tab) == [if is_heard { at_stalls } else { in_middle }]
  expect heard_after(tab, ["Listen"]) == [if is_heard { :stalls } else { :middle }]
}

test "a crowd of one's own follows the switch, however it's tuned" {
  tab = open_market()
  for step in [stall_switch, "Meet Tomas", "Build your own crowd", "Open a stall", "Open a stall"] {
    tab.click(step)
  }

  tab.type("Odile’s pitch", "0")
  expect said(tab) == [at_stalls]
  expect heard_after(tab, ["Hear Odile", "Listen"]) == [:stalls, :stalls]
  expect Vendor.all.all(it => heard_from(it).size == 8)
  follow(tab, "TTTTTTTT")
  expect heard_after(tab, ["Replay", "Tomas up close"]) == [:stalls, :stalls]
  for step in ["Change the crowd", stall_switch] { tab.click(step) }
  expect said(tab) == [in_middle]
  expect heard_after(tab, ["Hear Odile", "Listen"]) == [:middle, :middle]
}

test "a crowd that differs in one trait is at its stalls too, since it's never tallied" {
  tab = open_market()
  for step in ["Build your own crowd", "Close a stall", stall_switch] { tab.click(step) }
  tab.type("Bruno’s vowel", "3")
  tab.type("Bruno’s pace", "1")
  expect said(tab) == [at_stalls] and heard_after(tab, ["Listen"]) == [:stalls]
}
