import test_tabs { css }
import ../listener {
  FakeRuler, FakeSpeaker, arrive_at, follow, heard_from, listen_for_two_slips, open_market,
  reopen_at,
}
import ../rules/scripts { at_noon }
import ../sound/speaker { Speaker }
import ../state/shield { Ruler }

with test_tabs, Speaker = FakeSpeaker {}, Ruler = FakeRuler {}

test "each line of the score shows what that stall sang, and how its voice differed" {
  tab = arrive_at(2)
  tab.click("Listen")
  follow(tab, "MM-MxMMM")
  expect tab.texts(css(".who small")) == ["your vendor", "lower, on “oo”, quicker"]
  expect tab.texts(css(".line.vendor-mira .call")) == heard_from(:mira).map(it => "{it.name}")
  expect tab.texts(css(".line.vendor-bruno .call")) == heard_from(:bruno).map(it => "{it.name}")
  expect tab.count(css(".line.vendor-mira .call rect")) == 8 * 3
  expect tab.count(css(".line.vendor-bruno .call rect")) == 8 * 9
  expect tab.attribute(css(".marks li:nth-child(3) .missed"), "title") == "no answer"
  expect tab.attribute(css(".marks li:nth-child(5) .wrong"), "title") == "wrong"
  expect tab.count(css(".line.vendor-mira .followed")) == 6 and tab.count(css(".followed")) == 6
  expect tab.count(css(".thread")) == 5 and tab.count(css(".thread.lost")) == 2
}

test "a rise is drawn going up the page, and a fall going down" {
  tab = arrive_at(1)
  tab.click("Listen")
  follow(tab, "MMMM")
  for at, call in heard_from(:mira) {
    points = tab.attribute(css(".calls li:nth-child({at + 1}) polyline"), "points") else ""
    expect points.ends_with(if call is :rise { ",-10" } else { ",10" })
  }
}

test "on a phone each call is a large arrow that goes its way, and on a wide screen it's beads" {
  set_time_limit(120s)
  played = at_noon("a", :odile, [8, 8, 8])
  round = played.score?.round else panic("no score")
  tab = open_market()
  reopen_at(tab, played)
  (arrows, beads) = (css(".call > svg"), css(".call .beads"))
  expect tab.is_visible(beads) and not tab.is_visible(arrows)
  tab.resize(390, 800)
  expect not tab.is_visible(beads) and not tab.overflows_horizontally(css("html"))
  expect tab.bounding_boxes(arrows).count(it => it.width >= 22.0 and it.height >= 22.0) == 5 * 8

  // Every answer was right, so each has the arrow of the target's call.
  for part in round.parts() {
    for at, call in part.calls {
      column = "li:nth-child({at + 1})"
      drawn = tab.attribute(
        css(".line.vendor-{part.vendor.name} {column} .call > svg > :first-child"),
        "d",
      )
      answer = tab.attribute(css(".marks {column} svg > :first-child"), "d")
      expect (drawn == answer) == (call == round.target.calls[at])
    }
  }
}

test "a slip is named, and the thread crosses to that stall for just those calls" {
  tab = arrive_at(3)
  tab.click("Listen")
  follow(tab, "MTTTTTTM")
  strayed = [1, 2, 3, 4, 5, 6].filter(at => heard_from(:tomas)[at] != heard_from(:mira)[at])
  (first, last) = (strayed[0], strayed[strayed.size - 1])
  verb = if strayed.size >= 4 { "slipped" } else { "may have slipped" }
  expect tab.is_visible("Your answers {verb} to Tomas for calls {first + 1} to {last + 1}.")
  for at in 0..8 {
    vendor = if first <= at <= last { Vendor.tomas } else { Vendor.mira }
    expect tab.count(css(".marks li:nth-child({at + 1}) .vendor-{vendor.name}")) == 1
    expect tab.count(css(".line.vendor-{vendor.name} li:nth-child({at + 1}) .followed")) == 1
  }

  crossing = tab.attribute(css(".thread:nth-child({first})"), "d") else ""
  expect crossing.starts_with("M{first - 1} 0C") and crossing.ends_with(" {first} 2")
}

test "a possible slip is marked as such wherever it's drawn, and a clear one isn't" {
  tab = open_market()
  for step in ["Build your own crowd", "Open a stall", "Open a stall"] { tab.click(step) }
  listen_for_two_slips(tab)
  follow(tab, "xxxMxxxx")
  expect tab.texts(css("hgroup p")) == [
    "Your answers slipped to Tomas for calls 1 to 5. Your answers may have slipped to Kofi for calls 6 to 8.",
  ]
  for at in 1..=8 {
    (name, remark) = if at <= 5 { ("tomas", "with Tomas") } else { ("kofi", "maybe with Kofi") }
    faint = if at <= 5 { 0 } else { 1 }
    expect tab.texts(css(".marks li:nth-child({at}) .sr-only:last-child")) == [remark]
    expect tab.count(css(".marks li:nth-child({at}) .vendor-{name}.possible")) == faint
    expect tab.count(css(".line.vendor-{name} li:nth-child({at}) .followed.possible")) == faint
    if at > 1 {
      expect tab.count(css(".thread.possible:nth-child({at - 1})")) == faint
    }
  }

  expect tab.count(css(".possible")) == 3 * 3
  expect tab.texts(css("[aria-pressed]"))
    == ["Replay", "Mira up close", "Tomas up close", "Kofi up close"]
  expect tab.has_text(css(".footnote"), "With fewer it’s a possible slip")
}
