import test_tabs { BrowserTab, css }
import ../listener {
  FakeRuler, FakeSpeaker, arrive_at, first_screen, last_played, open_market, reopen_at,
}
import ../rules/scripts { at_score }
import ../rules/vendor { Vendor }
import ../rules/voice { Trait }
import ../sound/speaker { Speaker }
import ../state/shield { Ruler }

with test_tabs, Speaker = FakeSpeaker {}, Ruler = FakeRuler {}

// Where a vendor's face is on each scale, counting from 1.
fn steps_of(tab: BrowserTab, vendor: Vendor) -> List<Int> {
  Trait.all.flat_map(of => {
    [1, 2, 3, 4, 5].filter(at => {
      tab.count(css(".scale-{of.name} li:nth-child({at}) .face.vendor-{vendor.name}")) == 1
    })
  })
}

test "the scales show where each voice stands" {
  tab = arrive_at(2)
  expect steps_of(tab, :mira) == [4, 4, 2]
  expect steps_of(tab, :bruno) == [1, 1, 5]
  expect tab.texts(css(".home small")) == ["high", "“eh”", "slow"]
}

// Pointing fails if something else is in the way.
test "where faces overlap, the listener's own vendor is in front" {
  set_time_limit(120s)
  tab = open_market()
  tab.resize(390, 800)
  reopen_at(tab, at_score(each(5, 8), "a", :tomas, [8, 8, 8]))
  tab.click("Walk on")
  for of in Trait.all {
    face = css(".scale-{of.name} .face.vendor-tomas")
    box = tab.bounding_box(face)
    for across in [0.1, 0.5, 0.9] { tab.point_at(face, across * box.width, box.height / 2.0) }
  }
}

test "the round is sung as its briefing said that it would be" {
  tab = arrive_at(3)
  of = Trait.all.first_where(it => tab.is_visible("Only {it.name} differs")) else panic("no title")
  expect tab.count(css(".shared")) == 2 and tab.count(css(".scale-{of.name}.shared")) == 0
  tab.click("Hear Tomas")
  voice = last_played().cues[0].voice
  expect voice.differences(Vendor.mira.voice()) == [of]
  tab.click("Listen")
  expect last_played().cues.count(it => it.vendor == :tomas and it.voice == voice) == 8
}

test "mornings don't all begin with the same trait" {
  set_time_limit(120s)
  var titles = Set<Text>()
  for number in 0..12 {
    _ = titles.add(arrive_at(3, browser: "browser {number}").texts(css("h2"))[0])
    if titles.size > 1 { break }
  }

  expect titles.size > 1
}

test "leaving asks first, but only if there are rounds to lose" {
  tab = arrive_at(2)
  tab.click("Choose another vendor")
  tab.click("Cancel")
  expect tab.is_visible("A second stall opens")
  tab.click("Choose another vendor")
  tab.click("Start again")
  tab.click("Follow Mira")
  expect tab.is_visible("The empty square")
  tab.click("Choose another vendor")
  expect tab.is_visible(first_screen)
}
