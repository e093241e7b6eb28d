import test_tabs { BrowserTab, css }
import ../listener { FakeRuler, FakeSpeaker, open_market, reopen_at, store_morning }
import ../rules/morning { Morning }
import ../rules/scripts { at_score }
import ../sound/speaker { Speaker }
import ../state/shield { Ruler }

with test_tabs, Speaker = FakeSpeaker {}, Ruler = FakeRuler {}

// The word in whose column the middle of this vendor's face is.
fn word_under(tab: BrowserTab, of: Trait, vendor: Vendor) -> Text {
  face = tab.bounding_box(css(".scale-{of.name} .face.vendor-{vendor.name}"))
  middle = face.x + face.width / 2.0
  columns = tab.bounding_boxes(css(".scale-{of.name} li"))
  at = columns.find_where(it => it.x < middle < it.x + it.width) else return "nothing"
  tab.texts(css(".scale-{of.name} li small"))[at]
}

test "on a phone at noon, Kofi's face is over his own steps" {
  set_time_limit(120s)
  tab = open_market()
  tab.resize(390, 800)
  reopen_at(tab, at_score(8, "a", :kofi, [8, 8, 8]))
  tab.click("Walk on")
  expect Trait.all.map(of => word_under(tab, of, :kofi)) == ["low", "“oh”", "quick"]
}

test "at every briefing and width, each face is over its own step, and half of it shows" {
  set_time_limit(5m)
  target = each(Vendor.all)
  tab = open_market()
  for hour, lesson in Morning("a", target, 1).lessons() {
    var played = at_score(hour, "a", target, [8, 8, 8])
    if hour > 0 { played.walk_on() }
    store_morning(tab, played)
    singers = [Singer { vendor: target, voice: target.voice() }] + lesson.rivals(target)
    for width in [320, 390, 513, 641, 1280] {
      tab.resize(width, 1000)
      for of in Trait.all { expect_over_steps(tab, of, singers) }
    }
  }
}

fn expect_over_steps(tab: BrowserTab, of: Trait, singers: [Singer]) {
  columns = tab.bounding_boxes(css(".scale-{of.name} li"))
  faces = tab.bounding_boxes(css(".scale-{of.name} .face"))
  expect faces.size == singers.size
  for at, singer in singers.sorted_by(it => it.voice.step(of)) {
    (face, column) = (faces[at], columns[singer.voice.step(of)])
    expect column.x < face.x + face.width / 2.0 < column.x + column.width
    expect column.y < face.y + face.height / 2.0 < column.y + column.height

    // Pointing is slow, so it's only for a face that touches another.
    if faces.count(it => (it.x - face.x).abs() < face.width + 2.0) == 1 { continue }

    // It fails if another face is in the way. It doesn't notice that face's ring, so this starts a
    // ring's width short of the middle.
    for x in [face.width / 2.0 - 2.0, face.width - 2.0] {
      tab.point_at(css(".scale-{of.name} .face.vendor-{singer.vendor.name}"), x, face.height / 2.0)
    }
  }
}
