import test_tabs { BrowserTab, css }
import ../listener { FakeRuler, FakeSpeaker, open_market, reopen_at }
import ../rules/scripts { at_score }
import ../sound/speaker { Speaker }
import ../state/shield { Ruler }

with test_tabs, Speaker = FakeSpeaker {}, Ruler = FakeRuler {}

// The word in whose column the middle of this vendor's face is.
fn word_under(tab: BrowserTab, of: Trait, vendor: Vendor) -> Text {
  face = tab.bounding_box(css(".scale-{of.name} .face.vendor-{vendor.name}"))
  middle = face.x + face.width / 2.0
  columns = tab.bounding_boxes(css(".scale-{of.name} li"))
  at = columns.find_where(it => it.x < middle < it.x + it.width) else return "nothing"
  tab.texts(css(".scale-{of.name} li small"))[at]
}

test "on a phone at noon, Kofi's face is over his own steps" {
  set_time_limit(120s)
  tab = open_market()
  tab.resize(390, 800)
  reopen_at(tab, at_score(8, "a", :kofi, [8, 8, 8]))
  tab.click("Walk on")
  expect Trait.all.map(of => word_under(tab, of, :kofi)) == ["low", "“oh”", "quick"]
}
