import test_tabs { css }
import ../keys
import ../listener { FakeRuler, FakeSpeaker, arrive_at, follow, hour, listen_for_two_slips }
import ../sound/speaker { Speaker }
import ../state/shield { Ruler }

with test_tabs, Speaker = FakeSpeaker {}, Ruler = FakeRuler {}

table script_for(title: Str) -> Str {
  "The empty square"   => "MMM-"
  "Only pitch differs" => "MMMMMMMM"
  "Closer in pitch"    => "MM--MxM-"
  "Only vowel differs" => "M-MxM-MM"
  "Closer in vowel"    => "MMMMMMMM"
  "Only pace differs"  => "M-M-M-M-"
  "Closer in pace"     => "--------"
  else                 => "BBBBBBBB"
}

test "a whole morning is added up by trait, and the next one starts clean" {
  set_time_limit(120s)
  tab = arrive_at(1)
  var titles = List<Text>(), figures = List<Text>()
  for number in 1..=9 {
    title = tab.texts(css("h2"))[0]
    tab.click("Listen")

    // Only the last try counts, even after a better one.
    if title == "Closer in pace" {
      follow(tab, "MMMMMMMM")
      tab.click("Try new calls")
    }

    follow(tab, script_for(title))
    titles.push(title)
    total = tab.count(css(".mark"))
    figures.push("{total - tab.count(css(".wrong, .missed"))}/{total}")
    expect tab.is_visible("So far: Pitch helped you most.") == (number == 5)
    tab.click("Walk on")
  }

  expect tab.texts(css("h2")) == ["Pitch and vowel helped you about equally"]
  expect tab.texts(css(".finding .figure")) == ["12 of 16", "13 of 16", "4 of 16"]
  expect tab.texts(css(".best strong")) == ["Pitch", "Vowel"]
  expect tab.attribute(css(".best + .best .bar div"), "style")?.contains("81%") == true
  expect tab.has_text(css("hgroup p"), "more than three quarters of its calls, and any within two")
  expect tab.texts(css(".hour .figure")) == figures
  for at, row in tab.texts(css(".hour")) { expect row.contains(titles[at]) }
  expect tab.texts(css(".legend li"))
    == ["with Mira", "2 clear slips to Bruno", "wrong", "no answer"]

  // Tuning a crowd leaves the morning as it was.
  summary = tab.screen()
  tab.click("Build your own crowd")
  tab.type("Bruno’s pace", "0")
  tab.click("Back")
  expect tab.screen() == summary and tab.count(css(".hour")) == 9

  // Rounds with a crowd of the listener's own aren't part of the morning.
  tab.click("Build your own crowd")
  for step in ["Listen", "Try new calls"] {
    tab.click(step)
    follow(tab, "MMMMMMMM")
  }

  tab.click("Change the crowd")
  tab.click("Back")
  expect tab.texts(css("h2")) == ["Pitch and vowel helped you about equally"]
  expect tab.texts(css(".hour .figure")) == figures

  // The morning is in the notebook, so nothing is asked.
  tab.click("Follow someone else")
  expect tab.stored_keys(:unsent).count(it => it.starts_with(keys.entry_prefix)) == 1
  tab.click("Meet Kofi")
  tab.click("Follow Kofi")
  expect hour(tab) == ["6:00"]
  expect tab.texts(css(".stall.open .name")) == ["Kofi"]
}

test "the summary counts clear and possible slips apart" {
  set_time_limit(120s)
  tab = arrive_at(9)
  listen_for_two_slips(tab)
  follow(tab, "xxxMxxxx")
  tab.click("Walk on")
  expect tab.texts(css(".legend li"))
    == ["with Mira", "1 clear slip to Tomas", "1 possible slip to Kofi", "wrong", "no answer"]
  expect tab.texts(css(".legend .possible")) == ["1 possible slip to Kofi"]
  expect tab.texts(css(".mark.possible .sr-only:last-child")) == List.filled(3, "maybe with Kofi")
}
