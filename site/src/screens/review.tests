import test_tabs { css }
import ../listener {
  FakeRuler, FakeSpeaker, arrive_at, follow, hour, last_played, open_market, play_for,
  play_for_tallies,
}
import ../sound/speaker { Speaker }
import ../state/shield { Ruler }

with test_tabs, Speaker = FakeSpeaker {}, Ruler = FakeRuler {}

test "a replay repeats the round, moves along the score, and changes no answers" {
  tab = arrive_at(2)
  tab.click("Listen")
  original = last_played()
  follow(tab, "MM-MMMMM")
  tab.click("Replay")
  expect last_played().cues == original.cues[1..]
  play_for(7s)
  tab.press("up")
  expect tab.attribute(css(".playhead"), "x") == "1.5"
  tab.click("Replay")
  expect tab.count(css(".playhead")) == 0
  expect tab.is_visible("You matched 7 of Mira’s 8 calls")
}

test "the target, and a rival who drew the ear away, can each be heard up close" {
  tab = arrive_at(3)
  tab.click("Listen")
  follow(tab, "BBBBBBBB")
  expect tab.texts(css("[aria-pressed]")) == ["Replay", "Mira up close", "Bruno up close"]
  tab.click("Bruno up close")
  expect last_played().cues.all(it => (it.gain == 1.0) == (it.vendor == :bruno))
}

test "trying again or walking on cuts a replay short" {
  tab = arrive_at(1)
  tab.click("Listen")
  follow(tab, "xxxx")
  tab.click("Replay")
  tab.click("Try new calls")
  follow(tab, "MMMM")
  expect tab.is_visible("You matched all 4 of Mira’s calls")
  tab.click("Replay")
  tab.click("Walk on")
  play_for(500ms)
  expect tab.count(css(".stall.singing")) == 0
  expect hour(tab) == ["7:00"]
}

test "stopping a second try leaves the score of the first" {
  tab = arrive_at(1)
  tab.click("Listen")
  follow(tab, "MMxM")
  for step in ["Try new calls", "Stop"] { tab.click(step) }
  expect tab.texts(css("h2")) == ["You matched 3 of Mira’s 4 calls"]
}

test "just the scores at 9:00 and 11:00 give the verdict so far" {
  set_time_limit(120s)
  tab = arrive_at(1)
  var verdicts = List<Text>()
  for _ in 0..9 {
    play_for_tallies(tab, :mira, [14, 12, 11])
    if tab.has_text(css("main"), "So far") {
      verdicts.push("{hour(tab)[0]} {tab.texts(css("hgroup strong"))[0]}")
    }

    tab.click("Walk on")
  }

  expect verdicts == [
    "9:00 So far: All three differences helped you about equally.",
    "11:00 So far: Pitch and vowel helped you about equally.",
  ]
  expect tab.texts(css(".finding .figure")) == ["14 of 16", "12 of 16", "11 of 16"]
}

type Ending = finished | stopped | hidden

// Each ending follows every ending, and tries are cut short both before and after one is finished.
const endings: List<Ending> = [
  :stopped, :stopped, :hidden, :hidden, :finished, :hidden, :stopped, :finished, :finished,
  :stopped,
]

test "however each try ends, the page holds the last one that was finished" {
  set_time_limit(120s)
  tab = open_market()
  tab.click(each("Follow Mira", "Build your own crowd"))
  shown = css("h2, .mark, .call, .actions button")
  var expected = tab.texts(shown)
  for at, ending in endings {
    finished = endings[..at].count(it => it is :finished)
    tab.click(if finished > 0 { "Try new calls" } else { "Listen" })
    if ending is :finished {
      // Each try gets a score of its own.
      follow(tab, "M".repeat(finished).pad_end(8, '-'))
      expect tab.has_text(css("h2"), "You matched {finished} of")
      expected = tab.texts(shown)
    } else {
      play_for(5s)
      tab.press("up")
      if ending is :stopped { tab.click("Stop") } else { tab.hide() }
      tab.show()
    }

    expect tab.texts(shown) == expected
    expect tab.has_text(css("main"), "cut short") == (ending is not :finished)
  }
}
