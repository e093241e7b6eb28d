import test_tabs { css, wait }
import ../listener {
  FakeRuler, FakeSpeaker, arrive_at, follow, heard_from, hour, last_played, open_market, play_for,
}
import ../sound/program { Program }
import ../sound/speaker { Speaker }
import ../state/shield { Ruler }

with test_tabs, Speaker = FakeSpeaker {}, Ruler = FakeRuler {}

test "each answer goes to the call being sung, and can be changed until the next" {
  tab = arrive_at(1)
  tab.click("Listen")
  tab.press("up")
  expect tab.texts(css(".answers li")) == ["1", "2", "3", "4"]
  play_for(5s)
  tab.click("Up")
  expect tab.texts(css(".answers li")) == ["rise", "2", "3", "4"]
  tab.click("Down")
  play_for(6s)
  tab.press("up")
  expect tab.is_visible("Call 3 of 4")
  expect tab.texts(css(".answers li")) == ["fall", "2", "rise", "4"]
}

test "a key that's held down answers only one call" {
  tab = arrive_at(1)
  tab.click("Listen")
  play_for(5s)
  tab.key_down("up")
  play_for(3s)
  tab.key_repeat("up")
  expect tab.texts(css(".answers li")) == ["rise", "2", "3", "4"]
}

test "a round is marked against what was sung" {
  (script, share, remark) = each(
    ("MMMM", "all 4 of Mira’s", "never left"),
    ("MMxM", "3 of Mira’s 4", "1 wrong answer."),
    ("Mx-M", "2 of Mira’s 4", "1 wrong answer, and 1 call unanswered."),
    ("----", "0 of Mira’s 4", "No answers came in"),
  )
  tab = arrive_at(1)
  tab.click("Listen")
  follow(tab, script)
  expect tab.texts(css("h2")) == ["You matched {share} calls"]
  expect tab.has_text(css("hgroup"), remark)
}

test "a round that's stopped or hidden falls silent, doesn't count, and has new calls next time" {
  tab = arrive_at(2)
  tab.click("Listen")
  (first_try, stops) = (last_played(), Speaker.stop.calls.size)
  play_for(9s)
  if each(true, false) {
    tab.click("Stop")
  } else {
    tab.hide()
    play_for(1m)
    tab.show()
  }

  expect Speaker.stop.calls.size == stops + 1
  expect tab.is_visible("That round was cut short, so it doesn’t count.")
  expect hour(tab) == ["7:00"]
  tab.click("Listen")
  expect last_played() != first_try
  follow(tab, "MMMMMMMM")
  expect tab.is_visible("You matched all 8 of Mira’s calls")
}

test "a round that's stopped in its last second doesn't count, if its last call has no answer" {
  tab = arrive_at(1)
  tab.click("Listen")
  play_for(15.5s)
  expect tab.is_visible("Call 4 of 4")
  tab.click("Stop")
  expect tab.is_visible("That round was cut short, so it doesn’t count.")
}

test "a round that's answered and stopped just after its last note counts" {
  tab = arrive_at(1)
  tab.click("Listen")
  play_for(2s)
  for call in heard_from(:mira) {
    play_for(3s)
    tab.click(wording.direction(call))
  }

  play_for(250ms)
  tab.click("Stop")
  expect tab.texts(css("h2")) == ["You matched all 4 of Mira’s calls"]
  expect not tab.has_text(css("main"), "cut short")
  tab.click("Walk on")
  expect hour(tab) == ["7:00"]
}

// No frame sees the last note end, so the page has to read the clock afresh when it stops.
test "however it's ended, a round counts once the last of the crowd has sung its answered last call" {
  set_time_limit(120s)
  rivals = each(0, 1, 4)
  ending = each("stopped", "hidden", "suspended")
  (margin, is_answered) = each((-20ms, true), (20ms, true), (20ms, false))
  tab = open_market()
  tab.click(if rivals == 0 { "Follow Mira" } else { "Build your own crowd" })
  if rivals == 1 { tab.click("Close a stall") }
  for _ in 2..rivals { tab.click("Open a stall") }
  tab.click("Listen")
  Program { cues, start, .. } = last_played()
  last_entry =
    cues.map(it => ((it.start - start) * 1000.0).to_int_clamped()).max() else panic("no cues")
  last_note_ends =
    (Speaker.started_at else panic("it's silent")) + Duration.from_ms(last_entry) + 1.2s
  play_for(last_note_ends - 50ms - Clock.now())
  if is_answered { tab.press("up") }
  wait(last_note_ends + margin - Clock.now())
  match ending {
    "stopped" => tab.click("Stop")
    "hidden" => tab.hide()
    else => Speaker.suspended_at = Clock.now()
  }

  play_for(2s)
  tab.show()
  counts = is_answered and margin > 0s
  expect tab.has_text(css("h2"), "You matched") == counts
  expect tab.has_text(css("main"), "cut short") == not counts
}

test "only the open stalls sing, and their lips don't give the target away" {
  tab = arrive_at(3)
  expect tab.texts(css(".stall.open .name")) == ["Bruno", "Mira", "Tomas"]
  tab.click("Listen")
  play_for(1s)
  expect tab.texts(css(".stall.singing .name")) == ["Mira"]
  play_for(3s)
  var counts = Set<Int>()
  for _ in 0..24 {
    play_for(250ms)
    _ = counts.add(tab.count(css(".stall.singing")))
    if tab.count(css(".mouth")) == 0 { continue }
    shapes = ["bruno", "mira", "tomas"].map(name => {
      mouth = css(".stall.vendor-{name} .mouth")
      (tab.attribute(mouth, "rx"), tab.attribute(mouth, "ry"))
    })

    expect shapes[0] == shapes[1] and shapes[1] == shapes[2]
  }

  expect counts == Set.of([0, 3])
}

test "a vendor who sings alone closes their mouth when the call ends" {
  tab = arrive_at(1)
  tab.click("Listen")
  play_for(5.75s)
  expect tab.count(css(".stall.singing")) == 0
}

test "in a crowd of any size, lips move just while somebody can be heard" {
  set_time_limit(120s)
  rivals = each(0..5)
  tab = open_market()
  tab.click(if rivals == 0 { "Follow Mira" } else { "Build your own crowd" })
  if rivals == 1 { tab.click("Close a stall") }
  for _ in 2..rivals { tab.click("Open a stall") }
  tab.click("Listen")
  played = last_played()
  play_for(1s)
  while tab.is_visible("Stop") {
    time = played.start + (Speaker.elapsed.calls.last()?.result else panic("no frame has run"))
    is_heard = played.cues.any(it => 0.0 <= time - it.start < it.phrase.seconds())
    expect (tab.count(css(".stall.singing")) > 0) == is_heard
    play_for(250ms)
  }
}
