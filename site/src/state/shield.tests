import test_tabs { BoundingBox, BrowserTab, css }
import ../listener { FakeSpeaker, arrive_at, first_screen, open_market, play_for }
import ../sound/speaker { Speaker }

with test_tabs, Speaker = FakeSpeaker {}

// Clicks whatever is at nine points of a box in the window, out to its edges.
fn click_all_over(tab: BrowserTab, box: BoundingBox) {
  body = tab.bounding_box(css("body"))
  for across in [0.02, 0.5, 0.98] {
    for down in [0.02, 0.5, 0.98] {
      tab.point_at(
        css("body"),
        box.x + across * box.width - body.x,
        box.y + down * box.height - body.y,
      )
      tab.pointer_down()
      tab.pointer_up()
    }
  }
}

test "a late click where Down stood doesn't skip the first score" {
  set_time_limit(120s)
  tab = arrive_at(1)
  tab.click("Listen")
  down = tab.bounding_box("Down")
  while tab.is_visible("Stop") { play_for(250ms) }
  play_for(500ms)
  expect tab.bounding_box("Walk on").overlaps(down)
  click_all_over(tab, down)
  expect tab.texts(css("h2")) == ["You matched 0 of Mira’s 4 calls"]
  expect Speaker.play.calls.size == 1
  play_for(2s)
  tab.click("Walk on")
  expect tab.texts(css("h2")) == ["A second stall opens"]
}

test "however a round ends, a click where Up or Down stood does nothing for a second" {
  set_time_limit(120s)
  (width, height, entrance) =
    each((1280, 800, "Follow Mira"), (844, 340, "Follow Mira"), (390, 800, "Build your own crowd"))
  ending = each("played out", "stopped", "suspended", "hidden")
  tab = open_market()
  tab.resize(width, height)
  for step in [entrance, "Listen"] { tab.click(step) }
  play_for(500ms)
  if ending == "stopped" { tab.focus("Stop") }
  choices = tab.bounding_box(css(".choices"))
  match ending {
    "stopped" => tab.press("enter")
    "suspended" => Speaker.suspended_at = Clock.now()
    "hidden" => {
      tab.hide()
      tab.show()
    }
    else => {}
  }

  while tab.is_visible("Stop") { play_for(250ms) }
  play_for(500ms)
  before = tab.screen()
  click_all_over(tab, choices)
  expect tab.screen() == before and Speaker.play.calls.size == 1
  expect tab.is_focused(css("h2"))
}

test "a click anywhere else works as soon as a round ends" {
  set_time_limit(120s)
  tab = arrive_at(1)
  tab.click("Listen")
  play_for(500ms)
  tab.click("Stop")
  tab.click("Choose another vendor")
  expect tab.is_visible(first_screen)
}
