import test_tabs { becomes_true, css, open_tab }

// Web Audio keeps real time while the test's clock races ahead, which is why the waits look long.
// Many frames slow the race, or the page could take a hiccup for suspended sound.
test "the real speaker plays, changes program and comes to an end" with test_tabs {
  set_time_limit(120s)
  tab = open_tab("/")
  tab.set_frame_rate(1000)
  tab.click("Meet Kofi")
  tab.click("Meet Odile")
  expect becomes_true(1h, () => tab.texts(css(".stall.singing .name")) == ["Odile"])
  expect becomes_true(1h, () => tab.count(css(".stall.singing")) == 0)
}

// These two need the real speaker, since a page that's unloading can't call a test's fake one.
test "a reload in the middle of a round asks first, and then drops the try" with test_tabs {
  set_time_limit(120s)
  tab = open_tab("/")
  tab.click("Follow Mira")
  tab.click("Listen")
  tab.reload()
  expect tab.browser_messages() == ["Leave site?"]
  expect tab.texts(css("h2")) == ["The empty square"]
}

test "clicking about at random breaks nothing" with test_tabs {
  set_time_limit(10m)
  simulate(only: [], () => open_tab("/").run_random_steps(40))
}
