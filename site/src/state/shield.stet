// For a second after a round ends, a click where Up or Down stood does nothing.
import page { Rect }

// A test that measures the page has to run in Chromium, which is slow, so most have a fake ruler.
pub port Ruler {
  // Where Up and Down are in the window.
  find_choices() -> Rect?
}

pub data PageRuler {}

pub PageRuler is Ruler {
  fn find_choices(self) -> Rect? { page.rect("#choices") }
}

pub var covered: Rect? = none

// The next screen may scroll, so call this while the buttons are still drawn.
pub action raise() {
  restart if running

  @covered = Ruler.find_choices()
  await sleep(1s)
  @covered = none
}
