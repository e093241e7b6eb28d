// What's playing, and how far it has got.
import ../sound/program { Program }
import ../sound/speaker { Speaker }

// How long the speaker's clock may stand still, in the milliseconds that frames are timed in. It
// gets longer before the first sound, since wireless headphones can be slow to wake.
const longest_stall = 1000.0
const longest_start = 5000.0

pub var playing: Program? = none

// The time in the latest program, by the speaker's own clock. It stays put when playing stops.
pub var time = 0.0
pub var has_no_sound = false

pub fn play(take next: Program) {
  @has_no_sound = not Speaker.play(next)
  @time = next.start
  @playing = if @has_no_sound { none } else { next }
}

// The last frame may have been a while ago, and a round can hang on whether its last note was
// heard.
pub fn stop() {
  read_clock()
  fall_silent()
}

fn fall_silent() {
  Speaker.stop()
  @playing = none
}

fn read_clock() {
  if @playing is some(playing) { @time = playing.start + Speaker.elapsed() }
}

// The speaker's clock stands still if the browser suspends sound, and would never reach the end.
task keep_time {
  run while @playing is not none

  var moved_at = await Window.next_frame()
  loop {
    now = await Window.next_frame()
    Program { start, end, .. } = @playing else continue
    before = @time
    read_clock()
    if @time > before { moved_at = now }
    patience = if @time > start { longest_stall } else { longest_start }
    if @time >= end or now - moved_at >= patience { fall_silent() }
  }
}

// A hidden tab gets no frames and no answers, so it shouldn't sing on.
task stop_when_hidden {
  run while @playing is not none

  loop {
    await Window.wait_for(["visibilitychange"])
    if not Window.is_visible() { stop() }
  }
}
