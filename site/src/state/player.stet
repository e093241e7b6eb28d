// What's playing, and how far it has got.
import ../sound/program { Program }
import ../sound/speaker { Speaker }

pub var playing: Program? = none

// The place in the latest program, by the speaker's own clock. It stays put when playing stops.
pub var time = 0.0
pub var has_no_sound = false

pub fn play(take next: Program) {
  @has_no_sound = not Speaker.play(next)
  @time = next.start
  @playing = if @has_no_sound { none } else { next }
}

pub fn stop() {
  Speaker.stop()
  @playing = none
}

task keep_time {
  run while @playing is not none

  loop {
    _ = await Window.next_frame()
    Program { start, end, .. } = @playing else continue
    @time = start + Speaker.elapsed()
    if @time >= end { stop() }
  }
}

// A hidden tab gets no frames and no answers, so it shouldn't sing on.
task stop_when_hidden {
  run while @playing is not none

  loop {
    await Window.wait_for(["visibilitychange"])
    if not Window.is_visible() { stop() }
  }
}
