// What the page tests share: a speaker that makes no sound, and ways to hear what it was given.
import ./sound/program { Program }
import ./sound/speaker { Speaker }

pub data FakeSpeaker { works: Bool = true, started_at: Moment? = none }

pub FakeSpeaker is Speaker {
  fn play(edit self, _program: Program) -> Bool {
    @started_at = Clock.now()
    @works
  }

  fn stop(edit self) { @started_at = none }

  fn elapsed(self) -> F64 {
    if @started_at is some(start) { F64((Clock.now() - start).ms()) / 1000.0 } else { 0.0 }
  }
}

pub fn last_played() -> Program {
  Speaker.play.calls.last()?.args.program else panic("nothing has been played")
}
