// The listener's visit to the market: whom they follow, and how far through the morning they are.
import router
import widgets/dialog
import ../rules/morning { Lesson }
import ../rules/round { Singer, compose }
import ../rules/vendor { Vendor }
import ../sound/program
import ./crowd
import ./finished
import ./listening
import ./player

pub type Place = meeting | morning | summary | workshop

pub var place = Place.meeting
pub var target = Vendor.mira
pub var lessons: List<Lesson> = []

pub live singer = Singer { vendor: @target, voice: @target.voice() }

pub live lesson: Lesson? = if @place is :morning {
  @lessons.get(finished.attempts.size)
} else {
  none
}

pub live rivals: List<Singer> = match @lesson {
  some(lesson) => lesson.rivals(@target)
  none => morning.cast(@target, crowd.voices)
}

// Nothing is saved, so the browser asks before a reload while there's something to lose.
task warn_before_leaving {
  run while not finished.attempts.is_empty() or listening.phase is not :ready or crowd.is_tuned

  await router.ask_before_leaving("Leave the market? Your rounds and crowd will be forgotten.")
}

pub fn choose(vendor: Vendor) {
  @target = vendor
  player.play(program.solo(@singer, :signature(vendor)))
}

pub fn go_to(next: Place) {
  listening.reset()
  @place = next
}

pub fn begin_morning() {
  @lessons = morning.lessons(fresh_seed())
  go_to(:morning)
}

pub fn leave_morning() {
  if finished.attempts.is_empty() { return go_to(:meeting) }
  is_sure = await dialog.confirm(
    "Start the morning again?",
    detail: "The rounds that you’ve finished will be forgotten.",
    accept: "Start again",
  )
  if is_sure { start_over() }
}

pub fn start_over() {
  finished.forget()
  go_to(:meeting)
}

pub fn leave_workshop() {
  go_to(if finished.attempts.is_empty() { :meeting } else { :summary })
}

// The calls are new each time, so nothing can be remembered from an earlier try.
pub fn listen() {
  count = @lesson?.call_count() else morning.full_round
  round = compose(@singer, @rivals, count, fresh_seed())
    else panic("Listen is disabled while the target has a twin")
  listening.hear(round)
}

pub fn move_on() {
  :done(attempt) = listening.phase else return
  finished.add(attempt)
  go_to(if finished.attempts.size < @lessons.size { :morning } else { :summary })
}

fn fresh_seed() -> Int { Random.below(1 << 30) }
