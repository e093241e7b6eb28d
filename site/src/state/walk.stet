// The presses that begin a morning, move it on and end it.
import widgets/dialog
import ./choice
import ./current
import ./listening
import ./stage
import ./visit

pub fn begin() {
  if visit.catch_up() { return }
  current.begin(stage.target, stage.fresh_seed())
  listening.reset()
}

pub fn move_on() {
  if visit.catch_up() or listening.phase is not :done(_) { return }
  current.walk_on()
  if stage.lesson is not none { return listening.reset() }
  choice.pick(stage.target)
  visit.go_to(:summary)
}

pub fn leave_summary() {
  choice.pick(stage.target)
  if not current.put_away() { panic("only a finished morning has a summary") }
  visit.resume()
}

// It asks only if there are rounds to lose.
pub action ask_to_abandon() {
  skip if running

  if visit.catch_up() { return }
  choice.pick(stage.target)
  if current.put_away() { return visit.resume() }
  asked_about = copy current.morning?.id
  is_sure = await dialog.confirm(
    "Start the morning again?",
    detail: "The rounds that you’ve finished will be forgotten.",
    accept: "Start again",
  )
  _ = visit.catch_up()
  if is_sure and current.morning?.id == asked_about { start_over() }
}

// The question goes when the morning that it's about has ended in another tab.
task withdraw_question {
  restart on current.morning?.id

  ask_to_abandon.stop()
}

pub fn start_over() {
  current.abandon()
  visit.resume()
}
