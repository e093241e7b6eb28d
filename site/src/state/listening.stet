// The round in hand, from its first note to its last answer.
import ../rules/attempt { Attempt }
import ../rules/calls { Call }
import ../rules/round { Round }
import ../sound/program
import ./current
import ./player
import ./shield

pub type Phase = ready | singing(Attempt) | done(Attempt)

// Why the latest try has no score.
pub type Loss = cut_short | overtaken

live at_rest: Phase = if current.morning?.score is some(attempt) { :done(attempt) } else { :ready }

pub var phase: Phase = @at_rest
pub var loss: Loss? = none

pub live round_in_hand: Round? = match @phase {
  :singing(attempt) | :done(attempt) => attempt.round
  :ready => none
}

pub live open_turn = if @phase is :singing(attempt) {
  program.open_turn(attempt.round, player.time)
} else {
  none
}

// A round that isn't finished is thrown away, so that unheard calls never count as missed.
// The listener goes back to where they were, which may be the score of an earlier try, or else to
// wherever another tab has taken the morning meanwhile.
pub action hear(round: Round, is_in_morning: Bool) {
  restart if running

  player.play(program.performance(round))
  if player.has_no_sound { return }
  var earlier = @phase
  reached = current.reached
  @phase = :singing(Attempt(round))
  @loss = none
  await until player.playing is none
  :singing(attempt) = @phase else return
  shield.raise()
  if is_in_morning and current.catch_up() { earlier = @at_rest }
  if not program.is_finished(attempt, player.time) { @loss = :cut_short }
  if current.reached != reached { @loss = :overtaken }
  @phase = if @loss is none { :done(attempt) } else { earlier }
  if is_in_morning and @loss is none { current.record(attempt) }
}

pub fn answer(call: Call) {
  turn = @open_turn else return
  if edit @phase is :singing(attempt) { attempt.answer(turn, call) }
}

pub fn reset() {
  player.stop()
  @phase = @at_rest
  @loss = none
}
