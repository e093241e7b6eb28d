// The round in hand, from its first note to its last answer.
import ../rules/attempt { Attempt }
import ../rules/calls { Call }
import ../rules/round { Round }
import ../sound/program
import ./current
import ./player
import ./shield

pub type Phase = ready | singing(Attempt) | done(Attempt)

pub var phase: Phase = if current.morning?.score is some(attempt) { :done(attempt) } else { :ready }
pub var was_cut_short = false

pub live open_turn = if @phase is :singing(attempt) {
  program.open_turn(attempt.round, player.time)
} else {
  none
}

// A round that isn't finished is thrown away, so that unheard calls never count as missed.
// The listener goes back to where they were, which may be the score of an earlier try.
pub action hear(round: Round, is_in_morning: Bool) {
  restart if running

  player.play(program.performance(round))
  if player.has_no_sound { return }
  earlier = @phase
  @phase = :singing(Attempt(round))
  @was_cut_short = false
  await until player.playing is none
  :singing(attempt) = @phase else return
  shield.raise()
  @was_cut_short = not program.is_finished(attempt, player.time)
  @phase = if @was_cut_short { earlier } else { :done(attempt) }
  if is_in_morning and not @was_cut_short { current.record(attempt) }
}

pub fn answer(call: Call) {
  turn = @open_turn else return
  if edit @phase is :singing(attempt) { attempt.answer(turn, call) }
}

pub fn reset() {
  player.stop()
  @phase = :ready
  @was_cut_short = false
}
