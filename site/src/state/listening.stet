// The round in hand, from its first note to its last answer.
import ../rules/attempt { Attempt }
import ../rules/calls { Call }
import ../rules/round { Round }
import ../sound/program
import ./current
import ./following
import ./player
import ./shield

pub type Phase = ready | singing(Attempt) | done(Attempt)

// Why the latest try has no score.
pub type Loss = cut_short | morning_moved_on

live at_rest: Phase = if current.morning?.score is some(attempt) { :done(attempt) } else { :ready }

pub var phase: Phase = @at_rest
pub var loss: Loss? = none

pub live round_in_hand: Round? = match @phase {
  :singing(attempt) | :done(attempt) => attempt.round
  :ready => none
}

pub live open_turn = if @phase is :singing(attempt) {
  program.open_turn(attempt.round, player.time)
} else {
  none
}

// Another tab may move the morning on during a try. The try isn't interrupted, but it's kept only
// if the morning is still at its hour.
pub action try_morning_round(round: Round) {
  restart if running

  hour = current.reached
  attempt = await play_out(round) else return
  following.check_for_news()
  current.take_up_saved()
  if current.reached != hour { return discard(:morning_moved_on, @at_rest) }
  if not program.is_finished(attempt, player.time) { return discard(:cut_short, @at_rest) }
  @phase = :done(attempt)
  current.record(attempt)
}

pub action try_crowd_round(round: Round) {
  restart if running

  earlier = @phase
  attempt = await play_out(round) else return
  if not program.is_finished(attempt, player.time) { return discard(:cut_short, earlier) }
  @phase = :done(attempt)
}

// Takes answers until the singing stops. Returns none if there's no sound, or after a `reset`.
fn play_out(round: Round) -> Attempt? {
  player.play(program.performance(round))
  if player.has_no_sound { return none }
  @phase = :singing(Attempt(round))
  @loss = none
  await until player.playing is none
  :singing(attempt) = @phase else return none
  shield.raise()
  attempt
}

// A try that isn't finished is thrown away, so that unheard calls never count as missed.
fn discard(why: Loss, take back_to: Phase) {
  @loss = why
  @phase = back_to
}

pub fn answer(call: Call) {
  turn = @open_turn else return
  if edit @phase is :singing(attempt) { attempt.answer(turn, call) }
}

pub fn reset() {
  player.stop()
  @phase = @at_rest
  @loss = none
}
