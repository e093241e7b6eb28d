// The round in hand, from its first note to its last answer.
import ../rules/attempt { Attempt }
import ../rules/calls { Call }
import ../rules/round { Round }
import ../sound/program
import ./player

pub type Phase = ready | interrupted | singing(Attempt) | done(Attempt)

pub var phase = Phase.ready

pub live open_turn = if @phase is :singing(attempt) {
  program.open_turn(attempt.round, player.time)
} else {
  none
}

// A round that doesn't play to its end is thrown away, so that unheard calls never count as missed.
pub action hear(round: Round) {
  restart if running

  performance = program.performance(round)
  player.play(performance)
  if player.has_no_sound { return }
  @phase = :singing(Attempt(round))
  await until player.playing is none
  :singing(attempt) = @phase else return
  @phase = if player.time >= performance.end { :done(attempt) } else { :interrupted }
}

pub fn answer(call: Call) {
  turn = @open_turn else return
  if edit @phase is :singing(attempt) { attempt.answer(turn, call) }
}

pub fn reset() {
  player.stop()
  @phase = :ready
}
