import ./attempt { Attempt }
import ./round { Round }

// Answers by a script with a letter for each call: "." is right, "x" is wrong, "-" is no answer,
// and a digit copies that rival.
pub fn answered(round: Round, script: Str) -> Attempt {
  var attempt = Attempt(round)
  for at, letter in script.bytes {
    match letter {
      '.' => attempt.answer(at, round.target.calls[at])
      'x' => attempt.answer(at, round.target.calls[at].opposite())
      '-' => {}
      else => attempt.answer(at, round.rivals[letter - '0'].calls[at])
    }
  }

  attempt
}
