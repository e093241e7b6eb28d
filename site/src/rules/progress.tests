import ./scripts { answered }

fn next_try(played: Morning, seed: Int, script: Str) -> Attempt {
  round = deal(played.target, played.lessons()[played.walked.size], seed) else panic("refused")
  answered(round, script)
}

test "a morning keeps the last try at each round, and is over after nine" (
  target: Vendor,
  seed: Int,
) {
  var played = Morning("a", target, seed)
  for hour in 0..9 {
    expect not played.is_over() and played.has_rounds() == (hour > 0)
    played.record(next_try(played, 1, "...."))
    played.record(next_try(played, 2, ".x--"))
    expect played.has_rounds() and played.walked.size == hour
    played.walk_on()
  }

  expect played.is_over() and played.score is none
  expect played.walked.map(it => it.right_count()) == List.filled(9, 1)
}
