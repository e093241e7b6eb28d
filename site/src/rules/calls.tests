import random

// Reads calls that are written as "uud", for up and down.
fn sung(letters: Str) -> List<Call> {
  letters.bytes.map(letter => if letter == 'u' { Call.rise } else { Call.fall })
}

test "eight calls have three to five rises" (seed: Int) {
  var rng = random.new(seed)
  expect 3 <= draw(8, edit rng).count(call => call is :rise) <= 5
}

test "a rival goes against the target from its own offset in the cycle" {
  expect rival_calls(sung("uuuudddd"), 0) == sung("ddduuddu")
  expect rival_calls(sung("uuuudddd"), 5) == sung("uuddudud")
}
