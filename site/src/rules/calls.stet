// What the vendors sing: strings of calls that rise or fall.
import random

pub type Call = rise | fall

pub fn Call.opposite(self) -> Call {
  if self is :rise { :fall } else { :rise }
}

// Draws the target's calls. To the nearest call, at least a third go each way, so that pressing one
// button throughout never does well.
pub fn draw(count: Size, edit rng: random.Rng) -> List<Call> {
  claim result.size == count

  fewest = (count + 1) / 3
  rises = rng.between(fewest, count - fewest)
  var calls = List.filled_by(count, at => if at < rises { Call.rise } else { Call.fall })
  rng.shuffle(edit calls)
  calls
}

// Whether two vendors sing the same three calls, starting at `from`.
pub spec fn agree_thrice(a: [Call], b: [Call], from: Int) -> Bool {
  a.get(from) == b.get(from)
    and a.get(from + 1) == b.get(from + 1)
    and a.get(from + 2) == b.get(from + 2)
}

// A rival goes against the target wherever this cycle is true. Its seven runs of three are all
// different, and none is all false. So if each rival enters the cycle at its own offset, any three
// calls in a row belong to just one vendor, and a slip can never point at two stalls.
const contrary_cycle = [true, true, true, false, true, false, false]

pub const cycle_size = 7

pub fn rival_calls(target: [Call], offset: u8) -> List<Call> {
  List.filled_by(target.size, at => {
    if contrary_cycle[(at + offset) % cycle_size] { target[at].opposite() } else { target[at] }
  })
}

pub proof fn three_calls_tell_vendors_apart(target: [Call], a: u8, b: u8, from: Size) {
  require from + 3 <= target.size
  claim not agree_thrice(target, rival_calls(target, a), from)
  claim if a % cycle_size != b % cycle_size {
    not agree_thrice(rival_calls(target, a), rival_calls(target, b), from)
  }
}
