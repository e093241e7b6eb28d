// A round is one string of calls from the target, with rivals singing over it. Only `compose` can
// make one, so whatever the page plays keeps the claims on Round.
import random
import ./calls { Call, agree_thrice, rival_calls }
import ./placement { Placement }
import ./vendor { Vendor }
import ./voice { Voice, are_audibly_apart }

pub const most_rivals = 4

pub type CallCount = Int where 3 <= it <= 100

pub data Singer { vendor: Vendor, voice: Voice }
pub data Part { key vendor: Vendor, voice: Voice, calls: List<Call> }

// The seed and the placement are kept so that a replay can have the same timing and places.
pub type Round {
  pub readonly target: Part,
  pub readonly rivals: List<Part>,
  pub readonly seed: Int,
  pub readonly placement: Placement,
}
  // The target differs from every rival in something that can be heard.
  claim every rival in @rivals { are_audibly_apart(rival.voice, @target.voice) }
  // No rival sings the target's sequence, though each sings as many calls.
  claim every rival in @rivals { rival.calls != @target.calls }
  claim every rival in @rivals { rival.calls.size == @target.calls.size }
  claim is_unambiguous(self)
  // Nobody sings two parts, so a vendor's name says whose calls are meant.
  claim every rival in @rivals { rival.vendor != @target.vendor }
  claim every at, rival in @rivals {
    every other in 0..at { @rivals[other].vendor != rival.vendor }
  }

// Gives everyone their calls. There's no round if a rival has the target's very voice, or if a
// vendor is given two parts.
pub fn compose(
  target: Singer,
  rivals: [Singer],
  count: CallCount,
  seed: Int,
  placement: Placement,
) -> Round? {
  require rivals.size <= most_rivals
  claim (result is not none) == every at, rival in rivals {
    rival.voice != target.voice
      and rival.vendor != target.vendor
      and every other in 0..at { rivals[other].vendor != rival.vendor }
  }

  claim if result is some(round) { round.size() == count and round.rivals.size == rivals.size }
  claim if result is some(round) { round.placement == placement }

  // Everyone sings in the voice that they were given.
  claim if result is some(round) {
    round.target.is_sung_by(target)
      and every at, rival in rivals { round.rivals[at].is_sung_by(rival) }
  }

  for at, rival in rivals {
    if rival.voice == target.voice or rival.vendor == target.vendor { return none }
    if rivals[..at].any(other => other.vendor == rival.vendor) { return none }
  }

  var rng = random.new(seed)
  lead = calls.draw(count, edit rng)
  first_offset = rng.below(calls.cycle_size)
  others = List.filled_by(rivals.size, at => {
    rivals[at].singing(rival_calls(lead, u8(first_offset + at)))
  })

  prove every from in 0..count - 2 {
    every at in 0..others.size {
      every other in 0..others.size {
        not agree_thrice(lead, others[at].calls, from)
          and (other == at or not agree_thrice(others[other].calls, others[at].calls, from))
      }
    }
  } by {
    calls.three_calls_tell_vendors_apart(
      lead,
      u8(first_offset + at),
      u8(first_offset + other),
      from,
    )
  }

  Round { target: target.singing(lead), rivals: others, seed, placement }
}

// No two vendors share three calls in a row.
spec fn is_unambiguous(round: Round) -> Bool {
  every from in 0..round.size() - 2 {
    every at, rival in round.rivals {
      not agree_thrice(round.target.calls, rival.calls, from) and every other in 0..at {
        not agree_thrice(round.rivals[other].calls, rival.calls, from)
      }
    }
  }
}

spec fn Part.is_sung_by(self, singer: Singer) -> Bool {
  @vendor == singer.vendor and @voice == singer.voice
}

fn Singer.singing(self, take calls: List<Call>) -> Part {
  Part { vendor: @vendor, voice: @voice, calls }
}

// The number of calls that each vendor sings.
pub fn Round.size(self) -> Size { @target.calls.size }

// Everyone who sings, with the target first.
pub fn Round.parts(self) -> List<Part> {
  claim result == [@target] + @rivals

  var parts = @rivals
  parts.insert(0, @target)
  parts
}
