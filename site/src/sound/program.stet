// Who sings what, and when. A round is a series of turns, in each of which everyone sings one call.
// Times are in seconds, and the first turn starts at zero.
import random
import ../rules/attempt { Attempt }
import ../rules/placement { Placement }
import ../rules/round { Part, Round, Singer }
import ../rules/vendor { Vendor }
import ../rules/voice { Voice }
import ./melody { Phrase }

pub const turn_seconds = 3.0
const lead_in_seconds = 4.0

// The first and last singers of a turn come in this far apart, so all of their calls overlap.
const entry_spread = 0.7
pub const singing_seconds = entry_spread + melody.call_seconds

// Nobody can tell which way a call goes this soon, so such a press is late for the call before.
const reaction_seconds = 0.3

const background_gain = 0.15

pub data Cue { vendor: Vendor, voice: Voice, phrase: Phrase, start: F64, gain: F64 = 1.0 }
pub data Program { cues: List<Cue>, placement: Placement, start: F64 = 0.0, end: F64 }

pub fn solo(singer: Singer, phrase: Phrase, placement: Placement) -> Program {
  claim result.placement == placement and every cue in result.cues { cue.vendor == singer.vendor }

  cue = Cue { vendor: singer.vendor, voice: singer.voice, phrase, start: 0.0 }
  Program { cues: [cue], placement, end: phrase.seconds() }
}

// The target sings their signature phrase as a reminder, and then the turns begin.
pub fn performance(round: Round) -> Program {
  claim result.cues[0].phrase == :signature(round.target.vendor)
  claim result.cues[0].vendor == round.target.vendor and result.cues[0].voice == round.target.voice
  claim is_true_to(round, result.cues[1..])
  claim result.placement == round.placement

  // Loudness never gives the target away.
  claim every cue in result.cues { cue.gain == 1.0 }

  (vendor, voice) = (round.target.vendor, round.target.voice)
  var cues = turns(round)
  cues.insert(0, Cue { vendor, voice, phrase: :signature(vendor), start: -lead_in_seconds })
  Program {
    cues,
    placement: round.placement,
    start: -lead_in_seconds,
    end: turn_start(round.size()) + reaction_seconds,
  }
}

// The turns again, with everyone but the featured vendor turned down, if there is one.
pub fn replay(round: Round, featured: Vendor?) -> Program {
  claim is_true_to(round, result.cues)
  claim result.placement == round.placement

  // A vendor who's up close is louder than four others put together, who can all still be heard.
  claim every cue in result.cues {
    if featured is none or featured == cue.vendor {
      cue.gain == 1.0
    } else {
      0.1 <= cue.gain < 0.25
    }
  }

  var cues = turns(round)
  for edit cue in cues {
    if featured is some(vendor) and cue.vendor != vendor { cue.gain = background_gain }
  }

  Program { cues, placement: round.placement, end: turn_start(round.size()) }
}

// Whether each vendor has a cue for each of their calls, in their own voice and among that turn's
// cues, with no cue left over.
spec fn is_true_to(round: Round, cues: [Cue]) -> Bool {
  cues.size == round.size() * round.parts().size
    and every turn in 0..round.size() { has_turn(round, cues, turn) }
}

spec fn has_turn(round: Round, cues: [Cue], turn: Int) -> Bool {
  first = turn * round.parts().size
  every part in round.parts() {
    any at in first..first + round.parts().size { cues[at].sings(part, turn) }
  }
}

spec fn Cue.sings(self, part: Part, turn: Int) -> Bool {
  @vendor == part.vendor
    and @voice == part.voice
    and @phrase is :call(call)
    and part.calls.get(turn) == call
}

// The order of entry is shuffled for each turn, or the target could be found by counting.
fn turns(round: Round) -> List<Cue> {
  claim is_true_to(round, result)
  claim every cue in result { cue.gain == 1.0 }

  var cues = List<Cue>(), parts = round.parts(), rng = random.stream(round.seed, 1)
  gap = entry_spread / F64(max(parts.size - 1, 2))
  for turn in 0..round.size() {
    invariant is_permutation(parts, round.parts()) and cues.size == turn * parts.size
    invariant every earlier in 0..turn { has_turn(round, cues, earlier) }

    rng.shuffle(edit parts)
    spec before = cues
    for order, part in parts {
      invariant cues.size == before.size + order and identical(cues[..before.size], before)
      invariant every at in 0..order { cues[before.size + at].sings(parts[at], turn) }

      start = turn_start(turn) + gap * F64(order)
      cues.push(Cue {
        vendor: part.vendor,
        voice: part.voice,
        phrase: :call(part.calls[turn]),
        start,
      })
    }

    prove has_turn(round, cues, turn)
  }

  cues
}

fn turn_start(turn: Int) -> F64 { F64(turn) * turn_seconds }

// The call to which an answer at this time belongs, if any.
pub fn open_turn(round: Round, time: F64) -> Size? {
  Size.of(try ((time - reaction_seconds) / turn_seconds).floor().to_int(high: round.size() - 1))
}

// Whether a round counts if its performance stops at this time. Unheard calls must never count as
// missed, and nor must a last call that there was still time to answer.
pub fn is_finished(attempt: Attempt, time: F64) -> Bool {
  spec played = performance(attempt.round)
  spec is_answered = attempt.answers.last() is some(some(_))

  // A round that was heard to its last note, with its last call answered, is never thrown away.
  claim if is_answered and every cue in played.cues { cue.start + cue.phrase.seconds() <= time } {
    result
  }

  // One that's stopped any sooner counts only if its time was up.
  claim if not is_answered or any cue in played.cues { time < cue.start + cue.phrase.seconds() } {
    result == (time >= played.end)
  }

  Program { cues, end, .. } = performance(attempt.round)
  is_sung = cues.all(it => it.start + it.phrase.seconds() <= time)
  time >= end or (is_sung and attempt.answers.last() is some(some(_)))
}
