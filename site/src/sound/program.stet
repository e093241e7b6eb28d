// Who sings what, and when. A round is a series of turns, in each of which everyone sings one call.
// Times are in seconds, and the first turn starts at zero.
import random
import ../rules/round { Round, Singer }
import ../rules/vendor { Vendor }
import ../rules/voice { Voice }
import ./melody { Phrase }

pub const turn_seconds = 3.0
const lead_in_seconds = 4.0

// The first and last singers of a turn come in this far apart, so all of their calls overlap.
const entry_spread = 0.7
pub const singing_seconds = entry_spread + melody.call_seconds

// Nobody can tell which way a call goes this soon, so such a press is late for the call before.
const reaction_seconds = 0.3

const background_gain = 0.15

pub data Cue { vendor: Vendor, voice: Voice, phrase: Phrase, start: F64, gain: F64 = 1.0 }
pub data Program { cues: List<Cue>, start: F64 = 0.0, end: F64 }

pub fn solo(singer: Singer, phrase: Phrase) -> Program {
  cue = Cue { vendor: singer.vendor, voice: singer.voice, phrase, start: 0.0 }
  Program { cues: [cue], end: phrase.seconds() }
}

// The target sings their signature phrase as a reminder, and then the turns begin.
pub fn performance(round: Round) -> Program {
  (vendor, voice) = (round.target.vendor, round.target.voice)
  var cues = turns(round)
  cues.insert(0, Cue { vendor, voice, phrase: :signature(vendor), start: -lead_in_seconds })
  Program { cues, start: -lead_in_seconds, end: turn_start(round.size()) + reaction_seconds }
}

// The turns again, with everyone but the featured vendor turned down, if there is one.
pub fn replay(round: Round, featured: Vendor?) -> Program {
  var cues = turns(round)
  for edit cue in cues {
    if featured is some(vendor) and cue.vendor != vendor { cue.gain = background_gain }
  }

  Program { cues, end: turn_start(round.size()) }
}

// The order of entry is shuffled for each turn, or the target could be found by counting.
fn turns(round: Round) -> List<Cue> {
  var cues = List<Cue>(), parts = round.parts(), rng = random.stream(round.seed, 1)
  gap = entry_spread / F64(max(parts.size - 1, 2))
  for turn in 0..round.size() {
    rng.shuffle(edit parts)
    for place, part in parts {
      start = turn_start(turn) + gap * F64(place)
      cues.push(Cue {
        vendor: part.vendor,
        voice: part.voice,
        phrase: :call(part.calls[turn]),
        start,
      })
    }
  }

  cues
}

fn turn_start(turn: Int) -> F64 { F64(turn) * turn_seconds }

// The call to which an answer at this time belongs, if any.
pub fn open_turn(round: Round, time: F64) -> Size? {
  Size.of(try ((time - reaction_seconds) / turn_seconds).floor().to_int(high: round.size() - 1))
}
