// The notes of a call and of each vendor's signature phrase. They're both sung and drawn.
import ../rules/calls { Call }
import ../rules/vendor { Vendor }
import ../rules/voice { Pace }

pub const call_seconds = 1.2
pub const signature_seconds = 2.0 * call_seconds
const call_semitones = 5.0

// One syllable. Its times are in seconds, and its pitch is from the middle of the singer's range.
pub data Note { start: F64, length: F64, semitones: F64 }

pub type Phrase = call(Call) | signature(Vendor)

pub fn Phrase.seconds(self) -> F64 {
  if self is :call(_) { call_seconds } else { signature_seconds }
}

pub fn Phrase.notes(self, pace: Pace) -> List<Note> {
  tune = match self {
    :call(call) => staircase(call, pace.syllables)
    :signature(vendor) => signature(vendor)
  }

  beat = @seconds() / F64(tune.sum(((_, beats)) => beats))
  var notes = List<Note>(), start = 0.0
  for (semitones, beats) in tune {
    notes.push(Note { start, length: beat * F64(beats), semitones })
    start += beat * F64(beats)
  }

  notes
}

// A tune gives each syllable's semitones and beats.
type Tune = List<(F64, Int)>

// A rise and a fall use the same notes, so only their order tells them apart.
fn staircase(call: Call, syllables: Int) -> Tune {
  span = if call is :rise { call_semitones } else { -call_semitones }
  List.filled_by(syllables, at => (span * (F64(at) / F64(syllables - 1) - 0.5), 1))
}

// Each has as many beats as two of its vendor's calls, so the phrase shows their pace too.
fn signature(vendor: Vendor) -> Tune {
  match vendor {
    :bruno => [(-3, 1), (2, 1), (2, 1), (4, 1), (0, 2)]
    :mira => [(3, 1), (0, 1), (3, 1), (-2, 1), (0, 2)]
    :tomas => [(0, 1), (0, 1), (3, 1), (0, 1), (-2, 2), (0, 1), (0, 1), (3, 1), (0, 3)]
    :odile => [(-3, 1), (0, 1), (4, 1), (2, 1), (0, 1), (2, 1), (4, 1), (2, 1), (-1, 1), (0, 3)]
    :kofi => [(2, 1), (2, 1), (-3, 2), (2, 1), (2, 1), (-3, 1), (-1, 1), (2, 1), (0, 3)]
  }
}
