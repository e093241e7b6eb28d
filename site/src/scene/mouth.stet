// How a vendor's mouth looks at a moment of a program.
import math { pi }
import ../rules/vendor { Vendor }
import ../rules/voice { Vowel }
import ../sound/program { Program }

// These are the radii of an ellipse.
pub data Mouth { width: F64, height: F64 }

table widest(vowel: Vowel) -> Mouth {
  :oo => Mouth { width: 3, height: 3.5 }
  :oh => Mouth { width: 4.5, height: 6 }
  :ah => Mouth { width: 6.5, height: 7 }
  :eh => Mouth { width: 7.5, height: 5 }
  :ee => Mouth { width: 8.5, height: 3 }
}

// Returns none if the vendor isn't singing.
pub fn mouth_at(playing: Program, time: F64, vendor: Vendor) -> Mouth? {
  cue = try playing.cues.last_where(it => it.vendor == vendor and it.start <= time)
  into = time - cue.start
  notes = cue.phrase.notes(cue.voice.pace)
  note = try notes.first_where(it => into < it.start + it.length)
  openness = 0.35 + 0.65 * (pi * (into - note.start) / note.length).sin()
  shape = widest(cue.voice.vowel)
  Mouth { ..shape, height: shape.height * openness }
}

// While the listener is answering, everyone mouths along together. If the lips were true, eyes
// could do the ear's work.
pub fn chorus_mouth(playing: Program, time: F64) -> Mouth? {
  if not playing.cues.any(it => it.start <= time < it.start + it.phrase.seconds()) { return none }
  into = time.floor_mod(program.turn_seconds)
  Mouth { width: 5, height: 3.0 + 3.0 * (pi * into / program.singing_seconds).sin() }
}
