// A voice has three traits, and each trait is one of five steps on a scale.

pub table Trait | label: Str {
  pitch         | "Pitch"
  vowel         | "Vowel"
  pace          | "Pace"
}

// The note is the middle of the voice's range, in MIDI's semitones.
pub table Pitch | note: Int {
  deep          | 48
  low           | 52
  middle        | 56
  high          | 60
  soaring       | 64
}

// A vowel is told by its formants, which are the resonances of the mouth, in hertz.
pub table Vowel | first_formant: Int | second_formant: Int | third_formant: Int {
  oo            | 320                | 720                 | 2500
  oh            | 500                | 880                 | 2600
  ah            | 800                | 1250                | 2700
  eh            | 550                | 1900                | 2650
  ee            | 300                | 2400                | 3100
}

// Every call takes the same time, so a quicker voice fits more syllables into it.
pub table Pace | syllables: Int {
  drawling     | 2
  slow         | 3
  steady       | 4
  quick        | 6
  racing       | 9
}

pub data Voice { pitch: Pitch, vowel: Vowel, pace: Pace }

pub type Step = Int where 0 <= it <= 4

pub fn Voice.step(self, of: Trait) -> Step {
  match of {
    :pitch => Int(@pitch)
    :vowel => Int(@vowel)
    :pace => Int(@pace)
  }
}

pub fn Voice.with_step(self, of: Trait, step: Step) -> Voice {
  claim every other: Trait {
    result.step(other) == if other == of { step } else { @step(other) }
  }

  match of {
    :pitch => Voice { ..self, pitch: Pitch.all[step] }
    :vowel => Voice { ..self, vowel: Vowel.all[step] }
    :pace => Voice { ..self, pace: Pace.all[step] }
  }
}

// The traits in which two voices differ.
pub fn Voice.differences(self, other: Voice) -> List<Trait> {
  Trait.all.filter(of => @step(of) != other.step(of))
}

// What "audible" means, in the units of sound and not in steps: four semitones of pitch, a fifth
// more hertz in the second formant, or a third more syllables.
pub spec fn are_audibly_apart(a: Voice, b: Voice) -> Bool {
  is_audibly_above(a, b) or is_audibly_above(b, a)
}

spec fn is_audibly_above(a: Voice, b: Voice) -> Bool {
  a.pitch.note - b.pitch.note >= 4
    or 5 * a.vowel.second_formant >= 6 * b.vowel.second_formant
    or 3 * a.pace.syllables >= 4 * b.pace.syllables
}

// The scales are coarse enough that even one step can be heard.
pub proof fn every_difference_is_audible(a: Voice, b: Voice) {
  claim are_audibly_apart(a, b) == (a != b)
}
