import ../rules/calls { Call }
import ../rules/vendor { Vendor }
import ../rules/voice { Pace, Pitch }
import ./ear

test "every voice rises and falls at its own pitch and pace, and about as loud as any other" {
  set_time_limit(120s)
  for pitch in Pitch.all {
    for vowel in Vowel.all {
      for pace in Pace.all {
        for call in Call.all {
          sound = sing(Voice { pitch, vowel, pace }, :call(call))
          expect ear.direction(sound) == call
          middle = (ear.note_at(sound, 0.06) + ear.note_at(sound, 1.125)) / 2.0
          expect middle.is_near(F64(pitch.note), 0.25)
          expect ear.syllables(sound) == pace.syllables
          expect ear.decibels(sound).is_near(-30.7, 1.0) and ear.peak(sound) < 0.45
        }
      }
    }
  }
}

test "a rise starts two and a half semitones under the voice's pitch" {
  (pitch, expected) = each((Pitch.deep, 113.2), (Pitch.low, 142.6), (Pitch.soaring, 285.3))
  sound = sing(Voice { pitch, vowel: :ah, pace: :slow }, :call(:rise))
  expect ear.hertz_at(sound, 0.08).is_near(expected, expected * 0.015)
}

test "each vowel is the strongest of the five at its own two formants" {
  vowel = each(Vowel.all)
  strongest = Vowel.all.max_by(it => {
    sound = sing(Voice { pitch: :deep, vowel: it, pace: :slow }, :call(:rise))
    ear.energy_near(sound, vowel.first_formant) * ear.energy_near(sound, vowel.second_formant)
  })

  expect strongest == vowel
}

// A high voice's harmonics can fall on either side of a formant, so this listens at the harmonics.
test "at every pitch and pace, two vowels are 10 dB apart in a harmonic that isn't faint" {
  set_time_limit(120s)
  (pitch, pace) = (each(Pitch.all), each(Pace.all))
  spectra = Vowel.all.map(vowel => ear.harmonics(sing(Voice { pitch, vowel, pace }, :call(:rise))))
  for at, spectrum in spectra {
    // The second formant of a soaring "ee" is 31 dB under its lowest harmonic, and has to count.
    faint = (spectrum.max() else panic("a voice has harmonics")) - 35.0
    for other in spectra[..at] {
      expect any n, level in spectrum {
        max(level, other[n]) > faint and (level - other[n]).abs() > 10.0
      }
    }
  }
}

test "a signature phrase moves at its vendor's pace" (vendor: Vendor) {
  pace = vendor.voice().pace
  shortest = Phrase.signature(vendor).notes(pace).map(it => it.length).min() else 0.0
  expect shortest.is_near(1.2 / F64(pace.syllables), 0.001)
}

test "a signature phrase is sung to its own tune" {
  vendor = each(Vendor.all)
  (voice, phrase) = (vendor.voice(), Phrase.signature(vendor))
  sound = sing(voice, phrase)
  for note in phrase.notes(voice.pace) {
    heard = ear.note_at(sound, note.start + 0.08)
    expect heard.is_near(F64(voice.pitch.note) + note.semitones, 0.4)
  }
}
