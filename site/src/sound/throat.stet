// Sings a phrase as a person does: a buzz from the vocal folds passes through the resonances of a
// mouth, which opens from "l" to the vowel on every syllable.
import math { pi, tau }
import random
import ../rules/voice { Voice, Vowel }
import ./melody { Note, Phrase }

pub const sample_rate = 24000.0

// Every syllable is brought to this level, so that loudness doesn't give a voice away.
const loudness = 0.036
const breathiness = 0.06
const vibrato_hertz = 5.5
const vibrato_semitones = 0.25
const glide_seconds = 0.05
const opening_seconds = 0.045
const closing_seconds = 0.06

// The mouth moves slowly, so its resonances are only tuned once in this many samples.
const tuning_interval = 24

pub fn sing(voice: Voice, phrase: Phrase) -> List<F32> {
  notes = phrase.notes(voice.pace)
  var samples = List<F32>()
  for at, note in notes {
    // The first note is scooped from just below, and the rest glide from the one before.
    glide_from = if at == 0 { note.semitones - 0.7 } else { notes[at - 1].semitones }
    sound = shaped(through_mouth(buzz(voice, note, glide_from), voice.vowel))
    gain = loudness / heard_level(sound)
    for sample in sound { samples.push(F32(sample * gain)) }
  }

  samples
}

fn buzz(voice: Voice, note: Note, glide_from: F64) -> List<F64> {
  var samples = List<F64>(), breath = random.new(voice.pitch.note), phase = 0.0, softened = 0.0
  for at in 0..(note.length * sample_rate).round().to_int_clamped() {
    time = F64(at) / sample_rate
    vibrato = vibrato_semitones * ease(time / 0.3) * (tau * vibrato_hertz * time).sin()
    semitones = blend(glide_from, note.semitones, ease(time / glide_seconds)) + vibrato
    step = hertz(F64(voice.pitch.note) + semitones) / sample_rate
    phase = (phase + step).floor_mod(1.0)
    softened += 0.5 * (sawtooth(phase, step) + breathiness * (breath.float() - 0.5) - softened)
    samples.push(softened)
  }

  samples
}

// The drop is rounded off over a sample on each side, since a sharp one would alias.
fn sawtooth(phase: F64, step: F64) -> F64 {
  ramp = 2.0 * phase - 1.0
  if phase < step { return ramp + (1.0 - phase / step).powi(2) }
  if phase > 1.0 - step { return ramp - (1.0 - (1.0 - phase) / step).powi(2) }
  ramp
}

fn through_mouth(take samples: List<F64>, vowel: Vowel) -> List<F64> {
  second = F64(vowel.second_formant)
  resonate(edit samples, 280.0, F64(vowel.first_formant), 100.0)
  resonate(edit samples, blend(second, 1300.0, 0.6), second, 120.0)
  resonate(edit samples, 2800.0, F64(vowel.third_formant), 160.0)
  resonate(edit samples, 3500.0, 3500.0, 280.0)
  resonate(edit samples, 4500.0, 4500.0, 500.0)
  samples
}

// Applies one formant, whose frequency moves from `closed` to `open` as the syllable begins.
fn resonate(edit samples: [F64], closed: F64, open: F64, bandwidth: F64) {
  radius = (-pi * bandwidth / sample_rate).exp()
  damping = radius * radius
  var feedback = 0.0, last = 0.0, before_last = 0.0
  for at in 0..samples.size {
    if at % tuning_interval == 0 {
      frequency = blend(closed, open, ease(F64(at) / sample_rate / opening_seconds))
      feedback = 2.0 * radius * (tau * frequency / sample_rate).cos()
    }

    samples[at] = (1.0 - feedback + damping) * samples[at] + feedback * last - damping * before_last
    before_last = last
    last = samples[at]
  }
}

// Fades a syllable in and out. The dips between syllables are what make the pace audible.
fn shaped(samples: [F64]) -> List<F64> {
  List.filled_by(samples.size, at => {
    since_start = F64(at) / sample_rate
    until_end = F64(samples.size - at) / sample_rate
    samples[at] * ease(since_start / opening_seconds) * ease(until_end / closing_seconds)
  })
}

// The root mean square, after turning down the bass, to which the ear is less sensitive.
fn heard_level(samples: [F64]) -> F64 {
  var bass = 0.0, energy = 0.0
  for sample in samples {
    bass += 0.16 * (sample - bass)
    energy += (sample - bass) * (sample - bass)
  }

  (energy / F64(samples.size)).sqrt()
}

fn hertz(midi_note: F64) -> F64 { 440.0 * ((midi_note - 69.0) / 12.0).exp2() }

fn blend(from: F64, to: F64, share: F64) -> F64 { from + (to - from) * share }

// Goes smoothly from 0 to 1 as `progress` does, and then stays there.
fn ease(progress: F64) -> F64 {
  if progress >= 1.0 { 1.0 } else { progress * progress * (3.0 - 2.0 * progress) }
}
