// Measures sound from its samples alone, so that tests can hear what a listener would.
import math { tau }
import ../rules/calls { Call }

const rate = 24000.0

// Finds the pitch near a moment, as the shortest delay at which the sound nearly repeats itself.
pub fn hertz_at(samples: [F32], seconds: F64) -> F64 {
  from = (seconds * rate).to_int_clamped()
  errors = List.filled_by(240, delay => mismatch(samples[from..], delay))
  for delay in 50..239 {
    if errors[delay] < 0.1 and errors[delay] <= errors[delay + 1] { return rate / F64(delay) }
  }

  panic("the sound has no pitch at {seconds} s")
}

// The same pitch in MIDI's semitones, where middle C is 60.
pub fn note_at(samples: [F32], seconds: F64) -> F64 {
  60.0 + 12.0 * (hertz_at(samples, seconds) / 261.63).log2()
}

fn mismatch(samples: [F32], delay: Int) -> F64 {
  var product = 0.0, early = 0.0, late = 0.0
  for at in 0..300 {
    (a, b) = (F64(samples[at]), F64(samples[at + delay]))
    product += a * b
    early += a * a
    late += b * b
  }

  1.0 - product / (early * late).sqrt()
}

pub fn direction(samples: [F32]) -> Call {
  if hertz_at(samples, 1.125) > hertz_at(samples, 0.06) { :rise } else { :fall }
}

// Counts the times that the sound swells after falling nearly silent.
pub fn syllables(samples: [F32]) -> Int {
  var count = 0, is_loud = false
  for chunk in samples.chunks(200) {
    if not is_loud and peak(chunk) > 0.07 {
      count += 1
      is_loud = true
    }

    if peak(chunk) < 0.03 { is_loud = false }
  }

  count
}

pub fn peak(samples: [F32]) -> F64 { samples.map(it => F64(it).abs()).max() else 0.0 }

// The level that a sound meter would show, whose A weighting turns the bass down.
pub fn decibels(samples: [F32]) -> F64 {
  weighted = high_passed(high_passed(samples.map(it => F64(it)), 107.7), 737.9)
  10.0 * (math.dot(weighted, weighted) / F64(samples.size)).log10()
}

fn high_passed(take samples: List<F64>, hertz: F64) -> List<F64> {
  var low = 0.0
  for edit sample in samples {
    low += tau * hertz / rate * (sample - low)
    sample -= low
  }

  samples
}

// The energy near a frequency, in the first syllable of a slow call.
pub fn energy_near(samples: [F32], middle: Int) -> F64 {
  var energy = 0.0
  for hertz in middle - 75..=middle + 75 by 25 {
    var real = 0.0, imaginary = 0.0
    for at, sample in samples[2400..3360] {
      windowed = F64(sample) * (1.0 - (tau * F64(at) / 960.0).cos())
      real += windowed * (tau * F64(hertz * at) / rate).cos()
      imaginary += windowed * (tau * F64(hertz * at) / rate).sin()
    }

    energy += real * real + imaginary * imaginary
  }

  energy
}

// The level in decibels of each harmonic of the first syllable, up to 3,000 hertz.
pub fn harmonics(samples: [F32]) -> List<F64> {
  lowest = hertz_at(samples, 0.08).round().to_int_clamped()
  List.filled_by(3000 / lowest, at => 10.0 * energy_near(samples, (at + 1) * lowest).log10())
}
