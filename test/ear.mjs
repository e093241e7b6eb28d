// Measures a recording from its samples alone.
export const rate = 48000;

export const between = (sound, from, to) =>
  sound.slice(Math.round(from * rate), Math.round(to * rate));

export const peak = (sound) => sound.reduce((most, sample) => Math.max(most, Math.abs(sample)), 0);

export const energy = (sound) => dot(sound, sound);

export const decibels = (powerRatio) => 10 * Math.log10(powerRatio);

export const mixed = ([left, right]) => left.map((sample, at) => (sample + right[at]) / 2);

// The left ear's level less the right's.
export const lean = ([left, right]) => decibels(energy(left) / energy(right));

// The second at which the silence is broken.
export function onset(sound) {
  const first = sound.findIndex((sample) => Math.abs(sample) > 0.001);
  if (first < 0) throw new Error("Nothing can be heard.");
  return first / rate;
}

// The pitch near a moment, from the shortest delay at which the sound nearly repeats itself.
export function hertzAt(sound, seconds) {
  const part = (delay) => between(sound, seconds + delay / rate, seconds + delay / rate + 0.0125);
  const likeness = (delay) =>
    dot(part(0), part(delay)) / Math.sqrt(dot(part(0), part(0)) * dot(part(delay), part(delay)));
  for (let delay = 100; delay < 480; delay++) {
    if (likeness(delay) > 0.85 && likeness(delay) >= likeness(delay + 1)) return rate / delay;
  }

  throw new Error(`The sound has no pitch at ${seconds} s.`);
}

// Which way a lone call goes, if it begins at `start`.
export const direction = (sound, start) =>
  hertzAt(sound, start + 1.1) > hertzAt(sound, start + 0.07) ? "rise" : "fall";

// A sound's spectrum, in the form that `strength` takes. The bass is turned down, since two vowels
// at one pitch are nearly alike there.
export function spectrum(sound) {
  const real = new Float64Array(2 ** 17), imaginary = new Float64Array(real.length);
  const samples = sound.slice(2).map((sample, at) => sample - 2 * sound[at + 1] + sound[at]);
  real.set(samples);
  fourierTransform(real, imaginary);
  return { samples, real, imaginary, energy: energy(samples) };
}

// How loud a known call is in a mixture, at the moment where it fits best. It's 1 if the call is as
// loud as it was alone. A call that isn't there may still get 0.75, from others that are like it.
export const strength = (call, mixture) => bestFit(call, mixture).level;

function bestFit(call, mixture) {
  const [a, b, c, d] = [mixture.real, mixture.imaginary, call.real, call.imaginary];
  const real = a.map((_, at) => a[at] * c[at] + b[at] * d[at]);
  const imaginary = a.map((_, at) => a[at] * d[at] - b[at] * c[at]);
  fourierTransform(real, imaginary);
  const start = real.reduce((best, fit, at) => fit > real[best] ? at : best, 0);
  return { start, level: real[start] / real.length / call.energy };
}

// How loud each of these known calls is in the left ear and in the right. A faint call is lost under
// those that are like it, so each is taken out of the mixture in turn until the levels settle.
export function unmix(calls, ears) {
  const both = spectrum(mixed(ears));
  const starts = calls.map((call) => bestFit(call, both).start);
  const [lefts, rights] = ears.map((ear) => {
    const rest = spectrum(ear).samples, levels = calls.map(() => 0);
    for (let pass = 0; pass < 10; pass++) {
      for (const [which, call] of calls.entries()) {
        const more = dot(call.samples, rest.slice(starts[which])) / call.energy;
        call.samples.forEach((sample, at) => rest[starts[which] + at] -= more * sample);
        levels[which] += more;
      }
    }

    return levels;
  });

  return calls.map((_, which) => [lefts[which], rights[which]]);
}

// Works in place, on a size that's a power of two.
function fourierTransform(real, imaginary) {
  const size = real.length;
  for (let at = 1, mirror = 0; at < size; at++) {
    let bit = size >> 1;
    for (; mirror & bit; bit >>= 1) mirror ^= bit;
    mirror ^= bit;
    if (at > mirror) continue;
    [real[at], real[mirror]] = [real[mirror], real[at]];
    [imaginary[at], imaginary[mirror]] = [imaginary[mirror], imaginary[at]];
  }

  for (let half = 1; half < size; half *= 2) {
    for (let first = 0; first < half; first++) {
      const cos = Math.cos(Math.PI * first / half), sin = -Math.sin(Math.PI * first / half);
      for (let low = first, high = low + half; low < size; low += 2 * half, high += 2 * half) {
        const x = real[high] * cos - imaginary[high] * sin;
        const y = real[high] * sin + imaginary[high] * cos;
        real[high] = real[low] - x;
        imaginary[high] = imaginary[low] - y;
        real[low] += x;
        imaginary[low] += y;
      }
    }
  }
}

function dot(a, b) {
  let sum = 0;
  for (let at = 0; at < Math.min(a.length, b.length); at++) sum += a[at] * b[at];
  return sum;
}
