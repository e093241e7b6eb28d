// Measures a recording from its samples alone.
export const rate = 48000;

export const between = (sound, from, to) =>
  sound.slice(Math.round(from * rate), Math.round(to * rate));

export const peak = (sound) => sound.reduce((most, sample) => Math.max(most, Math.abs(sample)), 0);

// The second at which the silence is broken.
export function onset(sound) {
  const first = sound.findIndex((sample) => Math.abs(sample) > 0.001);
  if (first < 0) throw new Error("Nothing can be heard.");
  return first / rate;
}

// The pitch near a moment, from the shortest delay at which the sound nearly repeats itself.
export function hertzAt(sound, seconds) {
  const part = (delay) => between(sound, seconds + delay / rate, seconds + delay / rate + 0.0125);
  const likeness = (delay) =>
    dot(part(0), part(delay)) / Math.sqrt(dot(part(0), part(0)) * dot(part(delay), part(delay)));
  for (let delay = 100; delay < 480; delay++) {
    if (likeness(delay) > 0.85 && likeness(delay) >= likeness(delay + 1)) return rate / delay;
  }

  throw new Error(`The sound has no pitch at ${seconds} s.`);
}

// Which way a lone call goes, if it begins at `start`.
export const direction = (sound, start) =>
  hertzAt(sound, start + 1.1) > hertzAt(sound, start + 0.07) ? "rise" : "fall";

function dot(a, b) {
  let sum = 0;
  for (let at = 0; at < Math.min(a.length, b.length); at++) sum += a[at] * b[at];
  return sum;
}
