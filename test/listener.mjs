// What the listening tests share: the built page with headphones on, and a crowd to listen to.
import assert from "node:assert/strict";
import { readFile } from "node:fs/promises";
import { between, onset, spectrum } from "./ear.mjs";
import { pageTest } from "./page.mjs";

const headphones = await readFile(new URL("headphones.js", import.meta.url), "utf8");

// The page draws the same calls on every run, so that a failure repeats.
const seed = Number(process.env.SEED ?? 1);
const prelude = `${headphones}; crypto.getRandomValues = (numbers) => numbers.fill(${seed});`;

export function listeningTest(title, steps) {
  pageTest(title, prelude, (page) => steps({
    ...page,
    answer: (call) => page.click(call === "rise" ? "Up" : "Down"),
    hear: (seconds) => page.run((seconds) => hear(seconds), seconds),
    hearEachEar: (seconds) => page.run((seconds) => hearEachEar(seconds), seconds),
    letPass: (seconds) => page.run(async (seconds) => { await hearEachEar(seconds); }, seconds),
    suspendSound: () => page.run(() => suspendSound()),
  }));
}

export function assertNear(actual, expected, margin, what) {
  assert.ok(Math.abs(actual - expected) <= margin, `${what} is at ${actual}, and not ${expected}`);
}

// Where the sliders stand for each vendor's own voice. Kofi's differs from Odile's only in pitch,
// from Tomas's only in vowel, and from Bruno's only in pace.
const voices = {
  Bruno: { pitch: 1, vowel: 1, pace: 1 },
  Tomas: { pitch: 1, vowel: 3, pace: 3 },
  Odile: { pitch: 3, vowel: 1, pace: 3 },
  Kofi: { pitch: 1, vowel: 1, pace: 3 },
};

// Whose voice each vendor is given. No rival keeps their own, so the sliders have to be obeyed.
export const casting = { Mira: "Mira", Bruno: "Tomas", Tomas: "Odile", Odile: "Kofi", Kofi: "Bruno" };

export async function learnCalls(page, name) {
  async function learn(label) {
    await page.click(label);
    const sound = await page.hear(3);
    return spectrum(between(sound, onset(sound), onset(sound) + 1.2));
  }

  await page.click(`Meet ${name}`);
  await page.hear(4);
  return { rise: await learn("A rising call"), fall: await learn("A falling call") };
}

export async function castTheCrowd(page) {
  for (const label of ["Meet Mira", "Build your own crowd", "Open a stall", "Open a stall"]) {
    await page.click(label);
  }

  for (const rival of Object.keys(voices)) {
    for (const [trait, step] of Object.entries(voices[casting[rival]])) {
      await page.slide(`${rival}’s ${trait}`, step);
    }
  }
}
