// What the listening tests share: the built page with headphones on, and a crowd to listen to.
import assert from "node:assert/strict";
import { readFile } from "node:fs/promises";
import { test } from "node:test";
import { withPage } from "./chromium.mjs";
import { between, onset, spectrum } from "./ear.mjs";

const headphones = await readFile(new URL("headphones.js", import.meta.url), "utf8");

// The page draws the same calls on every run, so that a failure repeats.
const seed = Number(process.env.SEED ?? 1);
const prelude = `${headphones}; crypto.getRandomValues = (numbers) => numbers.fill(${seed});`;

// Each test has a fresh page.
export function listeningTest(title, steps) {
  test(title, () => withPage(process.env.SITE, prelude, (...page) => steps(controls(...page))));
}

export function controls(run, reload) {
  // The page reads the sound's clock once a frame, so each step waits for it to catch up.
  async function step(code, ...args) {
    await run(async () => {
      for (let frame = 0; frame < 3; frame++) await new Promise(requestAnimationFrame);
    });
    return run(code, ...args);
  }

  const click = (label) => step((label) => {
    const buttons = [...document.querySelectorAll("button")];
    const button = buttons.find((it) => (it.ariaLabel ?? it.textContent) === label);
    if (!button) throw new Error(`There's no button "${label}".`);
    button.click();
  }, label);

  const slide = (label, value) => step((label, value) => {
    const slider = document.querySelector(`[aria-label="${label}"]`);
    slider.value = value;
    slider.dispatchEvent(new Event("input", { bubbles: true }));
  }, label, value);

  return {
    click,
    slide,
    reload,
    run: step,
    flipSwitch: () => step(() => document.querySelector("[role=switch]").click()),
    answer: (call) => click(call === "rise" ? "Up" : "Down"),
    hear: (seconds) => step((seconds) => hear(seconds), seconds),
    hearEachEar: (seconds) => step((seconds) => hearEachEar(seconds), seconds),
    letPass: (seconds) => step(async (seconds) => { await hearEachEar(seconds); }, seconds),
    suspendSound: () => step(() => suspendSound()),
    texts: (css) =>
      step((css) => [...document.querySelectorAll(css)].map((it) => it.textContent), css),
  };
}

export function assertNear(actual, expected, margin, what) {
  assert.ok(Math.abs(actual - expected) <= margin, `${what} is at ${actual}, and not ${expected}`);
}

// Where the sliders stand for each vendor's own voice. Kofi's differs from Odile's only in pitch,
// from Tomas's only in vowel, and from Bruno's only in pace.
const voices = {
  Bruno: { pitch: 1, vowel: 1, pace: 1 },
  Tomas: { pitch: 1, vowel: 3, pace: 3 },
  Odile: { pitch: 3, vowel: 1, pace: 3 },
  Kofi: { pitch: 1, vowel: 1, pace: 3 },
};

// Whose voice each vendor is given. No rival keeps their own, so the sliders have to be obeyed.
export const casting = { Mira: "Mira", Bruno: "Tomas", Tomas: "Odile", Odile: "Kofi", Kofi: "Bruno" };

export async function learnCalls(page, name) {
  async function learn(label) {
    await page.click(label);
    const sound = await page.hear(3);
    return spectrum(between(sound, onset(sound), onset(sound) + 1.2));
  }

  await page.click(`Meet ${name}`);
  await page.hear(4);
  return { rise: await learn("A rising call"), fall: await learn("A falling call") };
}

export async function castTheCrowd(page) {
  for (const label of ["Meet Mira", "Build your own crowd", "Open a stall", "Open a stall"]) {
    await page.click(label);
  }

  for (const rival of Object.keys(voices)) {
    for (const [trait, step] of Object.entries(voices[casting[rival]])) {
      await page.slide(`${rival}’s ${trait}`, step);
    }
  }
}
