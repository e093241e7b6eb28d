#!/usr/bin/env node
// Plays the built page by ear. A page test can't hear Web Audio, so these tests record what the
// page sends to the headphones, and know nothing but that and the screen.
import assert from "node:assert/strict";
import { readFile } from "node:fs/promises";
import { test } from "node:test";
import { withPage } from "./chromium.mjs";
import { between, direction, hertzAt, onset, peak, rate } from "./ear.mjs";

const headphones = await readFile(new URL("headphones.js", import.meta.url), "utf8");

listeningTest("a vendor is heard at their own pitch, and then falls silent", async (page) => {
  // A rise runs from two and a half semitones under the voice's pitch to as far over it.
  for (const [name, first, last] of [["Bruno", 142.6, 190.4], ["Mira", 226.4, 302.3]]) {
    await page.click(`Meet ${name}`);
    assert.ok(peak(await page.hear(4)) > 0.1, `${name}’s signature is too faint`);
    await page.click("A rising call");
    const sound = await page.hear(3);
    assertNear(hertzAt(sound, onset(sound) + 0.07), first, first * 0.03, "the first note");
    assertNear(hertzAt(sound, onset(sound) + 1.1), last, last * 0.03, "the last note");
    assertSilent(between(sound, 2.5, 3));
  }
});

listeningTest("the first round can be won by ear, with early or late answers", async (page) => {
  await page.click("Follow Mira");
  await page.click("Listen");
  assert.ok(peak(await page.hear(4)) > 0.1, "the reminder is too faint");
  let sound = [];

  // With the headphones' lag, a call is heard from 0.5 to 1.7 of its three seconds. An early answer
  // comes as it ends, and a late one a tenth of a second into the next call.
  for (const [turn, hesitation] of [0, 1.8, 0, 1.8].entries()) {
    sound = sound.concat(await page.hear(3 * turn + 1.8 + hesitation - sound.length / rate));
    const call = between(sound, 3 * turn, 3 * turn + 1.8);
    assertNear(onset(call), 0.5, 0.05, "the start of the call");
    await page.answer(direction(call, onset(call)));
  }

  await page.hear(1);
  assert.deepEqual(await page.texts("h2"), ["You matched all 4 of Mira’s calls"]);
});

listeningTest("a round that's stopped falls silent, and stays so", async (page) => {
  await page.click("Follow Mira");
  await page.click("Listen");
  assert.ok(peak(await page.hear(1)) > 0.1, "the reminder is too faint");
  await page.click("Stop");
  assertSilent(between(await page.hear(8), 1.2, 8));
});

listeningTest("a new phrase cuts off the one before", async (page) => {
  await page.click("Signature phrase");
  await page.click("A rising call");
  assertSilent(between(await page.hear(3), 2.3, 3));
});

// Each test has a fresh page.
function listeningTest(title, steps) {
  test(title, () => withPage(process.env.SITE, headphones, (run) => steps(controls(run))));
}

function controls(run) {
  // The page reads the sound's clock once a frame, so each step waits for it to catch up.
  async function step(code, ...args) {
    await run(async () => {
      for (let frame = 0; frame < 3; frame++) await new Promise(requestAnimationFrame);
    });
    return run(code, ...args);
  }

  const click = (label) => step((label) => {
    const buttons = [...document.querySelectorAll("button")];
    const button = buttons.find((it) => (it.ariaLabel ?? it.textContent) === label);
    if (!button) throw new Error(`There's no button "${label}".`);
    button.click();
  }, label);

  return {
    click,
    answer: (call) => click(call === "rise" ? "Up" : "Down"),
    hear: (seconds) => step((seconds) => hear(seconds), seconds),
    texts: (css) =>
      step((css) => [...document.querySelectorAll(css)].map((it) => it.textContent), css),
  };
}

function assertNear(actual, expected, margin, what) {
  assert.ok(Math.abs(actual - expected) <= margin, `${what} is at ${actual}, and not ${expected}`);
}

function assertSilent(sound) {
  assert.ok(peak(sound) < 0.001, `there's still a sound, which peaks at ${peak(sound)}`);
}
