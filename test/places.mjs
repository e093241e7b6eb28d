#!/usr/bin/env node
// Listens to the built page with each ear, to hear where its voices come from.
import assert from "node:assert/strict";
import {
  between, decibels, energy, hertzAt, lean, mixed, onset, peak, spectrum, strength, unmix,
} from "./ear.mjs";
import { assertNear, castTheCrowd, casting, learnCalls, listeningTest } from "./listener.mjs";
import { keys, oldSave } from "./page.mjs";

// For each stall, the left ear's level less the right's.
const stalls = { Bruno: 12, Mira: 6, Tomas: 0, Odile: -6, Kofi: -12 };

listeningTest("the switch moves each vendor to their stall, at the same power", async (page) => {
  async function meet(name) {
    await page.click(`Meet ${name}`);
    const ears = await page.hearEachEar(4);
    return { lean: lean(ears), power: decibels(energy(ears.flat())) };
  }

  const inTheMiddle = {};
  for (const name of Object.keys(stalls)) inTheMiddle[name] = await meet(name);
  await page.flipSwitch();
  for (const [name, expected] of Object.entries(stalls)) {
    const atTheStall = await meet(name);
    assertNear(inTheMiddle[name].lean, 0, 1, `${name}’s lean in the middle`);
    assertNear(atTheStall.lean, expected, 1, `${name}’s lean`);
    assertNear(atTheStall.power, inTheMiddle[name].power, 1, `${name}’s power`);
  }
});

listeningTest("two voices keep their stalls up close, and after a reload", async (page) => {
  await page.flipSwitch();
  for (const label of ["Meet Kofi", "Follow Kofi", "Listen"]) await page.click(label);
  await page.letPass(17);
  for (const label of ["Walk on", "Listen"]) await page.click(label);
  assertNear(lean(await page.hearEachEar(4)), stalls.Kofi, 1, "the reminder’s lean");
  const inTheRound = await hearDuet(page);
  await page.letPass(25 - inTheRound.seconds);

  await page.reload();
  await page.click("Kofi up close");
  const upClose = await hearDuet(page);
  assertNear(upClose.Kofi - inTheRound.Kofi, 0, 1, "Kofi’s power up close");
  assertNear(upClose.Bruno - inTheRound.Bruno, decibels(0.15 ** 2), 1, "Bruno’s power behind him");
});

// Listens until each of Kofi and Bruno has opened a turn, and so been heard alone. It checks their
// places, and returns their power. Bruno has the high voice here.
async function hearDuet(page) {
  const heard = { seconds: 0 };
  while (!("Kofi" in heard && "Bruno" in heard)) {
    const ears = opening(await page.hearEachEar(3));
    const name = hertzAt(mixed(ears), 0.07) > 240 ? "Bruno" : "Kofi";
    assertNear(lean(ears), stalls[name], 1, `${name}’s lean`);
    heard[name] = decibels(energy(ears.flat()));
    heard.seconds += 3;
  }

  return heard;
}

listeningTest("an old noon replays in the middle, and a new try doesn't clip", async (page) => {
  await page.flipSwitch();
  await page.store(keys.morning, await oldSave("morning"));
  await page.reload();
  await page.click("Replay");
  assertNear(lean(opening(await page.hearEachEar(3))), 0, 1, "the replay’s lean");

  await page.click("Try new calls");
  assertNear(lean(await page.hearEachEar(4)), stalls.Odile, 1, "the reminder’s lean");
  const openers = new Set();
  for (let turn = 0; turn < 8; turn++) {
    const ears = await page.hearEachEar(3);
    assert.ok(peak(ears.flat()) < 1, `the chorus clips, at ${peak(ears.flat())}`);
    const heard = lean(opening(ears));
    openers.add(Object.keys(stalls).find((name) => Math.abs(stalls[name] - heard) <= 1));
  }

  assert.ok(!openers.has(undefined) && openers.size >= 3, `turns began at ${[...openers]}`);
});

listeningTest("in a crowd, each stall keeps its place whatever voice it's given", async (page) => {
  const known = {};
  for (const [name, voice] of Object.entries(casting)) known[name] = await learnCalls(page, voice);
  await castTheCrowd(page);
  for (const isOn of [true, false]) {
    await page.flipSwitch();
    await page.click("Listen");
    await page.letPass(4);
    for (let turn = 0; turn < 2; turn++) {
      for (const [name, heard] of await hearLeans(page, known)) {
        assertNear(heard, isOn ? stalls[name] : 0, 1, `${name}’s lean`);
      }
    }

    await page.click("Stop");
  }
});

// These two voices press hardest on the limiter, and most of all when Bruno sings them beside Mira.
listeningTest("the limiter doesn't take the power from a deep, racing voice", async (page) => {
  async function hearFirstTurn() {
    await page.reload();
    for (const label of ["Build your own crowd", "Listen"]) await page.click(label);
    await page.letPass(4);
    const ears = await page.hearEachEar(3);
    await page.click("Stop");
    await page.flipSwitch();
    return decibels(energy(ears.flat()));
  }

  for (const label of ["Build your own crowd", "Close a stall"]) await page.click(label);
  for (const vowel of [0, 4]) {
    for (const [trait, step] of Object.entries({ pitch: 0, vowel, pace: 4 })) {
      await page.slide(`Bruno’s ${trait}`, step);
    }

    const inTheMiddle = await hearFirstTurn();
    assertNear(await hearFirstTurn(), inTheMiddle, 1, "the power at the stalls");
  }
});

// Picks each vendor's call out of the next three seconds, and says where it came from.
async function hearLeans(page, known) {
  const ears = await page.hearEachEar(3);
  assert.ok(peak(ears.flat()) < 1, `the chorus clips, at ${peak(ears.flat())}`);
  const mixture = spectrum(between(mixed(ears), 0, 2.6));
  const sung = Object.values(known).map(({ rise, fall }) =>
    strength(rise, mixture) > strength(fall, mixture) ? rise : fall);
  const levels = unmix(sung, ears.map((ear) => between(ear, 0, 2.6)));
  return Object.keys(known).map((name, at) => [name, lean(levels[at].map((level) => [level]))]);
}

// The start of a turn, before a second voice has come in.
function opening(ears) {
  const start = onset(mixed(ears));
  return ears.map((ear) => between(ear, start, start + 0.15));
}
