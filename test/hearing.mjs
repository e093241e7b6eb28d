#!/usr/bin/env node
// Plays the built page by ear. A page test can't hear Web Audio, so these tests record what the
// page sends to the headphones, and know nothing but that and the screen.
import assert from "node:assert/strict";
import { between, direction, hertzAt, onset, peak, rate, spectrum, strength } from "./ear.mjs";
import { assertNear, castTheCrowd, casting, learnCalls, listeningTest } from "./listener.mjs";

listeningTest("a vendor is heard at their own pitch, and then falls silent", async (page) => {
  // A rise runs from two and a half semitones under the voice's pitch to as far over it.
  for (const [name, first, last] of [["Bruno", 142.6, 190.4], ["Mira", 226.4, 302.3]]) {
    await page.click(`Meet ${name}`);
    assert.ok(peak(await page.hear(4)) > 0.1, `${name}’s signature is too faint`);
    await page.click("A rising call");
    const sound = await page.hear(3);
    assertNear(hertzAt(sound, onset(sound) + 0.07), first, first * 0.03, "the first note");
    assertNear(hertzAt(sound, onset(sound) + 1.1), last, last * 0.03, "the last note");
    const echo = peak(between(sound, onset(sound) + 1.2, 3)) / peak(sound);
    assert.ok(echo < 0.1, `the echo would blur the syllables, at ${echo} of their level`);
    assertSilent(between(sound, 2.5, 3));
  }
});

listeningTest("the first round can be won by ear, with early or late answers", async (page) => {
  await page.click("Follow Mira");
  await page.click("Listen");
  assert.ok(peak(await page.hear(4)) > 0.1, "the reminder is too faint");
  let sound = [];

  // With the headphones' lag, a call is heard from 0.5 to 1.7 of its three seconds. An early answer
  // comes as it ends, and a late one a tenth of a second into the next call.
  for (const [turn, hesitation] of [0, 1.8, 0, 1.8].entries()) {
    sound = sound.concat(await page.hear(3 * turn + 1.8 + hesitation - sound.length / rate));
    const call = between(sound, 3 * turn, 3 * turn + 1.8);
    assertNear(onset(call), 0.5, 0.05, "the start of the call");
    await page.answer(direction(call, onset(call)));
  }

  await page.hear(1);
  assert.deepEqual(await page.texts("h2"), ["You matched all 4 of Mira’s calls"]);
});

listeningTest("a round that's stopped falls silent, and stays so", async (page) => {
  await page.click("Follow Mira");
  await page.click("Listen");
  assert.ok(peak(await page.hear(1)) > 0.1, "the reminder is too faint");
  await page.click("Stop");
  assertSilent(between(await page.hear(8), 1.2, 8));
});

listeningTest("suspended sound cuts a round short, and Listen brings it back", async (page) => {
  await page.click("Follow Mira");
  await page.click("Listen");
  await page.hear(8.4);
  assert.deepEqual(await page.texts("hgroup p"), ["Call 2 of 4"]);
  await page.suspendSound();
  assertSilent(await page.hear(2));
  assert.deepEqual(await page.texts("h2"), ["The empty square"]);
  assert.deepEqual(await page.texts(".alert"), ["That round was cut short, so it doesn’t count."]);

  await page.click("Listen");
  assert.ok(peak(between(await page.hear(4), 1, 4)) > 0.1, "the sound wasn’t resumed");
  for (let turn = 0; turn < 4; turn++) {
    const call = await page.hear(3);
    await page.answer(direction(call, onset(call)));
  }

  await page.hear(1);
  assert.deepEqual(await page.texts("h2"), ["You matched all 4 of Mira’s calls"]);
});

listeningTest("a reload drops a try, and the score before it replays the same", async (page) => {
  for (const label of ["Meet Kofi", "Follow Kofi", "Listen"]) await page.click(label);
  await page.hear(4);
  const turns = [];
  while (turns.length < 4) {
    turns.push(await page.hear(3));
    await page.answer("rise");
  }

  await page.hear(1);
  const score = await page.texts("main");
  await page.click("Try new calls");
  await page.hear(11.4);
  assert.deepEqual(await page.texts("hgroup p"), ["Call 3 of 4"]);
  await page.reload();
  assert.deepEqual(await page.texts("main"), score);

  await page.click("Replay");
  for (const first of turns) {
    const again = await page.hear(3);
    assertNear(onset(again), onset(first), 0.02, "the start of the call");
    assert.equal(direction(again, onset(again)), direction(first, onset(first)));
  }
});

listeningTest("a new phrase cuts off the one before", async (page) => {
  await page.click("Signature phrase");
  await page.click("A rising call");
  assertSilent(between(await page.hear(3), 2.3, 3));
});

listeningTest("five voices sing what the score shows, and one can be up close", async (page) => {
  const known = {};
  for (const [name, voice] of Object.entries(casting)) known[name] = await learnCalls(page, voice);
  await castTheCrowd(page);
  await page.click("Listen");
  await page.hear(4);
  const turns = [];
  while (turns.length < 8) turns.push(await hearTurn(page, known));
  await page.hear(1);

  for (const name of Object.keys(casting)) {
    const written = await page.texts(`.line.vendor-${name.toLowerCase()} .call`);
    assert.deepEqual(turns.map((turn) => turn[name].call), written);
    for (const turn of turns) assertNear(turn[name].level, 1, 0.2, `${name}’s level`);
  }

  await page.click("Mira up close");
  for (const [name, { level }] of Object.entries(await hearTurn(page, known))) {
    if (name === "Mira") assertNear(level, 1, 0.2, "her level up close");
    else assertNear(level, 0.2, 0.1, `${name}’s level behind her`);
  }
});

// Picks each vendor's call out of the next three seconds, and says how loud it was.
async function hearTurn(page, known) {
  const sound = await page.hear(3);
  assert.ok(peak(sound) < 1, `the chorus clips, at ${peak(sound)}`);
  const mixture = spectrum(between(sound, 0, 2.6));
  return Object.fromEntries(Object.entries(known).map(([name, calls]) => {
    const [rise, fall] = [strength(calls.rise, mixture), strength(calls.fall, mixture)];
    return [name, { call: rise > fall ? "rise" : "fall", level: Math.max(rise, fall) }];
  }));
}

function assertSilent(sound) {
  assert.ok(peak(sound) < 0.001, `there's still a sound, which peaks at ${peak(sound)}`);
}
