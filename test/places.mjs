#!/usr/bin/env node
// Listens to the built page with each ear, to hear where its voices come from.
import { decibels, energy, lean } from "./ear.mjs";
import { assertNear, listeningTest } from "./listener.mjs";

// For each stall, the left ear's level less the right's.
const stalls = { Bruno: 12, Mira: 6, Tomas: 0, Odile: -6, Kofi: -12 };

listeningTest("the switch moves each vendor to their stall, at the same power", async (page) => {
  async function meet(name) {
    await page.click(`Meet ${name}`);
    const ears = await page.hearEachEar(4);
    return { lean: lean(ears), power: decibels(energy(ears.flat())) };
  }

  const inTheMiddle = {};
  for (const name of Object.keys(stalls)) inTheMiddle[name] = await meet(name);
  await page.flipSwitch();
  for (const [name, expected] of Object.entries(stalls)) {
    const atTheStall = await meet(name);
    assertNear(inTheMiddle[name].lean, 0, 1, `${name}’s lean in the middle`);
    assertNear(atTheStall.lean, expected, 1, `${name}’s lean`);
    assertNear(atTheStall.power, inTheMiddle[name].power, 1, `${name}’s power`);
  }
});
