#!/usr/bin/env node
// Fills Chromium's real storage. Unlike a page test's, it then still takes a save that's no longer
// than what it replaces.
import assert from "node:assert/strict";
import { keys, oldSave, pageTest } from "./page.mjs";
import { play, skippingClock } from "./skipping.mjs";

const entry = JSON.parse(await oldSave("entry"));
const { walked } = entry.morning;
const atNoon = { ...entry.morning, id: "today", walked: walked.slice(0, 8), score: walked[8] };
const notSaving = "This browser isn't saving your mornings.";

const largest = "a full notebook opens, holds one more morning, and saves it once there's room";
pageTest(largest, "", async (page, _browser, context) => {
  async function timed(name, step) {
    const start = performance.now();
    await step();
    await page.runNow(() => new Promise((done) => requestAnimationFrame(() => setTimeout(done))));
    context.diagnostic(`${name}: ${Math.round(performance.now() - start)} ms`);
  }

  const press = (label) => timed(label, () => page.click(label));

  await press("Follow Mira");
  await page.store(keys.morning, JSON.stringify(atNoon));
  const count = await page.run(fillWithEntries, entry, await page.fullKey(keys.entryPrefix));
  context.diagnostic(`${count} mornings fit`);
  assert.ok(count > 500, `only ${count} mornings fit`);

  await timed("Opening", page.reload);
  for (const label of ["Walk on", "Notebook"]) await press(label);
  assert.deepEqual(await page.texts(".alert"), [notSaving]);
  assert.deepEqual(await page.texts(".pool .figure"), ["70 of 80", "60 of 80", "55 of 80"]);

  await page.run(() => document.querySelector("tbody tr:last-child button:last-child").click());
  await press("Yes, remove it");
  assert.deepEqual(await page.texts(".alert"), []);
  await timed("Opening", page.reload);
  await press("Notebook");
  assert.match((await page.texts(".mornings"))[0], new RegExp(`of ${count.toLocaleString("en")}`));

  for (const label of ["Back", "Follow Mira", "Choose another vendor"]) await press(label);
  for (const label of ["Notebook", "Empty the notebook", "Yes, empty it"]) await press(label);
  await timed("Opening", page.reload);
  assert.ok(!(await page.texts("button")).includes("Notebook"));
});

const spared = "a new morning that would fit isn't saved over one whose entry was refused";
pageTest(spared, skippingClock, async (page) => {
  await page.click("Follow Mira");
  await page.store(keys.morning, JSON.stringify(atNoon));
  await page.reload();
  const noonsScore = await page.texts("main");
  await page.run(fillToLastByte);

  for (const label of ["Walk on", "Follow someone else", "Meet Bruno", "Follow Bruno"]) {
    await page.click(label);
  }

  await play(page);
  assert.match((await page.texts("h2"))[0], /^You matched \d of Bruno’s 4 calls$/);
  assert.deepEqual(await page.texts(".alert"), [notSaving]);
  await page.reloadAndSayYes();
  assert.deepEqual(await page.texts("main"), noonsScore);
  assert.deepEqual(await page.texts(".hours [aria-current=true]"), ["12:00"]);
  assert.deepEqual(JSON.parse(await page.stored(keys.morning)), atNoon);
});

function fillToLastByte() {
  let filler = "";
  for (let size = 2 ** 23; size >= 1; size /= 2) {
    const longer = filler + "x".repeat(size);
    try {
      localStorage.setItem("filler", longer);
      filler = longer;
    } catch {
      // The next piece is half as long.
    }
  }
}

// Saves as many entries as will fit, and returns how many did.
function fillWithEntries(entry, prefix) {
  for (let count = 0; ; count++) {
    const id = crypto.randomUUID();
    const text = JSON.stringify({ ...entry, number: count, morning: { ...entry.morning, id } });
    try {
      localStorage.setItem(prefix + id, text);
    } catch {
      return count;
    }
  }
}
