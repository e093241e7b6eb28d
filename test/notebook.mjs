#!/usr/bin/env node
// Fills Chromium's real storage with mornings, which makes the largest notebook that there can be.
import assert from "node:assert/strict";
import { keys, oldSave, pageTest } from "./page.mjs";

const entry = JSON.parse(await oldSave("entry"));
const { walked } = entry.morning;
const atNoon = { ...entry.morning, id: "today", walked: walked.slice(0, 8), score: walked[8] };
const notSaving = "This browser isn't saving your mornings.";

const title = "a full notebook opens, holds one more morning, and saves it once there's room";
pageTest(title, "", async (page, _browser, context) => {
  async function timed(name, step) {
    const start = performance.now();
    await step();
    await page.runNow(() => new Promise((done) => requestAnimationFrame(() => setTimeout(done))));
    context.diagnostic(`${name}: ${Math.round(performance.now() - start)} ms`);
  }

  const press = (label) => timed(label, () => page.click(label));

  await press("Follow Mira");
  await page.store(keys.morning, JSON.stringify(atNoon));
  const count = await page.run(fillWithEntries, entry, await page.fullKey(keys.entryPrefix));
  context.diagnostic(`${count} mornings fit`);
  assert.ok(count > 500, `only ${count} mornings fit`);

  await timed("Opening", page.reload);
  for (const label of ["Walk on", "Notebook"]) await press(label);
  assert.deepEqual(await page.texts(".alert"), [notSaving]);
  assert.deepEqual(await page.texts(".pool .figure"), ["70 of 80", "60 of 80", "55 of 80"]);

  await page.run(() => document.querySelector("tbody tr:last-child button:last-child").click());
  await press("Yes, remove it");
  assert.deepEqual(await page.texts(".alert"), []);
  await timed("Opening", page.reload);
  await press("Notebook");
  assert.match((await page.texts(".mornings"))[0], new RegExp(`of ${count.toLocaleString("en")}`));

  for (const label of ["Back", "Follow Mira", "Choose another vendor"]) await press(label);
  for (const label of ["Notebook", "Empty the notebook", "Yes, empty it"]) await press(label);
  await timed("Opening", page.reload);
  assert.ok(!(await page.texts("button")).includes("Notebook"));
});

// Saves as many entries as will fit, and returns how many did.
function fillWithEntries(entry, prefix) {
  for (let count = 0; ; count++) {
    const id = crypto.randomUUID();
    const text = JSON.stringify({ ...entry, number: count, morning: { ...entry.morning, id } });
    try {
      localStorage.setItem(prefix + id, text);
    } catch {
      return count;
    }
  }
}
