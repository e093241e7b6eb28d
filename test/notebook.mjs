#!/usr/bin/env node
// Fills Chromium's real storage with mornings, which makes the largest notebook that there can be.
import assert from "node:assert/strict";
import { readFile } from "node:fs/promises";
import { test } from "node:test";
import { withPage } from "./chromium.mjs";

const sample = new URL("../site/src/rules/saved_entry.json", import.meta.url);
const entry = JSON.parse(await readFile(sample, "utf8"));

test("a full notebook opens, holds one more morning, and saves it once there's room", (context) =>
  withPage(process.env.SITE, "", async (run, reload) => {
    async function timed(name, step) {
      const start = performance.now();
      await step();
      await run(() => new Promise((done) => requestAnimationFrame(() => setTimeout(done))));
      context.diagnostic(`${name}: ${Math.round(performance.now() - start)} ms`);
    }

    const click = (label) => timed(label, () => run((label) => {
      [...document.querySelectorAll("button")].find((it) => it.textContent === label).click();
    }, label));
    const texts = (css) =>
      run((css) => [...document.querySelectorAll(css)].map((it) => it.textContent), css);

    await click("Follow Mira");
    const count = await run(fillStorage, entry);
    context.diagnostic(`${count} mornings fit`);
    assert.ok(count > 500, `only ${count} mornings fit`);

    await timed("Opening", reload);
    for (const label of ["Walk on", "Notebook"]) await click(label);
    assert.deepEqual(await texts(".alert"), ["This browser isn't saving your mornings."]);
    assert.deepEqual(await texts(".pool .figure"), ["70 of 80", "60 of 80", "55 of 80"]);

    await run(() => document.querySelector("tbody tr:last-child button:last-child").click());
    await click("Yes, remove it");
    assert.deepEqual(await texts(".alert"), []);
    await timed("Opening", reload);
    await click("Notebook");
    assert.match((await texts(".mornings"))[0], new RegExp(`of ${count.toLocaleString("en")}`));

    for (const label of ["Back", "Follow Mira", "Choose another vendor"]) await click(label);
    for (const label of ["Notebook", "Empty the notebook", "Yes, empty it"]) await click(label);
    await timed("Opening", reload);
    assert.ok(!(await texts("button")).includes("Notebook"));
  }));

// Saves a morning at noon's score, and then as many entries as will fit. Returns how many did.
function fillStorage(entry) {
  // Stet puts a prefix of its own on the page's keys.
  const keyPrefix = Object.keys(localStorage).find((it) => it.endsWith("/morning")).slice(0, -7);
  const { walked } = entry.morning;
  const atNoon = { ...entry.morning, id: "today", walked: walked.slice(0, 8), score: walked[8] };
  localStorage.setItem(`${keyPrefix}morning`, JSON.stringify(atNoon));
  for (let count = 0; ; count++) {
    const id = crypto.randomUUID();
    const text = JSON.stringify({ ...entry, number: count, morning: { ...entry.morning, id } });
    try {
      localStorage.setItem(`${keyPrefix}notebook/${id}`, text);
    } catch {
      return count;
    }
  }
}
