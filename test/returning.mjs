#!/usr/bin/env node
// Comes back to the built page, and plays it in two windows at once, as only a real browser can.
import assert from "node:assert/strict";
import { setTimeout as sleep } from "node:timers/promises";
import { keys, pageTest } from "./page.mjs";
import { answerAll, play, skippingClock } from "./skipping.mjs";

const prelude = `${skippingClock}
  addEventListener("pageshow", (event) => { window.wasCached = event.persisted; });`;

pageTest("Back shows the latest score in silence, and walking on keeps it", prelude, async (page) => {
  await page.click("Follow Mira");
  await play(page);
  await leaveAndReturn(page);
  for (let hour = 1; hour < 3; hour++) {
    await page.click("Walk on");
    await play(page);
  }

  const [score, before] = [await page.texts("main"), await savedMorning(page)];
  await backTwice(page);
  await assertShows(page, "main", score, 2);
  assert.deepEqual(await page.texts(".stall.singing, [aria-pressed=true]"), []);
  await page.click("Walk on");
  await page.reload();
  assert.deepEqual(await page.texts(".hours [aria-current=true]"), ["8:30"]);
  assert.deepEqual((await savedMorning(page)).walked, [...before.walked, before.score]);
});

for (const walksOn of [true, false]) {
  const outcome = walksOn ? "is dropped if the first has walked on" : "replaces the first's score";
  pageTest(`of two tries at once, the second ${outcome}`, prelude, async (first, browser) => {
    const second = await browser.openTab();
    await first.click("Follow Mira");
    await play(first);
    await first.click("Walk on");
    await assertShows(second, "h2", ["A second stall opens"], 2);
    for (const page of [first, second]) await page.click("Listen");
    await answerAll(first, "Up");
    if (walksOn) await first.click("Walk on");
    assert.deepEqual(await second.texts("h2"), ["Does Mira go up or down?"]);
    await answerAll(second, "Down");

    // The first tab's view of storage may lag behind the second's save.
    const { walked, score } = await savedMorning(second);
    const notice = "That try wasn't kept, because your morning moved on in another tab.";
    assert.deepEqual(await second.texts(".alert"), walksOn ? [notice] : []);
    assert.deepEqual((walked[1] ?? score).answers, Array(8).fill(walksOn ? "rise" : "fall"));
    await assertShows(first, "hgroup", await second.texts("hgroup"), 2);
  });
}

pageTest("after a crash the page shows the latest morning", prelude, async (page, browser) => {
  for (const label of ["Meet Kofi", "Follow Kofi"]) await page.click(label);
  await play(page);
  await page.click("Walk on");
  await play(page);
  const score = await page.texts("main");
  page = await crash(browser, 3);
  await assertShows(page, "main", score, 5);

  for (let hour = 2; hour < 9; hour++) {
    await page.click("Walk on");
    await play(page);
  }

  await page.click("Walk on");
  page = await crash(browser, 3);
  await assertShows(page, "h2, .actions:last-of-type button", [
    "Whose voice will you follow?", "Build your own crowd", "Notebook", "Follow Mira",
  ], 5);
  await page.click("Notebook");
  assert.deepEqual(await page.texts("tbody td:nth-child(2)"), ["Kofi"]);
});

for (const mishap of ["a crash", "Back"]) {
  pageTest(`after ${mishap} the workshop has the latest crowd`, prelude, async (page, browser) => {
    for (const label of ["Build your own crowd", "Close a stall"]) await page.click(label);
    if (mishap === "Back") {
      await leaveAndReturn(page);
      await page.click("Build your own crowd");
    } else {
      await sleep(6000);
    }

    for (let count = 0; count < 3; count++) await page.click("Open a stall");
    await page.slide("Bruno’s pitch", 4);
    await page.slide("Kofi’s vowel", 4);
    const tuned = await page.texts(".singers strong");
    if (mishap === "Back") {
      await backTwice(page);
    } else {
      page = await crash(browser, 2);
      await sleep(5000);
      await page.click("Build your own crowd");
    }

    await assertShows(page, ".singers strong", tuned, 2);
    await page.slide("Bruno’s pace", 0);
    await page.reload();
    await page.click("Build your own crowd");
    assert.deepEqual(await page.texts(".singers strong"), tuned.with(5, "drawling"));
  });
}

async function crash(browser, afterSeconds) {
  await sleep(1000 * afterSeconds);
  await browser.killAndReopen();
  return browser.openTab();
}

// The cache won't keep a page that holds a lock, as Stet does for a moment after a save.
async function leaveAndReturn(page) {
  do await sleep(500); while (await page.run(async () => (await navigator.locks.query()).held.length));
  await page.leave();
  await page.visit();
}

async function backTwice(page) {
  await page.back();
  await page.back();
  assert.ok(await page.run(() => window.wasCached), "the page wasn’t in the back/forward cache");
}

async function savedMorning(page) {
  return JSON.parse(await page.stored(keys.morning));
}

async function assertShows(page, css, expected, withinSeconds) {
  const deadline = performance.now() + 1000 * withinSeconds;
  while (performance.now() < deadline && `${await page.texts(css)}` !== `${expected}`) {
    await sleep(100);
  }

  assert.deepEqual(await page.texts(css), expected);
}
