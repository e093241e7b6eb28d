#!/usr/bin/env node
// Looks at the built page's pixels with forced colors, which a page test can't turn on.
import assert from "node:assert/strict";
import { describe } from "node:test";
import { keys, oldSave, pageTest } from "./page.mjs";

const { morning } = JSON.parse(await oldSave("entry"));

// Kofi's morning, at a noon score that has a possible slip, a wrong answer and a missed call. In the
// round before it he has a clear slip.
const [eleven, noon] = morning.walked.slice(7).map((round) => {
  const [own, ...rivals] = round.parts.map((it) => it.calls);
  return { round, own, rivals };
});
const differences = (calls) => calls.filter((call, at) => call !== eleven.own[at]).length;
eleven.round.answers = eleven.rivals.find((calls) => differences(calls) >= 4);
const lure = noon.rivals.find((calls) => calls[0] !== noon.own[0] && calls[2] !== noon.own[2]);
const wrong = noon.own[6] === "rise" ? "fall" : "rise";
noon.round.answers = [...lure.slice(0, 3), noon.own[3], null, noon.own[5], wrong, noon.own[7]];

function atScore(hour) {
  return { ...morning, walked: morning.walked.slice(0, hour), score: morning.walked[hour] };
}

for (const ground of ["black", "white"]) {
  pageTest(`on ${ground}, the thread, followed calls, slips and bars all show`, "", async (page) => {
    await begin(page);
    await force(page, ground);
    const assertShows = async (css, part = "") => {
      const contrast = await contrastOf(page, css, `${css}${part} { opacity: 0 !important }`);
      assert.ok(contrast >= 3, `${css}${part} has a contrast of only ${contrast}`);
    };

    await openAt(page, atScore(7));
    assert.match((await page.texts("hgroup p"))[0], /^Your answers slipped/);
    await assertShows(".thread");
    assert.ok(await contrastWithout(page, ".call", "followed") >= 3, "followed calls aren’t marked");
    await page.runNow(() => document.querySelector("[aria-pressed]").ariaPressed = "true");
    await page.runNow(() => Promise.all(document.getAnimations().map((it) => it.finished)));
    await assertShows("[aria-pressed=true] svg");

    await openAt(page, atScore(8));
    assert.match((await page.texts("hgroup p"))[0], /^Your answers may have slipped/);
    await assertShows(".thread.possible");
    for (const css of [".call", ".mark"]) {
      assert.ok(await contrastWithout(page, css, "possible") >= 1.5, `${css} looks like a clear slip`);
    }

    await page.click("Walk on");
    for (const row of [1, 2, 3]) await assertShows(`.finding:nth-of-type(${row}) .bar div`);
    const legend = await page.texts(".legend li");
    for (const at of legend.keys()) await assertShows(`.legend li:nth-child(${at + 1})`, "::before");
  });
}

const drawings = {
  "a clear slip's score": [".score", atScore(7)],
  "a possible slip's score": [".score", atScore(8)],
  "the summary": [".panels", atScore(8), "Walk on"],
  "a briefing": [".hours, .scales", atScore(7), "Walk on"],
};

// Whatever can be seen ordinarily has to be seen with forced colors: each kind of element, what's
// drawn before and after it, and each class that changes its look.
describe("forced colors hide nothing", { concurrency: 2 }, () => {
  for (const [name, [roots, played, press]] of Object.entries(drawings)) {
    pageTest(`in ${name}`, "", async (page) => {
      await begin(page);
      await openAt(page, played);
      if (press) await page.click(press);
      const { kinds, classes } = await page.run(listParts, roots);
      const parts = [
        ...kinds.map(([css, part]) =>
          [css + part, () => contrastOf(page, css, `${css}${part} { opacity: 0 !important }`)]),
        ...classes.map(([css, name]) => [`${name} on ${css}`, () => contrastWithout(page, css, name)]),
      ];

      const needed = [], hidden = [];
      for (const [, measure] of parts) needed.push(Math.min(await measure(), 1.5));
      for (const ground of ["black", "white"]) {
        await force(page, ground);
        for (const [at, [part, measure]] of parts.entries()) {
          if (needed[at] > 1.2 && await measure() < needed[at]) hidden.push(`${part}, on ${ground}`);
        }
      }

      assert.deepEqual(hidden, []);
    });
  }
});

// An element's kind is its tag and classes, or without classes its tag and its parent's kind.
function listParts(roots) {
  const kindOf = (it) => it.classList.length > 0
    ? [it.localName, ...it.classList].join(".")
    : `${kindOf(it.parentElement)} > ${it.localName}`;
  const [kinds, classes] = [new Map(), new Map()];
  for (const it of document.querySelectorAll(`:is(${roots}) :not(.portrait *, .sr-only, svg svg)`)) {
    if (!it.checkVisibility()) continue;
    const parts = ["::before", "::after"].filter((part) => getComputedStyle(it, part).content !== "none");

    // Anything else that has children is seen by them.
    if (it.children.length === 0) parts.push("");
    for (const part of parts) kinds.set(kindOf(it) + part, [kindOf(it), part]);
    for (const name of it.classList) classes.set(it.localName + name, [it.localName, name]);
  }

  return { kinds: [...kinds.values()], classes: [...classes.values()] };
}

// Makes the window tall enough for any drawing, and has the page save a morning to be replaced.
async function begin(page) {
  const window = { width: 1000, height: 1100, deviceScaleFactor: 1, mobile: false };
  await page.send("Emulation.setDeviceMetricsOverride", window);
  await page.click("Follow Mira");
}

async function openAt(page, played) {
  await page.store(keys.morning, JSON.stringify(played));
  await page.reload();
}

// The ground is "black", "white", or null for the page's own colors.
function force(page, ground) {
  return page.send("Emulation.setEmulatedMedia", { features: [
    { name: "forced-colors", value: ground ? "active" : "none" },
    { name: "prefers-color-scheme", value: ground === "black" ? "dark" : "light" },
  ] });
}

// What red, green and blue each add to it.
const brightness = [0.2126, 0.7152, 0.0722];

// How much this rule changes the look of what `css` matches.
function contrastOf(page, css, rule) {
  return compare(page, css, [brightness], (rule) => {
    const sheet = new CSSStyleSheet();
    sheet.replaceSync(rule);
    document.adoptedStyleSheets.push(sheet);
    window.undo = () => document.adoptedStyleSheets.pop();
  }, rule);
}

// How much it changes to take this class away. Two vendors' colors can be equally bright, so they're
// compared in whichever of red, green and blue they differ most.
function contrastWithout(page, css, name) {
  const sights = name.startsWith("vendor-") ? [[1, 0, 0], [0, 1, 0], [0, 0, 1]] : [brightness];
  return compare(page, `${css}.${name}`, sights, (css, name) => {
    const found = [...document.querySelectorAll(`${css}.${name}`)];
    for (const it of found) it.classList.remove(name);
    window.undo = () => found.forEach((it) => it.classList.add(name));
  }, css, name);
}

// Takes pictures before and after a change, and gives the WCAG contrast that at least 12 pixels
// have with what they were.
async function compare(page, css, sights, change, ...args) {
  const clip = await page.runNow((css) => {
    const boxes = [...document.querySelectorAll(css)].map((it) => it.getBoundingClientRect());
    const [x, y] = ["left", "top"].map((side) => Math.min(...boxes.map((it) => it[side])) - 4);
    const [right, bottom] = ["right", "bottom"].map((side) => Math.max(...boxes.map((it) => it[side])) + 4);
    return { x: x + scrollX, y: y + scrollY, width: right - x, height: bottom - y, scale: 1 };
  }, css);
  const options = { clip, optimizeForSpeed: true };
  const picture = async () => (await page.send("Page.captureScreenshot", options)).data;
  const before = await picture();
  await page.runNow(change, ...args);
  const after = await picture();
  await page.runNow(() => { undo(); });
  return page.runNow(contrastBetween, sights, before, after);
}

async function contrastBetween(sights, ...pictures) {
  const [before, after] = await Promise.all(pictures.map(async (base64) => {
    const bytes = Uint8Array.from(atob(base64), (it) => it.charCodeAt(0));
    const image = await createImageBitmap(new Blob([bytes]));
    const canvas = new OffscreenCanvas(image.width, image.height).getContext("2d");
    canvas.drawImage(image, 0, 0);
    return canvas.getImageData(0, 0, image.width, image.height).data;
  }));
  const linear = (byte) => byte <= 10 ? byte / 3295 : ((byte / 255 + 0.055) / 1.055) ** 2.4;
  const light = (pixels, at, weights) =>
    weights.reduce((sum, weight, channel) => sum + weight * linear(pixels[at + channel]), 0.05);
  const ratios = [];
  for (let at = 0; at < before.length; at += 4) {
    if ([0, 1, 2].every((channel) => before[at + channel] === after[at + channel])) continue;
    const changes = sights.map((weights) => light(before, at, weights) / light(after, at, weights));
    ratios.push(Math.max(...changes, ...changes.map((it) => 1 / it)));
  }

  return ratios.sort((a, b) => b - a)[11] ?? 1;
}
