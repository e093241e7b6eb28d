// How every script opens the built page, presses its controls and reaches its storage.
import { readFile } from "node:fs/promises";
import { test } from "node:test";
import { withBrowser } from "./chromium.mjs";

// The scripts can't import site/src/keys.tests, so this is their one spelling of the keys.
export const keys = {
  morning: "one-voice/morning",
  placement: "one-voice/placement",
  entryPrefix: "one-voice/notebook/",
};

// Each test has a new browser, in which `prelude` runs before the page's own script. The steps are
// given the page, the browser, and the test's context.
export function pageTest(title, prelude, steps) {
  test(title, (context) => withBrowser(process.env.SITE, prelude, async (browser) => {
    const openTab = async () => withControls(await browser.openTab());
    await steps(await openTab(), { ...browser, openTab }, context);
  }));
}

// The text that an earlier version of the page saved for an "entry" or a "morning".
export function oldSave(kind) {
  return readFile(new URL(`../site/src/rules/saved_${kind}.json`, import.meta.url), "utf8");
}

function withControls(tab) {
  // The page reads the sound's clock once a frame, so each step waits for it to catch up.
  async function step(code, ...args) {
    await tab.run(async () => {
      for (let frame = 0; frame < 3; frame++) await new Promise(requestAnimationFrame);
    });
    return tab.run(code, ...args);
  }

  const click = (label) => step((label) => {
    const buttons = [...document.querySelectorAll("button")];
    const button = buttons.find((it) => (it.ariaLabel ?? it.textContent) === label);
    if (!button) throw new Error(`There's no button "${label}".`);
    button.click();
  }, label);

  const slide = (label, value) => step((label, value) => {
    const slider = document.querySelector(`[aria-label="${label}"]`);
    slider.value = value;
    slider.dispatchEvent(new Event("input", { bubbles: true }));
  }, label, value);

  // Stet puts a prefix of its own on the keys. The page has to have saved something to show it.
  const fullKey = (key) => step((key, known) => {
    for (const stored of Object.keys(localStorage)) {
      const ending = known.find((it) => stored.endsWith(it));
      if (ending) return stored.slice(0, -ending.length) + key;
    }

    throw new Error("The page has saved neither a morning nor the switch.");
  }, key, [keys.morning, keys.placement]);

  return {
    ...tab,
    run: step,
    runNow: tab.run,
    click,
    slide,
    flipSwitch: () => step(() => document.querySelector("[role=switch]").click()),
    texts: (css) =>
      step((css) => [...document.querySelectorAll(css)].map((it) => it.textContent), css),
    fullKey,
    stored: async (key) => tab.run((key) => localStorage.getItem(key), await fullKey(key)),
    store: async (key, text) =>
      tab.run((key, text) => localStorage.setItem(key, text), await fullKey(key), text),
  };
}
