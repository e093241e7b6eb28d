// Plays rounds without waiting for them, for the scripts that don't listen.

// The sound's clock creeps, which keeps a round going until a test skips to a later second of it.
export const skippingClock = `{
  let skipped = 0, startedAt = 0;
  const now = () => skipped + performance.now() / 1e6;
  Object.defineProperty(AudioContext.prototype, "currentTime", { get: now });
  AudioContext.prototype.resume = async () => { startedAt = now(); };
  window.skipTo = (seconds) => { skipped += startedAt + seconds - now(); };
}`;

export async function play(page) {
  await page.click("Listen");
  await answerAll(page, "Up");
}

export async function answerAll(page, label) {
  const skipTo = (seconds) => page.run((seconds) => skipTo(seconds), seconds);
  const calls = (await page.texts(".answers li")).length;
  for (let call = 0; call < calls; call++) {
    await skipTo(5.5 + 3 * call);
    await page.click(label);
  }

  await skipTo(30);
}
