// This runs in the page, before the page's own script, and stands in for the sound card. The page
// builds its real Web Audio graph, and Chromium renders it, but only as far as a test has listened.
// So the sound's clock is exact however busy the machine is.
{
  const rate = 48000;
  const longestVisit = 150;

  // They're wireless, so the sound arrives late.
  const lag = 0.4;

  let context;

  window.AudioContext = class extends OfflineAudioContext {
    // What the page sends to its destination passes through here, where it can be read.
    #wire = new GainNode(this, { channelCount: 2, channelCountMode: "explicit" });
    #ears = [0, 1].map(() => ({
      tap: new AnalyserNode(this, { fftSize: 32768 }),
      inTheAir: new Array(lag * rate).fill(0),
    }));
    #isAwake = false;

    constructor() {
      super({ numberOfChannels: 2, length: longestVisit * rate, sampleRate: rate });
      this.#wire.connect(super.destination);
      const fork = this.#wire.connect(new ChannelSplitterNode(this, { numberOfOutputs: 2 }));
      for (const [channel, { tap }] of this.#ears.entries()) fork.connect(tap, channel);
      context = this;
    }

    get destination() { return this.#wire; }

    get outputLatency() { return lag; }

    // As on a phone, nothing plays until the page asks.
    async resume() { this.#isAwake = true; }

    // This is what the browser does for a phone call.
    interrupt() { this.#isAwake = false; }

    async nextSamples(count) {
      if (!this.#isAwake) return this.#ears.map(() => new Array(count).fill(0));

      // The pause is rounded up to a block of samples, so this asks for it a little early.
      const paused = this.suspend(this.currentTime + (count - 0.5) / rate);
      if (this.currentTime === 0) this.startRendering(); else super.resume();
      await paused;
      return this.#ears.map(({ tap, inTheAir }) => {
        const latest = new Float32Array(tap.fftSize);
        tap.getFloatTimeDomainData(latest);
        inTheAir.push(...latest.slice(-count));
        return inTheAir.splice(0, count);
      });
    }
  };

  // Frames keep the listener's time too. Otherwise the sound would seem to be suspended whenever a
  // test paused to think.
  let secondsPassed = 0;
  const requestFrame = window.requestAnimationFrame;
  window.requestAnimationFrame = (draw) => requestFrame(() => draw(1000 * secondsPassed));

  window.suspendSound = () => context.interrupt();

  // Lets time pass, in fifths of a second, and returns the samples that reached the left ear and
  // the right.
  window.hearEachEar = async (seconds) => {
    const pieces = [];
    while (pieces.length < Math.round(seconds * 5)) {
      pieces.push(await context.nextSamples(rate / 5));
      secondsPassed += 1 / 5;
    }

    return [0, 1].map((ear) => pieces.flatMap((piece) => piece[ear]));
  };

  // The same, with the two ears mixed.
  window.hear = async (seconds) => {
    const [left, right] = await hearEachEar(seconds);
    return left.map((sample, at) => (sample + right[at]) / 2);
  };
}
