// Has Chromium render the page's sound onto a tape, on a clock that only the test moves. So the
// recording is the same however slow or busy the machine is.

// This one runs in the tab, before the page's own code, and leaves `tape` there for the test.
export function clockAndTape() {
  const realTimeout = window.setTimeout.bind(window);
  const settle = () => new Promise((resolve) => realTimeout(resolve));
  const timers = new Map();
  const strikeTimes = [], refusedResumes = [];
  let nowMs = 0, lastTimer = 0, context;

  // When the sound's own clock began. It stays at 0 until then.
  let startedMs = 0;

  performance.now = () => nowMs;
  window.clearTimeout = (id) => timers.delete(id);
  window.setTimeout = (callback, ms = 0, ...args) => {
    timers.set(++lastTimer, { atMs: nowMs + Math.max(ms, 0), fire: () => callback(...args) });
    return lastTimer;
  };

  window.AudioContext = class extends OfflineAudioContext {
    constructor({ sampleRate }) {
      super(2, tape.seconds * sampleRate, sampleRate);
      context = this;
    }
    get currentTime() { return Math.max(nowMs - startedMs, 0) / 1000; }
    get state() { return tape.isSuspended ? "suspended" : "running"; }
    async resume() {
      // A browser doesn't answer a request that it won't allow, until it has allowed another.
      if (!tape.isAllowed()) return new Promise((resolve) => refusedResumes.push(resolve));
      await new Promise((resolve) => setTimeout(resolve, tape.resumeMs));
      tape.isSuspended = false;
      startedMs = Math.min(startedMs, nowMs);
      for (const resolve of refusedResumes) resolve();
    }
  };

  const { start } = AudioBufferSourceNode.prototype;
  AudioBufferSourceNode.prototype.start = function (when = 0) {
    strikeTimes.push(Math.max(when, context.currentTime));
    start.call(this, when);
  };

  window.tape = {
    seconds: 11,
    isSuspended: false,
    isAllowed: () => navigator.userActivation.hasBeenActive,
    get strikesMs() { return strikeTimes.map((time) => Math.round(startedMs + time * 1000)); },

    // Stops the sound, as a phone does for a call. It comes back this long after it's asked to.
    suspend(resumeMs) { Object.assign(tape, { isSuspended: true, resumeMs }); },

    // The sound takes this long to start for the first time, as wireless earphones may.
    startLate(ms) {
      tape.suspend(ms);
      startedMs = Infinity;
    },

    async wait(ms) {
      const endMs = nowMs + ms;
      for (;;) {
        await settle();
        const [id, timer] = [...timers].sort((a, b) => a[1].atMs - b[1].atMs)[0] ?? [];
        if (!timer || timer.atMs > endMs) break;
        timers.delete(id);
        nowMs = Math.max(nowMs, timer.atMs);
        timer.fire();
      }
      nowMs = endMs;
    },

    // Time passes, but no timer fires.
    holdUp(ms) { nowMs += ms; },

    async render() {
      const buffer = await context.startRendering();
      const encode = (samples) => new Promise((resolve) => {
        const reader = new FileReader();
        reader.onload = () => resolve(reader.result.split(",")[1]);
        reader.readAsDataURL(new Blob([samples]));
      });
      return Promise.all([0, 1].map((ear) => encode(buffer.getChannelData(ear))));
    },
  };
}

// Lets the page play for a while, and returns what each ear has heard since it was opened.
export async function recordFor(tab, ms) {
  await tab.run(`tape.wait(${ms})`);
  const ears = await tab.run("tape.render()");
  const decode = (text) => new Float32Array(new Uint8Array(Buffer.from(text, "base64")).buffer);
  return ears.map(decode);
}
