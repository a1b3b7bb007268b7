// Three ways to listen to the page. Each runs in the tab, before the page's own code.

// Leaves the real AudioContext in charge, and measures whatever is connected to its output.
export function meter() {
  let analyser;
  const { connect } = AudioNode.prototype;
  AudioNode.prototype.connect = function (target, ...rest) {
    if (target instanceof AudioDestinationNode) {
      analyser ??= new AnalyserNode(this.context, { fftSize: 32768 });
      connect.call(this, analyser);
    }
    return connect.call(this, target, ...rest);
  };

  window.hearsSoundWithin = async (seconds) => {
    const samples = new Float32Array(32768);
    for (let tick = 0; tick < seconds * 50; tick++) {
      analyser?.getFloatTimeDomainData(samples);
      if (samples.some((sample) => sample > 0.02)) return true;
      await new Promise((resolve) => setTimeout(resolve, 20));
    }
    return false;
  };
}

// Leaves the real AudioContext in charge too, and counts the notes that it has played to their end.
export function counter() {
  let count = 0;
  const { start } = AudioBufferSourceNode.prototype;
  AudioBufferSourceNode.prototype.start = function (...times) {
    this.addEventListener("ended", () => count++);
    start.apply(this, times);
  };

  // Gives a busy machine ten seconds to reach the count, and then a moment to go past it.
  window.countAfter = async (expected) => {
    const sleep = (ms) => new Promise((resolve) => setTimeout(resolve, ms));
    for (let tick = 0; tick < 500 && count < expected; tick++) await sleep(20);
    await sleep(700);
    return count;
  };
}

// Has Chromium render the page's sound into a buffer, on a clock that only the test moves. So the
// recording is the same however slow or busy the machine is.
export function recorder() {
  const realTimeout = window.setTimeout.bind(window);
  const settle = () => new Promise((resolve) => realTimeout(resolve));
  const timers = new Map();
  const strikeTimes = [], refusedResumes = [];
  let nowMs = 0, lastTimer = 0, context;

  // When the sound's own clock began. It stays at 0 until then.
  let startedMs = 0;

  performance.now = () => nowMs;
  window.clearTimeout = (id) => timers.delete(id);
  window.setTimeout = (callback, ms = 0, ...args) => {
    timers.set(++lastTimer, { atMs: nowMs + Math.max(ms, 0), fire: () => callback(...args) });
    return lastTimer;
  };

  window.AudioContext = class extends OfflineAudioContext {
    constructor({ sampleRate }) {
      super(2, tape.seconds * sampleRate, sampleRate);
      context = this;
    }
    get currentTime() { return Math.max(nowMs - startedMs, 0) / 1000; }
    get state() { return tape.isSuspended ? "suspended" : "running"; }
    async resume() {
      // A browser doesn't answer a request that it won't allow, until it has allowed another.
      if (!tape.isAllowed()) return new Promise((resolve) => refusedResumes.push(resolve));
      await new Promise((resolve) => setTimeout(resolve, tape.resumeMs));
      tape.isSuspended = false;
      startedMs = Math.min(startedMs, nowMs);
      for (const resolve of refusedResumes) resolve();
    }
  };

  const { start } = AudioBufferSourceNode.prototype;
  AudioBufferSourceNode.prototype.start = function (when = 0) {
    strikeTimes.push(Math.max(when, context.currentTime));
    start.call(this, when);
  };

  window.tape = {
    seconds: 11,
    isSuspended: false,
    isAllowed: () => navigator.userActivation.hasBeenActive,
    get strikesMs() { return strikeTimes.map((time) => Math.round(startedMs + time * 1000)); },

    // Stops the sound, as a phone does for a call. It comes back this long after it's asked to.
    suspend(resumeMs) { Object.assign(tape, { isSuspended: true, resumeMs }); },

    // The sound takes this long to start for the first time, as wireless earphones may.
    startLate(ms) {
      tape.suspend(ms);
      startedMs = Infinity;
    },

    async wait(ms) {
      const endMs = nowMs + ms;
      for (;;) {
        await settle();
        const [id, timer] = [...timers].sort((a, b) => a[1].atMs - b[1].atMs)[0] ?? [];
        if (!timer || timer.atMs > endMs) break;
        timers.delete(id);
        nowMs = Math.max(nowMs, timer.atMs);
        timer.fire();
      }
      nowMs = endMs;
    },

    // Time passes, but no timer fires.
    holdUp(ms) { nowMs += ms; },

    async render() {
      const buffer = await context.startRendering();
      const encode = (samples) => new Promise((resolve) => {
        const reader = new FileReader();
        reader.onload = () => resolve(reader.result.split(",")[1]);
        reader.readAsDataURL(new Blob([samples]));
      });
      const ears = await Promise.all([0, 1].map((ear) => encode(buffer.getChannelData(ear))));
      return { rate: buffer.sampleRate, ears };
    },
  };
}
