// Two ways to listen to the page's real output. Each runs in the tab, before the page's own code.

// Leaves the real AudioContext in charge, and measures whatever is connected to its output.
export function meter() {
  let analyser;
  const { connect } = AudioNode.prototype;
  AudioNode.prototype.connect = function (target, ...rest) {
    if (target instanceof AudioDestinationNode) {
      analyser ??= new AnalyserNode(this.context, { fftSize: 32768 });
      connect.call(this, analyser);
    }
    return connect.call(this, target, ...rest);
  };

  window.hearsSoundWithin = async (seconds) => {
    const samples = new Float32Array(32768);
    for (let tick = 0; tick < seconds * 50; tick++) {
      analyser?.getFloatTimeDomainData(samples);
      if (samples.some((sample) => sample > 0.02)) return true;
      await new Promise((resolve) => setTimeout(resolve, 20));
    }
    return false;
  };
}

// Leaves the real AudioContext in charge too, and counts the notes that it has played to their end.
export function counter() {
  let count = 0;
  const { start } = AudioBufferSourceNode.prototype;
  AudioBufferSourceNode.prototype.start = function (...times) {
    this.addEventListener("ended", () => count++);
    start.apply(this, times);
  };

  // Gives a busy machine ten seconds to reach the count, and then a moment to go past it.
  window.countAfter = async (expected) => {
    const sleep = (ms) => new Promise((resolve) => setTimeout(resolve, ms));
    for (let tick = 0; tick < 500 && count < expected; tick++) await sleep(20);
    await sleep(700);
    return count;
  };
}
