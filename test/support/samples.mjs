// Measures a sound, whether it came from a file or from the tape.

export const rate = 44_100;

export const peak = (samples) => samples.reduce((most, it) => Math.max(most, Math.abs(it)), 0);

// The times, in seconds, at which the sound leaps to well over its level in the 20 ms before.
export function strikesIn(samples) {
  const [strikes, lookBack, step] = [[], 882, 44];
  for (let at = 0; at < samples.length; at += step) {
    const before = peak(samples.subarray(Math.max(at - lookBack, 0), Math.max(at - step, 0)));
    if (peak(samples.subarray(at, at + step)) > Math.max(2 * before, 0.03)) {
      strikes.push(at / rate);
      at += lookBack;
    }
  }
  return strikes;
}

// The amplitude of one frequency in a sound.
export function strength(samples, hertz) {
  let sines = 0, cosines = 0;
  samples.forEach((sample, at) => {
    sines += sample * Math.sin((2 * Math.PI * hertz * at) / rate);
    cosines += sample * Math.cos((2 * Math.PI * hertz * at) / rate);
  });
  return (2 * Math.hypot(sines, cosines)) / samples.length;
}
