#!/usr/bin/env node
// Listens to the built page through Chromium's Web Audio, which the Stet tests' fake speaker skips.
import assert from "node:assert/strict";
import { test } from "node:test";
import { meter } from "./support/listeners.mjs";
import { openPage } from "./support/page.mjs";
import { peak, rate, strength } from "./support/samples.mjs";
import { instruments, ring } from "./support/songs.mjs";
import { clockAndTape, recordFor } from "./support/tape.mjs";

for (const button of ["Play", "One beat", "Tap"]) {
  test(`${button} makes a sound at the real output`, async (t) => {
    const tab = await openPage(t, "/", meter);
    assert.equal(await tab.run("hearsSoundWithin(0.1)"), false);

    // A busy machine may not look at the meter until a short sound is over, so it has several goes.
    let isHeard = false;
    for (let go = 0; go < 5 && !isHeard; go++) {
      await tab.click(button);
      isHeard = await tab.run(`hearsSoundWithin(${button === "Play" ? 15 : 3})`);
    }
    assert.ok(isHeard);
  });
}

// C, D, E, G and A, from a table of concert pitch.
const octaves = {
  3: [130.81, 146.83, 164.81, 196.0, 220.0],
  4: [261.63, 293.66, 329.63, 392.0, 440.0],
  5: [523.25, 587.33, 659.26, 783.99, 880.0],
  6: [1046.5, 1174.66, 1318.51, 1567.98, 1760.0],
};
const pitches = {
  chime: [...octaves[5], ...octaves[6]],
  handbell: [...octaves[4], ...octaves[5]],
  "low bell": octaves[3],
};

for (const [bell, notes] of Object.entries(pitches)) {
  test(`each note of the ${bell} is within a tenth of a semitone`, async (t) => {
    const tab = await openPage(t, ring([bell], 60), clockAndTape);
    await tab.click("Play");
    const ears = await recordFor(tab, 9500);
    notes.forEach((hertz, second) => {
      const note = ears[1].subarray(second * rate, (second + 1) * rate);

      // A note that was further out would be nearer to one of these, a fifth of a semitone away.
      const [flat, sharp] = [0.9885, 1.0116].map((by) => strength(note, hertz * by));
      assert.ok(strength(note, hertz) > Math.max(flat, sharp, 0.01), `${hertz} Hz`);
    });
  });
}

for (const instrument of instruments) {
  test(`the ${instrument} reaches both ears, and not before its time`, async (t) => {
    const tab = await openPage(t, ring([instrument], 60), clockAndTape);
    await tab.click("Play");
    const ears = await recordFor(tab, 500);
    for (const ear of ears) {
      assert.equal(peak(ear.subarray(0, 0.059 * rate)), 0);
      const level = peak(ear.subarray(0, 0.1 * rate));
      assert.ok(level > 0.02, `its level is ${level}`);
    }
  });
}

test("the whole band, on every beat at the fastest tempo, doesn't clip", async (t) => {
  const tab = await openPage(t, ring(instruments, 600), clockAndTape);
  await tab.click("Play");
  for (const ear of await recordFor(tab, 5000)) {
    assert.ok(peak(ear) > 0.3 && peak(ear) < 1, `its level is ${peak(ear)}`);
  }
});
