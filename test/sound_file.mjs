#!/usr/bin/env node
// Downloads sound from the built page in Chromium, and listens to the files.
import assert from "node:assert/strict";
import { test } from "node:test";
import { catchFiles, download, earsOfFile } from "./support/files.mjs";
import { openPage, textOf } from "./support/page.mjs";
import { peak, rate, strikesIn } from "./support/samples.mjs";
import { clockAndTape, recordFor } from "./support/tape.mjs";

const leadIn = "/?song=4.9.2.0.240-0.0.0-0.0.0-0.0.0-8.0.0-0.0.0-0.0.0";

function assertStrikes(samples, expected) {
  const strikes = strikesIn(samples);
  assert.equal(strikes.length, expected.length, `it's struck at ${strikes}`);
  strikes.forEach((time, at) => assert.ok(Math.abs(time - expected[at]) < 0.01, `${time}`));
}

for (const canStop of [true, false]) {
  test(`a lead-in and a loop are struck on their beats, if suspend is ${canStop}`, async (t) => {
    const tab = await openPage(t, leadIn, catchFiles);
    if (!canStop) await tab.run("delete OfflineAudioContext.prototype.suspend");
    assert.equal(await download(tab, "Download sound"), "squeeze-1-4.wav");
    for (const ear of await earsOfFile(tab)) {
      assert.equal(ear.length, 220_500);
      assertStrikes(ear, [0, 0.75]);
      const [first, second] = [ear.subarray(0, rate / 2), ear.subarray(rate / 2)].map(peak);
      assert.ok(Math.abs(first / second - 1) < 0.05, `the first is ${first}, and then ${second}`);
      assert.equal(peak(ear.subarray(-rate / 10)), 0);
    }

    assert.deepEqual(await tab.run("Object.keys(localStorage)"), []);
  });
}

test("a later passage starts at its From, and has no note from outside it", async (t) => {
  const tab = await openPage(t, leadIn, catchFiles);
  await tab.type("From", 99_961);
  await tab.type("To", 99_999);
  assert.equal(await download(tab, "Download sound"), "squeeze-99961-99999.wav");
  const [left] = await earsOfFile(tab);
  assert.equal(left.length, (39 / 4 + 4) * rate);
  assertStrikes(left, Array.from({ length: 19 }, (_, at) => 0.25 + at / 2));
});

test("a file sounds like the page, sample for sample", async (t) => {
  const dusky = "/?song=7.25.68.1.300-82.3.0-15.0.0-28.4.0-36.3.0-96.2.0-17.3.0";
  const page = await openPage(t, dusky, clockAndTape);
  await page.click("Play");
  const heard = await recordFor(page, 8000);
  const tab = await openPage(t, dusky, catchFiles);
  await tab.type("To", 40);
  await download(tab, "Download sound");
  (await earsOfFile(tab)).forEach((ear, side) => {
    // The page sounds each beat 60 ms late, and its limiter takes a moment to settle.
    let [error, power] = [0, 0];
    for (let at = rate; at < 8 * rate; at++) {
      error += (ear[at] - heard[side][at + 2646]) ** 2;
      power += ear[at] ** 2;
    }
    assert.ok(Math.sqrt(error / power) < 0.02, `they differ by ${Math.sqrt(error / power)}`);
  });
});

const offline = "OfflineAudioContext.prototype";
const faults = {
  "can't be set up": `window.OfflineAudioContext = class { constructor() { throw new Error(); } }`,
  "can't be rendered": `${offline}.startRendering = () => Promise.reject(new Error())`,
  "stops part way": `${offline}.resume = () => Promise.reject(new Error())`,
  "can't be copied out": `AudioBuffer.prototype.copyFromChannel = () => { throw new Error(); }`,
};

for (const [fault, breakBrowser] of Object.entries(faults)) {
  test(`the page says so if the sound ${fault}, and is ready for another try`, async (t) => {
    const tab = await openPage(t, leadIn, catchFiles);
    await tab.run(`void (${breakBrowser})`);
    assert.match(await download(tab, "Download sound"), /couldn't make squeeze-1-4\.wav/);
    assert.equal(await textOf(tab, ".working"), "");
    assert.equal(await tab.run("files.length"), 0);
  });
}

for (const button of ["Download MIDI", "Download sound"]) {
  test(`${button} says so if its worker can't be loaded`, async (t) => {
    const tab = await openPage(t, leadIn, catchFiles);
    await tab.run(`void (window.Worker = class extends Worker {
      constructor(_, options) { super("/missing.js", options); }
    })`);
    assert.match(await download(tab, button), /couldn't make squeeze-1-4/);
  });
}
