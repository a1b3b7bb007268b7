#!/usr/bin/env node
// Touches the pad of a fresh page. Chromium allows no sound until the first finger has lifted.
import assert from "node:assert/strict";
import { test } from "node:test";
import { setTimeout as sleep } from "node:timers/promises";
import { devices } from "./support/devices.mjs";
import { counter } from "./support/listeners.mjs";
import { drawn, middleOf, openPage } from "./support/page.mjs";
import { ring } from "./support/songs.mjs";
import { clockAndTape } from "./support/tape.mjs";

// One beat plays one note of this song.
const song = ring(["shaker"], 120);

async function touch(tab, point) {
  await devices.touch(tab, true, point);
  await sleep(80);
  await devices.touch(tab, false, point);
}

test("each of the first four touches is heard before the next", async (t) => {
  const tab = await openPage(t, song, counter);
  const pad = await middleOf(tab, ".pad");
  for (const count of [1, 2, 3, 4]) {
    await touch(tab, pad);
    assert.equal(await tab.run(`countAfter(${count})`), count);
  }
});

test("a single touch is heard, and One beat then plays only its own note", async (t) => {
  const tab = await openPage(t, song, counter);
  const pad = await middleOf(tab, ".pad");
  await touch(tab, pad);
  await sleep(6000);
  assert.equal(await tab.run("countAfter(1)"), 1);
  await tab.click("One beat");
  assert.equal(await tab.run("countAfter(2)"), 2);
});

// The rest are on a clock that the test controls.
const lift = (tab, pad) => devices.touch(tab, false, pad);

// The ways that a first touch can go. `allowedMs` is when the browser would first allow sound.
const touches = {
  "is brief": { heldMs: 80, end: lift, allowedMs: 80 },
  "is long": { heldMs: 2500, end: lift, allowedMs: 2500 },
  "needs no gesture": { rule: "() => true", heldMs: 80, end: lift, allowedMs: 0 },
  "is refused even as it lifts": { rule: "() => false", heldMs: 80, end: lift },
  "is canceled": {
    heldMs: 80,
    end: (tab) => tab.tell("Input.dispatchTouchEvent", { type: "touchCancel", touchPoints: [] }),
  },
};

// What's pressed at 6,000 ms, and how long its first note comes after the sound is ready.
const nextPresses = { Tap: 0, "One beat": 0, Play: 60 };

for (const [manner, { rule, heldMs, end, allowedMs }] of Object.entries(touches)) {
  for (const startMs of [10, 2900]) {
    for (const [next, delayMs] of Object.entries(nextPresses)) {
      const title = `a first touch that ${manner} is heard as soon as it can be, or never`;
      test(`${title}, if the sound takes ${startMs} ms and ${next} follows`, async (t) => {
        const tab = await openPage(t, song, clockAndTape);
        const pad = await middleOf(tab, ".pad");
        await tab.run(`tape.startLate(${startMs})`);
        if (rule) await tab.run(`tape.isAllowed = ${rule}`);
        await devices.touch(tab, true, pad);
        await drawn(tab);
        await tab.run(`tape.wait(${heldMs})`);
        await end(tab, pad);
        await drawn(tab);
        await tab.run(`tape.isAllowed = () => true, tape.wait(${6000 - heldMs})`);
        await tab.click(next);
        const expected =
          allowedMs === undefined
            ? [6000 + startMs + delayMs]
            : [allowedMs + startMs, 6000 + delayMs];
        await tab.run(`tape.wait(${expected.at(-1) - 6000 + 100})`);
        assert.deepEqual(await tab.run("tape.strikesMs"), expected);
      });
    }
  }
}
