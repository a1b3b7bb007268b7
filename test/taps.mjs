#!/usr/bin/env node
// Taps rhythms in Chromium with real presses, on a page that's too busy to take them as they come.
import assert from "node:assert/strict";
import { test } from "node:test";
import { tapAt } from "./support/devices.mjs";
import { drawn, focus, middleOf, openPage, stepsOnPad } from "./support/page.mjs";

// The pad doesn't show its tempo, but a build takes it. A browser blurs its clock, so the tempo may
// be off by one.
async function assertRhythm(tab, steps, tempo) {
  await tab.click("Build the shortest chain");
  await drawn(tab);
  assert.equal(await stepsOnPad(tab), steps);
  const shown = await tab.run(`document.querySelector("[aria-label=Tempo]").valueAsNumber`);
  assert.ok(Math.abs(shown - tempo) <= 1, `its tempo is ${shown}`);
}

for (const [timesMs, steps, tempo] of [
  [[0, 250, 500, 750], "xxxx", 240],
  [[0, 300, 450, 600, 900, 1500, 1800], "x.xxx.x...x.x", 400],
  [[0, 100, 200, 300, 400, 500, 600, 700], "xxxxxxxx", 600],
]) {
  test(`T gives ${steps} on a slow page where nothing has been clicked`, async (t) => {
    const tab = await openPage(t);
    const pad = await middleOf(tab, ".pad");
    await tab.tell("Emulation.setCPUThrottlingRate", { rate: 4 });
    await tapAt(tab, "key", pad, timesMs);
    await assertRhythm(tab, steps, tempo);
  });
}

const focusOn = (selector) => (tab) => focus(tab, selector);

// Each of these leaves the focus somewhere else.
const places = {
  "on nothing": () => {},
  "on the pad": focusOn(".pad"),
  "on a button": focusOn(".play"),
  "on the slider": focusOn("[type=range]"),
  "on a drop-down": focusOn("select"),
  "in the score": focusOn("#column-0"),
  async "lost to a click on the title"(tab) {
    await focus(tab, ".play");
    await tapAt(tab, "mouse", await middleOf(tab, "h1"), [0]);
  },
  async "on a button that's been disabled"(tab) {
    await tab.click("Step 1");
    await tapAt(tab, "mouse", await middleOf(tab, ".clear"), [0]);
  },
  async "on a button that's gone"(tab) {
    await tapAt(tab, "mouse", await middleOf(tab, ".finding .link"), [0]);
  },
};

const ways = [
  ...Object.keys(places).map((place) => ["key", place]),
  ["mouse", "on nothing"],
  ["touch", "on nothing"],
];

for (const [device, place] of ways) {
  test(`taps by ${device} keep their times if they all arrive late, with the focus ${place}`, async (t) => {
    const tab = await openPage(t);
    const pad = await middleOf(tab, ".pad");
    await places[place](tab);
    await tapAt(tab, device, pad, [0, 300, 450, 600, 900], 1000);
    await assertRhythm(tab, "x.xxx.x", 400);
  });
}
