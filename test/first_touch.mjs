#!/usr/bin/env node
// Touches the pad of a fresh page. Chromium allows no sound until the first finger has lifted.
import assert from "node:assert/strict";
import { after, test } from "node:test";
import { setTimeout as sleep } from "node:timers/promises";
import { startBrowser } from "./support/chromium.mjs";
import { devices, middleOf } from "./support/hands.mjs";
import { counter } from "./support/listeners.mjs";
import { ring } from "./support/songs.mjs";

const browser = await startBrowser(process.env.SITE);
after(() => browser.stop());

// One beat plays one note of this song.
async function open(t, listener) {
  const tab = await browser.open(ring(["shaker"], 120), listener);
  t.after(() => tab.close());
  return { tab, pad: await middleOf(tab, ".pad") };
}

async function touch(tab, point) {
  await devices.touch(tab, true, point);
  await sleep(80);
  await devices.touch(tab, false, point);
}

test("each of the first four touches is heard before the next", async (t) => {
  const { tab, pad } = await open(t, counter);
  for (const count of [1, 2, 3, 4]) {
    await touch(tab, pad);
    assert.equal(await tab.run(`countAfter(${count})`), count);
  }
});

test("a single touch is heard, and One beat then plays only its own note", async (t) => {
  const { tab, pad } = await open(t, counter);
  await touch(tab, pad);
  await sleep(6000);
  assert.equal(await tab.run("countAfter(1)"), 1);
  await tab.click("One beat");
  assert.equal(await tab.run("countAfter(2)"), 2);
});
