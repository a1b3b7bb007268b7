#!/usr/bin/env node
// Checks when the built page's notes are struck, on a clock that the test controls.
import assert from "node:assert/strict";
import { test } from "node:test";
import { openPage, textOf } from "./support/page.mjs";
import { ring } from "./support/songs.mjs";
import { clockAndTape } from "./support/tape.mjs";

test("a built rhythm is struck at the time of each hit, and at no other", async (t) => {
  const tab = await openPage(t, ring([], 240), clockAndTape);
  for (const step of [1, 3, 4, 8, 9]) await tab.click(`Step ${step}`);
  await tab.click("Build the shortest chain");
  await tab.run("tape.wait(2100)");
  assert.deepEqual([...new Set(await tab.run("tape.strikesMs"))], [60, 560, 810, 1810, 2060]);
});

test("a late timer isn't heard, and a page that was held up doesn't rush", async (t) => {
  const tab = await openPage(t, ring(["woodblock"], 120), clockAndTape);
  await tab.click("Play");
  await tab.run("tape.wait(400)");
  await tab.run("tape.holdUp(140), tape.wait(560)");
  await tab.run("tape.holdUp(5000), tape.wait(1200)");
  assert.deepEqual(await tab.run("tape.strikesMs"), [60, 560, 1060, 6160, 6660, 7160]);
  assert.equal(await textOf(tab, ".progress"), "On beat 6");
});

test("a rhythm that's built after the sound was suspended keeps its first step", async (t) => {
  const tab = await openPage(t, ring([], 240), clockAndTape);
  await tab.click("One beat");
  await tab.run("tape.suspend(25), tape.wait(1000)");
  for (const step of [1, 3, 4]) await tab.click(`Step ${step}`);
  await tab.click("Build the shortest chain");
  await tab.run("tape.wait(900)");
  assert.deepEqual([...new Set(await tab.run("tape.strikesMs"))], [1090, 1590, 1840]);
});

test("a rhythm keeps its first steps though the sound is slow to come back", async (t) => {
  const tab = await openPage(t, ring([], 240), clockAndTape);
  await tab.click("One beat");
  await tab.run("tape.suspend(600), tape.wait(1000)");
  for (const step of [1, 2, 4]) await tab.click(`Step ${step}`);
  await tab.click("Build the shortest chain");
  await tab.run("tape.wait(1500)");
  assert.deepEqual([...new Set(await tab.run("tape.strikesMs"))], [1660, 1910, 2410]);
});

// Each of these leaves the sound off, until so long after it's next asked for.
const slowStarts = {
  start: (tab, ms) => tab.run(`tape.startLate(${ms})`),
  async resume(tab, ms) {
    await tab.click("One beat");
    await tab.run(`tape.suspend(${ms}), tape.wait(1000)`);
  },
};

for (const [verb, slowDown] of Object.entries(slowStarts)) {
  for (const ms of [5, 45, 125, 255, 1005, 2905]) {
    test(`a rhythm is heard whole and in time if the sound takes ${ms} ms to ${verb}`, async (t) => {
      const tab = await openPage(t, ring([], 600), clockAndTape);
      await slowDown(tab, ms);
      for (const step of [1, 2, 4, 7, 8]) await tab.click(`Step ${step}`);
      await tab.click("Build the shortest chain");
      await tab.run(`tape.wait(${ms + 1000})`);
      const strikes = [...new Set(await tab.run("tape.strikesMs"))].slice(0, 5);
      assert.deepEqual(strikes.map((time) => time - strikes[0]), [0, 100, 300, 600, 700]);
    });
  }

  test(`the stage goes on, and no notes pile up, if the sound takes 5 s to ${verb}`, async (t) => {
    const tab = await openPage(t, ring(["woodblock"], 120), clockAndTape);
    await slowDown(tab, 5250);
    await tab.click("Rewind");
    await tab.click("Play");
    await tab.run("tape.wait(4000)");
    assert.notEqual(await textOf(tab, ".progress"), "On beat 1");
    await tab.run("tape.wait(2600)");
    const strikes = (await tab.run("tape.strikesMs")).filter((time) => time > 0);
    assert.deepEqual(strikes.map((time) => time - strikes[0]), [0, 500, 1000]);
  });
}

test("the notes of a long suspension don't all come out when it ends", async (t) => {
  const tab = await openPage(t, ring(["woodblock"], 120), clockAndTape);
  await tab.click("One beat");
  await tab.run("tape.suspend(3400), tape.wait(1000)");
  await tab.click("Play");
  await tab.run("tape.wait(4100)");
  assert.deepEqual(await tab.run("tape.strikesMs"), [0, 4560, 5060]);
});

for (const [ms, heard] of [[95, [1100, 1100]], [105, [1110]], [125, []]]) {
  test(`a tap's note waits only 100 ms, if the sound takes ${ms} ms to resume`, async (t) => {
    const tab = await openPage(t, ring([], 120), clockAndTape);
    await tab.click("One beat");
    await tab.run(`tape.suspend(${ms}), tape.wait(1000)`);
    await tab.click("Tap");

    // A second press doesn't drop the first one's note, as it would before the sound had started.
    await tab.run("tape.wait(20)");
    await tab.click("Tap");
    await tab.run("tape.wait(1000)");
    assert.deepEqual(await tab.run("tape.strikesMs"), heard);
  });
}

test("a first click's note waits for as long as the sound takes to start", async (t) => {
  const tab = await openPage(t, ring(["woodblock"], 120), clockAndTape);
  await tab.run("tape.startLate(5000)");
  await tab.click("One beat");
  await tab.run("tape.wait(6000)");
  assert.deepEqual(await tab.run("tape.strikesMs"), [5000]);
});

test("the stage doesn't wait for sound in a browser that has none", async (t) => {
  const tab = await openPage(t, ring(["woodblock"], 120), clockAndTape);
  await tab.run("delete window.AudioContext");
  await tab.click("Play");
  await tab.run("tape.wait(600)");
  assert.equal(await textOf(tab, ".progress"), "On beat 2");
  assert.deepEqual(await tab.run("tape.strikesMs"), []);
});
