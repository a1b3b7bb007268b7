#!/usr/bin/env node
// Presses real keys in Chromium, whose drop-downs pick a choice by its first letter.
import assert from "node:assert/strict";
import { test } from "node:test";
import { focus, openPage, stepsOnPad } from "./support/page.mjs";

// This one runs in the page.
function readPage() {
  const text = (selector) => document.querySelector(selector).textContent.trim();
  return {
    beat: text(".progress"),
    isPlaying: text(".play") === "Pause",
    choices: [...document.querySelectorAll("select")].map((it) => it.selectedOptions[0].text),
    savedSong: localStorage.getItem("song"),
  };
}

async function read(tab) {
  return { steps: await stepsOnPad(tab), ...(await tab.run(`(${readPage})()`)) };
}

const labeled = (label) => `[aria-label="${label}"]`;

test("T taps from the chime's drop-down, and B, R and P work from Scale", async (t) => {
  const tab = await openPage(t);
  const tapped = { ...(await read(tab)), steps: "x" };
  assert.equal(tapped.choices[1], "all");
  await focus(tab, labeled("Chime plays on"));
  await tab.press("t");
  assert.deepEqual(await read(tab), tapped);
  await focus(tab, labeled("Scale"));
  await tab.press("b");
  assert.deepEqual(await read(tab), { ...tapped, beat: "On beat 2" });
  await tab.press("r");
  assert.deepEqual(await read(tab), tapped);
  await tab.press("p");
  assert.equal((await read(tab)).isPlaying, true);
});

const instruments = ["Chime", "Handbell", "Low bell", "Woodblock", "Shaker", "Bass drum"];
const dropDowns = ["Scale", ...instruments.map((name) => `${name} plays on`)];
const otherControls = ["Tempo", "Step 16", "Tap", "Mute Chime", "Copy link"];

for (const label of [...dropDowns, ...otherControls]) {
  test(`on ${label}, every key does what the help lists`, async (t) => {
    const tab = await openPage(t);
    const first = await read(tab);
    await focus(tab, labeled(label));
    for (const [key, options, shown] of [
      ["b", {}, { beat: "On beat 2" }],
      ["r", {}, {}],
      ["t", {}, { steps: "x" }],
      ["t", { isRepeat: true }, { steps: "x" }],
      ["z", { ctrl: true }, {}],
      ["Z", { ctrl: true, shift: true }, { steps: "x" }],
    ]) {
      await tab.press(key, options);
      assert.deepEqual(await read(tab), { ...first, ...shown }, `after ${key}`);
    }

    for (const isPlaying of [true, false]) {
      await tab.press("p");
      assert.equal((await read(tab)).isPlaying, isPlaying);
    }
  });
}

// The other instruments have the same choices as the chime.
for (const label of ["Scale", "Chime plays on"]) {
  test(`on ${label}, no letter changes the song`, async (t) => {
    const tab = await openPage(t);
    const first = await read(tab);
    for (const shift of [false, true]) {
      for (const letter of "abcdefghijklmnopqrstuvwxyz") {
        // A drop-down reads letters in a row as one word, until it loses the focus.
        await tab.run("document.activeElement.blur()");
        await focus(tab, labeled(label));
        await tab.press(shift ? letter.toUpperCase() : letter, { shift });
        const { choices, savedSong } = await read(tab);
        assert.deepEqual([choices, savedSong], [first.choices, null], `after ${letter}`);
      }
    }
  });
}

test("a drop-down can be opened and set by keyboard, and Undo works from it", async (t) => {
  const tab = await openPage(t);
  const scale = async () => (await read(tab)).choices[0];
  const isOpen = () => tab.run(`document.querySelector("select").matches(":open")`);
  await focus(tab, labeled("Scale"));
  await tab.press(" ");
  assert.equal(await isOpen(), true);
  await tab.press("ArrowDown");
  await tab.press("Enter");
  assert.deepEqual([await scale(), await isOpen()], ["Dusky scale", false]);
  assert.notEqual((await read(tab)).savedSong, null);
  await tab.press("z", { ctrl: true });
  assert.equal(await scale(), "Sunny scale");
});
