#!/usr/bin/env node
// Presses real keys in Chromium, whose drop-downs pick a choice by its first letter.
import assert from "node:assert/strict";
import { after, test } from "node:test";
import { startBrowser } from "./support/chromium.mjs";

const browser = await startBrowser(process.env.SITE);
after(() => browser.stop());

// This one runs in the page.
function readPage() {
  const text = (selector) => document.querySelector(selector).textContent.trim();
  return {
    steps: [...document.querySelectorAll(".step.entered")]
      .map((step) => (step.ariaPressed === "true" ? "x" : "."))
      .join(""),
    beat: text(".progress"),
    isPlaying: text(".play") === "Pause",
    choices: [...document.querySelectorAll("select")].map((it) => it.selectedOptions[0].text),
    savedSong: localStorage.getItem("song"),
  };
}

async function openPage() {
  const tab = await browser.open("/", () => {});

  // A click waits for the page to be drawn.
  await tab.click("Rewind");
  return {
    ...tab,
    read: () => tab.run(`(${readPage})()`),
    focus: (label) => tab.run(`document.querySelector('[aria-label="${label}"]').focus()`),
  };
}

test("T taps from the chime's drop-down, and B, R and P work from Scale", async () => {
  const tab = await openPage();
  const tapped = { ...(await tab.read()), steps: "x" };
  assert.equal(tapped.choices[1], "all");
  await tab.focus("Chime plays on");
  await tab.press("t");
  assert.deepEqual(await tab.read(), tapped);
  await tab.focus("Scale");
  await tab.press("b");
  assert.deepEqual(await tab.read(), { ...tapped, beat: "On beat 2" });
  await tab.press("r");
  assert.deepEqual(await tab.read(), tapped);
  await tab.press("p");
  assert.equal((await tab.read()).isPlaying, true);
  await tab.close();
});

const instruments = ["Chime", "Handbell", "Low bell", "Woodblock", "Shaker", "Bass drum"];
const dropDowns = ["Scale", ...instruments.map((name) => `${name} plays on`)];
const otherControls = ["Tempo", "Step 16", "Tap", "Mute Chime", "Copy link"];

for (const label of [...dropDowns, ...otherControls]) {
  test(`on ${label}, every key does what the help lists`, async () => {
    const tab = await openPage();
    const first = await tab.read();
    await tab.focus(label);
    for (const [key, options, shown] of [
      ["b", {}, { beat: "On beat 2" }],
      ["r", {}, {}],
      ["t", {}, { steps: "x" }],
      ["t", { isRepeat: true }, { steps: "x" }],
      ["z", { ctrl: true }, {}],
      ["Z", { ctrl: true, shift: true }, { steps: "x" }],
    ]) {
      await tab.press(key, options);
      assert.deepEqual(await tab.read(), { ...first, ...shown }, `after ${key}`);
    }

    for (const isPlaying of [true, false]) {
      await tab.press("p");
      assert.equal((await tab.read()).isPlaying, isPlaying);
    }

    await tab.close();
  });
}

// The other instruments have the same choices as the chime.
for (const label of ["Scale", "Chime plays on"]) {
  test(`on ${label}, no letter changes the song`, async () => {
    const tab = await openPage();
    const first = await tab.read();
    for (const shift of [false, true]) {
      for (const letter of "abcdefghijklmnopqrstuvwxyz") {
        // A drop-down reads letters in a row as one word, until it loses the focus.
        await tab.run("document.activeElement.blur()");
        await tab.focus(label);
        await tab.press(shift ? letter.toUpperCase() : letter, { shift });
        const { choices, savedSong } = await tab.read();
        assert.deepEqual([choices, savedSong], [first.choices, null], `after ${letter}`);
      }
    }

    await tab.close();
  });
}

test("a drop-down can be opened and set by keyboard, and Undo works from it", async () => {
  const tab = await openPage();
  const scale = async () => (await tab.read()).choices[0];
  const isOpen = () => tab.run(`document.querySelector("select").matches(":open")`);
  await tab.focus("Scale");
  await tab.press(" ");
  assert.equal(await isOpen(), true);
  await tab.press("ArrowDown");
  await tab.press("Enter");
  assert.deepEqual([await scale(), await isOpen()], ["Dusky scale", false]);
  assert.notEqual((await tab.read()).savedSong, null);
  await tab.press("z", { ctrl: true });
  assert.equal(await scale(), "Sunny scale");
  await tab.close();
});
