#!/usr/bin/env node
// Presses real keys in Chromium, whose drop-downs pick a choice by its first letter.
import assert from "node:assert/strict";
import { after, test } from "node:test";
import { startBrowser } from "./support/chromium.mjs";

const browser = await startBrowser(process.env.SITE);
after(() => browser.stop());

// This one runs in the page.
function readPage() {
  const text = (selector) => document.querySelector(selector).textContent.trim();
  return {
    steps: [...document.querySelectorAll(".step.entered")]
      .map((step) => (step.ariaPressed === "true" ? "x" : "."))
      .join(""),
    beat: text(".progress"),
    isPlaying: text(".play") === "Pause",
    choices: [...document.querySelectorAll("select")].map((it) => it.selectedOptions[0].text),
    savedSong: localStorage.getItem("song"),
  };
}

async function openPage() {
  const tab = await browser.open("/", () => {});

  // A click waits for the page to be drawn.
  await tab.click("Rewind");
  return {
    ...tab,
    read: () => tab.run(`(${readPage})()`),
    focus: (label) => tab.run(`document.querySelector('[aria-label="${label}"]').focus()`),
  };
}

test("T taps from the chime's drop-down, and B, R and P work from Scale", async () => {
  const tab = await openPage();
  const tapped = { ...(await tab.read()), steps: "x" };
  assert.equal(tapped.choices[1], "all");
  await tab.focus("Chime plays on");
  await tab.press("t");
  assert.deepEqual(await tab.read(), tapped);
  await tab.focus("Scale");
  await tab.press("b");
  assert.deepEqual(await tab.read(), { ...tapped, beat: "On beat 2" });
  await tab.press("r");
  assert.deepEqual(await tab.read(), tapped);
  await tab.press("p");
  assert.equal((await tab.read()).isPlaying, true);
  await tab.close();
});
