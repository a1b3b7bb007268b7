#!/usr/bin/env node
// Finds a passage in Chromium with real key presses.
import assert from "node:assert/strict";
import { after, test } from "node:test";
import { startBrowser } from "./support/chromium.mjs";

const browser = await startBrowser(process.env.SITE);
after(() => browser.stop());

// This one runs in the page.
function readPage() {
  const people = [...document.querySelectorAll(".person")];
  return {
    squeezing: people.flatMap((it, at) => (it.ariaPressed === "true" ? [at + 1] : [])),
    beat: document.querySelector(".showing").textContent,
    saved: Object.keys(localStorage),
  };
}

async function openPage(t) {
  const tab = await browser.open("/", () => {});
  t.after(() => tab.close());

  // A click waits for the page to be drawn.
  await tab.click("Rewind");
  await tab.run(`document.querySelector(".passage input").focus()`);
  return {
    ...tab,
    read: () => tab.run(`(${readPage})()`),
    async pressAll(...keys) {
      for (const key of keys) await tab.press(key);
    },
  };
}

test("typing 130 and Enter goes to that beat, and letters there aren't shortcuts", async (t) => {
  const tab = await openPage(t);
  const there = { squeezing: [3, 6, 7], beat: "Beat 130", saved: [] };
  await tab.pressAll(..."130", "Enter");
  assert.deepEqual(await tab.read(), there);
  await tab.pressAll(..."tbr", "Enter");
  assert.deepEqual(await tab.read(), there);
  assert.match(await tab.run(`document.querySelector(".toast").textContent`), /whole number/);
});

test("the score is one stop for Tab, and the arrows and Enter pick a column", async (t) => {
  const tab = await openPage(t);
  await tab.press("Tab", { shift: true });
  await tab.pressAll("ArrowRight", "ArrowRight", "ArrowRight", "ArrowLeft", "Enter");
  assert.deepEqual(await tab.read(), { squeezing: [3, 6, 7], beat: "Beat 3", saved: [] });
  await tab.pressAll("Tab", "5", "Enter");
  assert.equal((await tab.read()).beat, "Beat 5");
});

test("the passage can be chosen by keyboard, and a refused end is put back", async (t) => {
  const tab = await openPage(t);
  const ends = () =>
    tab.run(`[...document.querySelectorAll(".passage input")].slice(1).map((it) => it.value)`);

  // Tab selects what's in a field, so typing replaces it.
  await tab.pressAll("Tab", "Tab", ..."190", "Enter");
  assert.deepEqual(await ends(), ["190", "190"]);
  await tab.pressAll("Tab", "Tab", ..."210", "Enter");
  assert.deepEqual(await ends(), ["190", "210"]);
  await tab.pressAll(...".5", "Enter");
  assert.deepEqual(await ends(), ["190", "210"]);
  await tab.pressAll("Tab", "Enter");
  assert.deepEqual(await ends(), ["1", "1"]);
});
