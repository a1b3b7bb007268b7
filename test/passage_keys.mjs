#!/usr/bin/env node
// Finds a passage in Chromium with real key presses.
import assert from "node:assert/strict";
import { test } from "node:test";
import { focus, openPage, textOf } from "./support/page.mjs";

// This one runs in the page.
function readPage() {
  const people = [...document.querySelectorAll(".person")];
  return {
    squeezing: people.flatMap((it, at) => (it.ariaPressed === "true" ? [at + 1] : [])),
    beat: document.querySelector(".showing").textContent,
    saved: Object.keys(localStorage),
  };
}

const read = (tab) => tab.run(`(${readPage})()`);

async function pressAll(tab, ...keys) {
  for (const key of keys) await tab.press(key);
}

const goToField = ".passage input";

test("typing 130 and Enter goes to that beat, and letters there aren't shortcuts", async (t) => {
  const tab = await openPage(t);
  await focus(tab, goToField);
  const there = { squeezing: [3, 6, 7], beat: "Beat 130", saved: [] };
  await pressAll(tab, ..."130", "Enter");
  assert.deepEqual(await read(tab), there);
  await pressAll(tab, ..."tbr", "Enter");
  assert.deepEqual(await read(tab), there);
  assert.match(await textOf(tab, ".toast"), /whole number/);
});

test("the score is one stop for Tab, and the arrows and Enter pick a column", async (t) => {
  const tab = await openPage(t);
  await focus(tab, goToField);
  await tab.press("Tab", { shift: true });
  await pressAll(tab, "ArrowRight", "ArrowRight", "ArrowRight", "ArrowLeft", "Enter");
  assert.deepEqual(await read(tab), { squeezing: [3, 6, 7], beat: "Beat 3", saved: [] });
  await pressAll(tab, "Tab", "5", "Enter");
  assert.equal((await read(tab)).beat, "Beat 5");
});

test("the passage can be chosen by keyboard, and a refused end is put back", async (t) => {
  const tab = await openPage(t);
  await focus(tab, goToField);
  const ends = () =>
    tab.run(`[...document.querySelectorAll(".passage input")].slice(1).map((it) => it.value)`);

  // Tab selects what's in a field, so typing replaces it.
  await pressAll(tab, "Tab", "Tab", ..."190", "Enter");
  assert.deepEqual(await ends(), ["190", "190"]);
  await pressAll(tab, "Tab", "Tab", ..."210", "Enter");
  assert.deepEqual(await ends(), ["190", "210"]);
  await pressAll(tab, ...".5", "Enter");
  assert.deepEqual(await ends(), ["190", "210"]);
  await pressAll(tab, "Tab", "Enter");
  assert.deepEqual(await ends(), ["1", "1"]);
});
