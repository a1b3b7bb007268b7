#!/usr/bin/env node
// Makes more changes than the Stet tests have time for.
import assert from "node:assert/strict";
import { test } from "node:test";
import { openPage, textOf } from "./support/page.mjs";

// This one runs in the page.
async function clickOften(selector, times) {
  for (let count = 0; count < times; count++) {
    document.querySelector(selector).click();
    await new Promise((resolve) => scheduler.postTask(resolve));
  }
}

test("Undo still brings back a rhythm after three thousand other changes", async (t) => {
  const tab = await openPage(t);
  const steps = () => textOf(tab, ".step-count span");
  await tab.click("Step 16");
  await tab.click("Clear");
  await tab.run(`(${clickOften})(".step", 3000)`);
  await tab.run(`(${clickOften})("[aria-label=Undo]", 3000)`);
  assert.equal(await steps(), "0 steps");
  await tab.click("Undo");
  assert.equal(await steps(), "16 steps");
});
