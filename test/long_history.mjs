#!/usr/bin/env node
// Makes more changes than the Stet tests have time for.
import assert from "node:assert/strict";
import { after, test } from "node:test";
import { startBrowser } from "./support/chromium.mjs";

const browser = await startBrowser(process.env.SITE);
after(() => browser.stop());

// This one runs in the page.
async function clickOften(selector, times) {
  for (let count = 0; count < times; count++) {
    document.querySelector(selector).click();
    await new Promise((resolve) => scheduler.postTask(resolve));
  }
}

test("Undo still brings back a rhythm after three thousand other changes", async () => {
  const tab = await browser.open("/", () => {});
  const steps = () => tab.run(`document.querySelector(".step-count span").textContent`);
  await tab.click("Step 16");
  await tab.click("Clear");
  await tab.run(`(${clickOften})(".step", 3000)`);
  await tab.run(`(${clickOften})("[aria-label=Undo]", 3000)`);
  assert.equal(await steps(), "0 steps");
  await tab.click("Undo");
  assert.equal(await steps(), "16 steps");
});
