#!/usr/bin/env node
// Makes five minutes of sound in Chromium, while the page is in use.
import assert from "node:assert/strict";
import { test } from "node:test";
import { catchFiles, earsOfFile } from "./support/files.mjs";
import { openPage, textOf } from "./support/page.mjs";
import { peak, rate } from "./support/samples.mjs";

test("1,000 beats of All Night Long are 304 seconds, whatever is changed meanwhile", async (t) => {
  const tab = await openPage(t, "/", catchFiles);
  const beat = async () => Number((await textOf(tab, ".showing")).replace(/\D/g, ""));
  for (const button of ["Tunes", "All Night Long"]) await tab.click(button);
  await tab.type("To", 1000);
  await tab.click("Download sound");
  await tab.type("Tempo", 400);
  await tab.type("To", 10);

  // A second press doesn't start another.
  await tab.click("Download sound");
  const first = await beat();
  while ((await beat()) < first + 3) await tab.run("new Promise(requestAnimationFrame)");
  assert.equal(await textOf(tab, ".working"), "Making squeeze-1-1000.wav…");

  assert.equal(await tab.run("outcome()"), "squeeze-1-1000.wav");
  for (const ear of await earsOfFile(tab)) {
    assert.equal(ear.length, 304 * rate);
    assert.ok(peak(ear.subarray(299 * rate, 300 * rate)) > 0.1 && peak(ear) < 1);
    assert.equal(peak(ear.subarray(303.7 * rate)), 0);
  }

  assert.deepEqual([await textOf(tab, ".working"), await textOf(tab, ".play")], ["", "Pause"]);
  assert.equal(await tab.run("files.length"), 1);
});
