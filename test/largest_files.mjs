#!/usr/bin/env node
// Downloads the largest files that the limits allow: the whole band, on every beat.
import assert from "node:assert/strict";
import { test } from "node:test";
import { catchFiles, download, earsOfFile } from "./support/files.mjs";
import { openPage } from "./support/page.mjs";
import { peak, rate } from "./support/samples.mjs";
import { instruments, ring } from "./support/songs.mjs";

const wholeBand = ring(instruments, 600);

test("100,000 beats download as MIDI", async (t) => {
  const tab = await openPage(t, wholeBand, catchFiles);
  await tab.type("To", 100_000);
  assert.equal(await download(tab, "Download MIDI"), "squeeze-1-100000.mid");

  // A note takes nine bytes, and the rest is the header, the tempo, and each track's name and end.
  assert.equal(await tab.run("files[0].blob.size"), 600_000 * 9 + 186);
});

test("five minutes at the fastest tempo download as sound, and don't clip", async (t) => {
  const tab = await openPage(t, wholeBand, catchFiles);
  await tab.type("To", 3000);
  assert.equal(await download(tab, "Download sound"), "squeeze-1-3000.wav");
  for (const ear of await earsOfFile(tab)) {
    assert.equal(ear.length, 304 * rate);
    assert.ok(peak(ear) > 0.3 && peak(ear) < 0.99, `its level is ${peak(ear)}`);
  }
});
