#!/usr/bin/env node
// Has Chromium refuse the clipboard, which the Stet tests' browser never does.
import assert from "node:assert/strict";
import { test } from "node:test";
import { openPage } from "./support/page.mjs";

// These two run in the page.
function refuseClipboard() {
  navigator.clipboard.writeText = () => Promise.reject(new DOMException("", "NotAllowedError"));
}

async function firstToast() {
  while (!document.querySelector("[data-kind]")) await new Promise(requestAnimationFrame);
  return document.querySelector("[data-kind]").textContent;
}

test("a link that can't be copied is in the address, until the song is changed", async (t) => {
  const tab = await openPage(t, "/", refuseClipboard);
  await tab.click("String from person 1");
  await tab.click("Copy link");
  assert.match(await tab.run(`(${firstToast})()`), /You can copy it from the address bar/);
  assert.equal(
    await tab.run("location.search"),
    "?song=7.25.69.0.220-82.3.0-15.0.0-28.4.0-36.3.0-96.2.0-17.3.0",
  );
  await tab.click("String from person 2");
  assert.equal(await tab.run("location.search"), "");
});
