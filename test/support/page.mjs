// Opens the built page for a test, and reads it back. A script that imports this has one browser,
// which is stopped after its last test.
import { after } from "node:test";
import { startBrowser } from "./chromium.mjs";

const browser = await startBrowser(process.env.SITE);
after(() => browser.stop());

// These two run in the page.
async function waitFor(selector) {
  while (!document.querySelector(selector)) await new Promise(requestAnimationFrame);
}

function readSteps() {
  const steps = [...document.querySelectorAll(".step.entered")];
  return steps.map((step) => (step.ariaPressed === "true" ? "x" : ".")).join("");
}

const element = (selector) => `document.querySelector(${JSON.stringify(selector)})`;

// Waits for the page to take the presses so far, and to draw what they did.
export async function drawn(tab) {
  for (let frame = 0; frame < 2; frame++) await tab.run("new Promise(requestAnimationFrame)");
}

// Returns a tab that's been drawn, but has had no gesture, and is closed when the test `t` ends.
// The function `prepare` runs in it before the page's own code.
export async function openPage(t, address = "/", prepare = () => {}) {
  const tab = await browser.open(address, prepare);
  t.after(() => tab.close());
  await tab.run(`(${waitFor})(".page")`);
  await drawn(tab);
  return tab;
}

// Waits for an element to be drawn, and brings it into view, with no gesture or change of focus.
export async function middleOf(tab, selector) {
  await tab.run(`(${waitFor})(${JSON.stringify(selector)})`);
  await tab.run(`${element(selector)}.scrollIntoView({ block: "center" })`);
  await drawn(tab);
  const box = await tab.run(`${element(selector)}.getBoundingClientRect().toJSON()`);
  return { x: box.x + box.width / 2, y: box.y + box.height / 2 };
}

export const focus = (tab, selector) => tab.run(`${element(selector)}.focus()`);

export const textOf = (tab, selector) => tab.run(`${element(selector)}.textContent.trim()`);

// The steps on the pad, as in "x..x".
export const stepsOnPad = (tab) => tab.run(`(${readSteps})()`);
