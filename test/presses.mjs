#!/usr/bin/env node
// Holds real presses in Chromium while the music plays, on a clock that the test controls.
import assert from "node:assert/strict";
import { test } from "node:test";
import { devices } from "./support/devices.mjs";
import { drawn, middleOf, openPage, textOf } from "./support/page.mjs";
import { clockAndTape } from "./support/tape.mjs";

// Two people, who swap a squeeze every 100 ms.
const seesaw = "/?song=2.1.2.0.600-0.0.0-0.0.0-0.0.0-2.0.0-0.0.0-0.0.0";

// Takes a point in the coordinates of the first person's drawing.
const onFigure = (x, y) => async (tab) => {
  await middleOf(tab, ".body");
  return tab.run(`new DOMPoint(${x}, ${y})
    .matrixTransform(document.querySelector(".body").getScreenCTM()).toJSON()`);
};

const targets = {
  "a mouth": onFigure(25, 35.5),
  "an eye": onFigure(19.5, 27),
  "a cheek": onFigure(15, 32),
  "a shirt": onFigure(25, 60),
  "a string's number": (tab) => middleOf(tab, ".knot"),
  "a peg": (tab) => middleOf(tab, ".woodblock .peg:last-child"),
};

const canUndo = (tab) => tab.run(`!document.querySelector("[aria-label=Undo]").disabled`);

for (const device of ["mouse", "touch"]) {
  for (const [target, find] of Object.entries(targets)) {
    test(`a press by ${device} on ${target} counts once, though a beat comes`, async (t) => {
      const tab = await openPage(t, seesaw, clockAndTape);
      await tab.click("Play");
      for (const startMs of [10, 110]) {
        await tab.click("Rewind");
        await tab.run(`tape.wait(${startMs})`);
        const point = await find(tab);
        await devices[device](tab, true, point);
        await tab.run("tape.wait(120)");
        await drawn(tab);
        await devices[device](tab, false, point);
        await drawn(tab);
        assert.equal(await canUndo(tab), true, `from ${startMs} ms`);
        await tab.click("Undo");
        await drawn(tab);
        assert.equal(await canUndo(tab), false, `from ${startMs} ms`);
      }
    });
  }
}

// A browser drops a press if what it landed on is removed, or if its control moves away. This runs
// in the page, and names each control that the next beats do either to.
async function findUnsteadyControls(beats) {
  const canBePressed = (part) => getComputedStyle(part).pointerEvents !== "none";
  const placeOf = (control) => JSON.stringify(control.getBoundingClientRect());
  const unsteady = new Set();
  for (let beat = 0; beat < beats; beat++) {
    const controls = [...document.querySelectorAll("button, select, input")].map((control) => ({
      control,
      name: control.ariaLabel ?? control.textContent,
      place: placeOf(control),
      parts: [control, ...control.querySelectorAll("*")].filter(canBePressed),
    }));
    await tape.wait(100);
    await new Promise(requestAnimationFrame);
    for (const { control, name, place, parts } of controls) {
      if (!parts.every((part) => part.isConnected)) unsteady.add(`${name} lost a part`);
      if (placeOf(control) !== place) unsteady.add(`${name} moved`);
    }
  }
  return [...unsteady];
}

for (const width of [320, 390, 720, 1130, 1280]) {
  test(`no beat takes a control from under a press, at a width of ${width}`, async (t) => {
    // Sixteen people, with five strings and the whole band.
    const crowd = `/?song=16.4681.41481.0.600${"-21845.0.0".repeat(6)}`;
    const tab = await openPage(t, crowd, clockAndTape);
    await tab.click("Play");
    const screen = { width, height: 800, deviceScaleFactor: 1, mobile: false };
    await tab.tell("Emulation.setDeviceMetricsOverride", screen);

    // From each of these, the beat's number soon gets longer.
    for (const beat of [1, 95, 995, 9995, 99_995]) {
      await tab.type("Go to beat", beat);
      await tab.click("Go");
      await drawn(tab);
      assert.deepEqual(await tab.run(`(${findUnsteadyControls})(10)`), [], `from beat ${beat}`);
      assert.equal(await textOf(tab, ".showing"), `Beat ${(beat + 10).toLocaleString("en-US")}`);
    }
  });
}
