// Real presses of a key, a mouse button or a finger. Unlike a script's, these have a time of their
// own, and count with the browser as a gesture only when a person's would.
import { setTimeout as sleep } from "node:timers/promises";

// Each sends one half of a press. A `timestamp` is in seconds since 1970.
export const devices = {
  key: (tab, isDown, { timestamp }) =>
    tab.tell("Input.dispatchKeyEvent", {
      type: isDown ? "keyDown" : "keyUp",
      key: "t",
      windowsVirtualKeyCode: 84,
      timestamp,
    }),
  mouse: (tab, isDown, { x, y, timestamp }) =>
    tab.tell("Input.dispatchMouseEvent", {
      type: isDown ? "mousePressed" : "mouseReleased",
      button: "left",
      clickCount: 1,
      x,
      y,
      timestamp,
    }),
  touch: (tab, isDown, { x, y, timestamp }) =>
    tab.tell("Input.dispatchTouchEvent", {
      type: isDown ? "touchStart" : "touchEnd",
      touchPoints: isDown ? [{ x, y }] : [],
      timestamp,
    }),
};

// Presses at each of these times, without waiting for the page. With `delayMs`, no press reaches
// the page until that long after the first was made.
export async function tapAt(tab, device, point, timesMs, delayMs = 0) {
  const startMs = Date.now(), sent = [];
  for (const downMs of timesMs) {
    for (const [isDown, ms] of [[true, downMs], [false, downMs + 40]]) {
      await sleep(Math.max(startMs + Math.max(ms, delayMs) - Date.now(), 0));
      sent.push(devices[device](tab, isDown, { ...point, timestamp: (startMs + ms) / 1000 }));
    }
  }
  await Promise.all(sent);
}
