// Serves the built site on the loopback address, and drives it in a headless Chromium.
import { spawn } from "node:child_process";
import { once } from "node:events";
import { existsSync } from "node:fs";
import { mkdtemp, readFile, rm } from "node:fs/promises";
import { createServer } from "node:http";
import { tmpdir } from "node:os";
import { delimiter, extname, join } from "node:path";

const contentTypes = { ".html": "text/html", ".js": "text/javascript", ".css": "text/css" };
const arrowCodes = { ArrowLeft: 37, ArrowUp: 38, ArrowRight: 39, ArrowDown: 40 };
const keyCodes = { Tab: 9, Enter: 13, ".": 190, ...arrowCodes };

function findChromium() {
  const names = ["chromium", "chromium-browser", "google-chrome"];
  const onPath = process.env.PATH.split(delimiter).flatMap((folder) =>
    names.map((name) => join(folder, name)),
  );
  const found = process.env.CHROME || process.env.CHROME_PATH || onPath.find(existsSync);
  if (!found) throw new Error("Chromium wasn't found. Put it on PATH, or set CHROME_PATH.");
  return found;
}

async function serve(folder) {
  const server = createServer(async (request, response) => {
    const { pathname } = new URL(request.url, "http://127.0.0.1");
    const file = join(folder, pathname === "/" ? "index.html" : pathname);
    const body = await readFile(file).catch(() => null);
    response.setHeader("content-type", contentTypes[extname(file)] ?? "application/octet-stream");
    response.writeHead(body ? 200 : 404).end(body);
  });
  await once(server.listen(0, "127.0.0.1"), "listening");
  return server;
}

// Returns a function that sends one command of the DevTools protocol, and waits for its answer.
function connect(chromium) {
  const [, , , commands, answers] = chromium.stdio;
  const waiting = [];
  let unread = "";
  answers.setEncoding("utf8").on("data", (text) => {
    const messages = (unread + text).split("\0");
    unread = messages.pop();
    for (const { id, result, error } of messages.map((message) => JSON.parse(message))) {
      if (error) waiting[id]?.reject(new Error(error.message));
      else waiting[id]?.resolve(result);
    }
  });
  chromium.on("exit", () => waiting.forEach(({ reject }) => reject(new Error("Chromium ended"))));
  return (method, params, sessionId) =>
    new Promise((resolve, reject) => {
      const id = waiting.push({ resolve, reject }) - 1;
      commands.write(`${JSON.stringify({ id, method, params, sessionId })}\0`);
    });
}

// This one runs in the page.
async function pressButton(label) {
  for (let frame = 0; frame < 1200; frame++) {
    const button = [...document.querySelectorAll("button, [role=menuitem]")].find(
      (it) => (it.ariaLabel ?? it.textContent.trim()) === label && !it.disabled,
    );
    if (button) return button.click();
    await new Promise(requestAnimationFrame);
  }
  throw new Error(`There's no button called ${label}`);
}

// So does this one.
async function fillIn(label, text) {
  const field = [...document.querySelectorAll("input")].find(
    (it) => (it.ariaLabel ?? it.labels[0]?.textContent.trim()) === label,
  );
  field.value = text;
  for (const type of ["input", "change"]) field.dispatchEvent(new Event(type, { bubbles: true }));
  await new Promise(requestAnimationFrame);
}

export async function startBrowser(site) {
  const program = findChromium();
  const server = await serve(site);
  const profile = await mkdtemp(join(tmpdir(), "squeeze-"));
  const flags = ["--headless", "--remote-debugging-pipe", `--user-data-dir=${profile}`];
  flags.push("--mute-audio", "--disable-gpu", "--disable-background-networking");

  // This is how `stet test` is told that Chromium's own sandbox can't start on a machine.
  if (process.env.STET_NO_BROWSER_SANDBOX) flags.push("--no-sandbox");
  const stdio = ["ignore", "ignore", "ignore", "pipe", "pipe"];
  const chromium = spawn(program, flags, { stdio, timeout: 300_000 });
  const send = connect(chromium);

  // Opens a tab with empty storage. The function `prepare` runs in it before the page does.
  async function open(address, prepare) {
    const { browserContextId } = await send("Target.createBrowserContext");
    const { targetId } = await send("Target.createTarget", { url: "about:blank", browserContextId });
    const { sessionId } = await send("Target.attachToTarget", { targetId, flatten: true });
    const tell = (method, params) => send(method, params, sessionId);
    await tell("Page.enable");
    await tell("Page.addScriptToEvaluateOnNewDocument", { source: `(${prepare})()` });
    await tell("Page.navigate", { url: `http://127.0.0.1:${server.address().port}${address}` });

    async function run(expression, userGesture = false) {
      const options = { expression, userGesture, awaitPromise: true, returnByValue: true };
      const { result, exceptionDetails } = await tell("Runtime.evaluate", options);
      if (exceptionDetails) throw new Error(result.description);
      return result.value;
    }

    // Presses a key as a keyboard would, so the browser acts on it unless the page prevents that.
    async function press(key, { ctrl = false, shift = false, isRepeat = false } = {}) {
      const isCharacter = key.length === 1;
      const event = {
        key,
        windowsVirtualKeyCode: keyCodes[key] ?? key.toUpperCase().charCodeAt(0),
        modifiers: (ctrl ? 2 : 0) + (shift ? 8 : 0),
      };
      const text = key === "Enter" ? "\r" : isCharacter && !ctrl ? key : undefined;
      await tell("Input.dispatchKeyEvent", { ...event, type: "keyDown", text, autoRepeat: isRepeat });
      await tell("Input.dispatchKeyEvent", { ...event, type: "keyUp" });
      await run("new Promise(requestAnimationFrame)");
    }

    return {
      tell,
      run,
      press,
      type: (label, text) => run(`(${fillIn})(${JSON.stringify(label)}, "${text}")`),
      click: (label) => run(`(${pressButton})(${JSON.stringify(label)})`, true),
      close: () => send("Target.disposeBrowserContext", { browserContextId }),
    };
  }

  async function stop() {
    server.close();
    await Promise.allSettled([once(chromium, "exit"), send("Browser.close")]);
    await rm(profile, { recursive: true, force: true, maxRetries: 10 });
  }

  return { open, stop };
}
