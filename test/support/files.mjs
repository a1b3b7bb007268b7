// Catches the files that the page offers, and reads a WAV file back.
import assert from "node:assert/strict";
import { rate } from "./samples.mjs";

// This one runs in the tab, before the page's own code.
export function catchFiles() {
  const blobs = new Map();
  const { createObjectURL } = URL;
  URL.createObjectURL = (blob) => {
    const url = createObjectURL(blob);
    blobs.set(url, blob);
    return url;
  };

  window.files = [];
  HTMLAnchorElement.prototype.click = function () {
    files.push({ name: this.download, blob: blobs.get(this.href) });
  };

  // Waits for a file's name, or else for the words of a notice.
  window.outcome = async () => {
    for (;;) {
      const said = files[0]?.name ?? document.querySelector(".toast")?.textContent;
      if (said) return said;
      await new Promise(requestAnimationFrame);
    }
  };

  window.readFile = (from, to) => new Promise((resolve) => {
    const reader = new FileReader();
    reader.onload = () => resolve(reader.result.split(",")[1]);
    reader.readAsDataURL(files[0].blob.slice(from, to));
  });
}

// Presses the button, and returns the file's name, or else the words of a notice.
export async function download(tab, button) {
  await tab.click(button);
  return tab.run("outcome()");
}

async function bytesOfFile(tab) {
  const [size, step] = [await tab.run("files[0].blob.size"), 500_000];
  const pieces = [];
  for (let from = 0; from < size; from += step) {
    pieces.push(Buffer.from(await tab.run(`readFile(${from}, ${from + step})`), "base64"));
  }
  return Buffer.concat(pieces);
}

// Returns each ear's samples, out of 1.
export async function earsOfFile(tab) {
  const wav = await bytesOfFile(tab);
  const tags = [0, 8, 12, 36].map((at) => wav.toString("latin1", at, at + 4));
  assert.deepEqual(tags, ["RIFF", "WAVE", "fmt ", "data"]);
  assert.deepEqual([20, 22, 32, 34].map((at) => wav.readUInt16LE(at)), [1, 2, 4, 16]);
  assert.deepEqual(
    [4, 16, 24, 28, 40].map((at) => wav.readUInt32LE(at)),
    [wav.length - 8, 16, rate, rate * 4, wav.length - 44],
  );
  const frames = new Float32Array((wav.length - 44) / 4);
  return [44, 46].map((first) => frames.map((_, at) => wav.readInt16LE(first + at * 4) / 32_767));
}
