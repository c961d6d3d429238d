#!/usr/bin/env node
// A browser wipes its canvases when its graphics restart, which a page test can't make it do.
import assert from "node:assert/strict";
import { until, withChromium } from "./support/chromium.mjs";

// Without these, canvases are drawn in software, and a restart leaves them alone.
const accelerated = ["--use-angle=swiftshader", "--ignore-gpu-blocklist", "--enable-gpu-rasterization"];

function countRestorations() {
  window.restorations = 0;
  addEventListener("contextrestored", event => restorations += event.target.id === "board", true);
}

const open = browser => browser.open({ width: 1280, height: 800, first: countRestorations });

// A digest of each picture on the page.
const pictures = tab => tab.run(() => Promise.all([...document.querySelectorAll("canvas")].map(async canvas => {
  const digest = await crypto.subtle.digest("SHA-1", new TextEncoder().encode(canvas.toDataURL()));
  return `${canvas.id || canvas.parentElement.textContent} ${new BigUint64Array(digest, 0, 1)[0]}`;
})));

async function restartGraphics(browser, tab) {
  const before = await tab.run(() => restorations);
  await browser.send("Browser.crashGpuProcess");
  await until("the board is restored", async () => await tab.run(() => restorations) > before);
  await tab.settle();
}

await withChromium(accelerated, async browser => {
  const tab = await open(browser);
  await tab.click("A Hurried Pitch");
  await tab.click("Red blanket");
  await tab.send("Input.dispatchKeyEvent", { type: "keyDown", key: "e" });
  await tab.settle();
  const pitch = await pictures(tab);
  assert.equal(pitch.length, 10);
  await restartGraphics(browser, tab);
  assert.deepEqual(await pictures(tab), pitch, "The pictures didn't come back.");
  assert.deepEqual(await tab.texts("#chosen"), ["Red blanket turned 15°"]);
  await tab.click("Undo");
  assert.ok(await tab.isDisabled("Start over") && await tab.isDisabled("Undo"));

  await tab.click("River Crossing");
  const river = await pictures(tab);
  assert.equal(river.length, 2 + (await tab.texts(".sledge small")).length);
  await restartGraphics(browser, tab);
  assert.deepEqual(await pictures(tab), river, "The sledge's pictures didn't come back.");
});
