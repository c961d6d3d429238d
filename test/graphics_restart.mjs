#!/usr/bin/env node
// A browser wipes its canvases when its graphics restart, which a page test can't make it do.
import assert from "node:assert/strict";
import { until, withChromium } from "./support/chromium.mjs";

// Without these, canvases are drawn in software, and a restart leaves them alone.
const accelerated = ["--use-angle=swiftshader", "--ignore-gpu-blocklist", "--enable-gpu-rasterization"];

// Counts the board's restorations, and finds every canvas that's drawn on, on the page or off it.
function watchCanvases() {
  window.restorations = 0;
  addEventListener("contextrestored", event => restorations += event.target.id === "board", true);
  window.canvases = new Set();
  const getContext = HTMLCanvasElement.prototype.getContext;
  HTMLCanvasElement.prototype.getContext = function (...args) {
    canvases.add(this);
    return getContext.apply(this, args);
  };
}

const open = browser => browser.open({ width: 1280, height: 800, first: watchCanvases });

// A digest of each picture on the page.
const pictures = tab => tab.run(() => Promise.all([...document.querySelectorAll("canvas")].map(async canvas => {
  const digest = await crypto.subtle.digest("SHA-1", new TextEncoder().encode(canvas.toDataURL()));
  return `${canvas.id || canvas.parentElement.textContent} ${new BigUint64Array(digest, 0, 1)[0]}`;
})));

async function restartGraphics(browser, tab) {
  const before = await tab.run(() => restorations);
  await browser.send("Browser.crashGpuProcess");
  await until("every canvas is restored", () => tab.run(
    it => restorations > it && [...canvases].every(canvas => !canvas.getContext("2d").isContextLost()),
    before,
  ));
  await tab.settle();
}

await withChromium(accelerated, async browser => {
  const tab = await open(browser);
  await tab.click("A Hurried Pitch");
  await tab.click("Red blanket");
  await tab.send("Input.dispatchKeyEvent", { type: "keyDown", key: "e" });
  await tab.settle();
  const pitch = await pictures(tab);
  assert.equal(pitch.length, 10);
  await restartGraphics(browser, tab);
  assert.deepEqual(await pictures(tab), pitch, "The pictures didn't come back.");
  assert.deepEqual(await tab.texts("#chosen"), ["Red blanket turned 15°"]);
  await tab.click("Undo");
  assert.ok(await tab.isDisabled("Start over") && await tab.isDisabled("Undo"));

  await tab.click("River Crossing");
  const river = await pictures(tab);
  assert.equal(river.length, 2 + (await tab.texts(".sledge small")).length);
  await restartGraphics(browser, tab);
  assert.deepEqual(await pictures(tab), river, "The sledge's pictures didn't come back.");
});

// The restart comes in a shower, with a hint showing and a cover in the hand.
await withChromium(accelerated, async browser => {
  const tab = await open(browser);
  await tab.click("Hint");
  await tab.click("Test shower");
  const { x, y } = await tab.box(`[aria-label="Lay Fawn hide"]`);
  for (const [type, right] of [["mousePressed", 30], ["mouseMoved", 50]]) {
    await tab.send("Input.dispatchMouseEvent", { type, x: x + right, y: y + 30, button: "left" });
  }

  await tab.settle();
  const before = [await pictures(tab), await tab.texts("body")];
  assert.equal((await tab.texts(".carried")).length, 1);
  await restartGraphics(browser, tab);
  assert.deepEqual([await pictures(tab), await tab.texts("body")], before, "The drag was disturbed.");
});

// A browser may wipe any one canvas alone, and restores them in any order. Whichever it is, no
// picture may differ, then or when it's next drawn.
await withChromium([], async browser => {
  for (let at = 0, count = 1; at < count; at++) {
    const tab = await open(browser);
    await tab.click("Red blanket");
    const before = await pictures(tab);
    count = await tab.run(at => {
      const canvas = [...canvases][at];
      canvas.getContext("2d").reset();
      canvas.dispatchEvent(new Event("contextrestored"));
      return canvases.size;
    }, at);

    await tab.settle();
    assert.deepEqual(await pictures(tab), before, `Canvas ${at} of ${count} didn't come back.`);
    for (const label of ["Lay Fawn hide", "Lay Ochre canvas", "Start over", "Red blanket"]) {
      await tab.click(label);
    }

    assert.deepEqual(await pictures(tab), before, `Canvas ${at} of ${count} was drawn from while blank.`);
    await tab.close();
  }
});
