#!/usr/bin/env node
// The graphics restart in a shower, with a hint showing and a cover in the hand.
import assert from "node:assert/strict";
import { withChromium } from "./support/chromium.mjs";
import { accelerated, open, pictures, restartGraphics } from "./support/pictures.mjs";

await withChromium(accelerated, async browser => {
  const tab = await open(browser);
  await tab.click("Hint");
  await tab.click("Test shower");
  const { x, y } = await tab.box(`[aria-label="Lay Fawn hide"]`);
  for (const [type, right] of [["mousePressed", 30], ["mouseMoved", 50]]) {
    await tab.send("Input.dispatchMouseEvent", { type, x: x + right, y: y + 30, button: "left" });
  }

  await tab.settle();
  const before = [await pictures(tab), await tab.texts("body")];
  assert.equal((await tab.texts(".carried")).length, 1);
  await restartGraphics(browser, tab);
  assert.deepEqual([await pictures(tab), await tab.texts("body")], before, "The drag was disturbed.");
});
