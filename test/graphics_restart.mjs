#!/usr/bin/env node
// A browser wipes its canvases when its graphics restart, which a page test can't make it do.
import assert from "node:assert/strict";
import { withChromium } from "./support/chromium.mjs";
import { accelerated, open, pictures, restartGraphics } from "./support/pictures.mjs";

await withChromium(accelerated, async browser => {
  const tab = await open(browser);
  await tab.click("A Hurried Pitch");
  await tab.click("Red blanket");
  await tab.send("Input.dispatchKeyEvent", { type: "keyDown", key: "e" });
  await tab.settle();
  const pitch = await pictures(tab);
  assert.equal(pitch.length, 10);
  await restartGraphics(browser, tab);
  assert.deepEqual(await pictures(tab), pitch, "The pictures didn't come back.");
  assert.deepEqual(await tab.texts("#chosen"), ["Red blanket turned 15°"]);
  await tab.click("Undo");
  assert.ok(await tab.isDisabled("Start over") && await tab.isDisabled("Undo"));

  await tab.click("River Crossing");
  const river = await pictures(tab);
  assert.equal(river.length, 2 + (await tab.texts(".sledge small")).length);
  await restartGraphics(browser, tab);
  assert.deepEqual(await pictures(tab), river, "The sledge's pictures didn't come back.");
});
