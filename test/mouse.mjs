#!/usr/bin/env node
// What a page test's mouse can't do: drag with another button, or go on when the focus has left.
import assert from "node:assert/strict";
import { withChromium } from "./support/chromium.mjs";

// These are on Calving Ground's unrolled tent, with the peak at (0, 0).
const redBlanket = [-82, 98], gap = [120, 220], furtherOn = [60, 300];

// The DevTools protocol has a bit for each button, and one for each key that's held.
const left = { button: "left", buttons: 1 }, right = { button: "right", buttons: 2 };
const leftWithControl = { ...left, modifiers: 2 };

async function mouse(tab, type, [across, down], held) {
  const board = await tab.box("#board");
  const [x, y] = [board.x + (across + 450) * board.width / 900, board.y + (down + 66) * board.width / 900];
  await tab.send("Input.dispatchMouseEvent", { type, x, y, ...held });
  await tab.settle();
}

async function assertAsFound(tab, line) {
  assert.deepEqual(await tab.texts("#chosen, #coverage"), [line, "77% covered"]);
  assert.ok(await tab.isDisabled("Undo") && await tab.isDisabled("Start over"));
}

await withChromium([], async browser => {
  const tab = await browser.open({ width: 1280, height: 800 });
  for (const held of [right, leftWithControl]) {
    for (const [type, point] of [["mousePressed", redBlanket], ["mouseMoved", gap], ["mouseReleased", gap]]) {
      await mouse(tab, type, point, held);
      await assertAsFound(tab, "Pick a cover to work on");
    }
  }

  await mouse(tab, "mousePressed", redBlanket, left);
  await mouse(tab, "mouseMoved", gap, left);
  assert.notDeepEqual(await tab.texts("#coverage"), ["77% covered"]);
  await tab.run(() => dispatchEvent(new FocusEvent("blur")));
  await tab.settle();
  await assertAsFound(tab, "Red blanket turned 0°");
  for (const type of ["mouseMoved", "mouseReleased"]) {
    await mouse(tab, type, furtherOn, left);
    await assertAsFound(tab, "Red blanket turned 0°");
  }
});
