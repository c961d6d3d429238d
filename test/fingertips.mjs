#!/usr/bin/env node
// What a page test's finger can't do. A real one is broad, so the browser gives its tap to the
// likeliest control that it overlaps, and browsers differ on how far it may slip.
import assert from "node:assert/strict";
import { withChromium } from "./support/chromium.mjs";

// Notes each button that a finger presses.
function notePresses() {
  window.pressed = [];
  addEventListener("click", event => {
    const button = event.target.closest("button");
    if (event.isTrusted && button) pressed.push(button.ariaLabel ?? button.textContent);
  }, true);
}

// An upright phone's board stays put, so any control can be brought up against its edge.
function scrollUpToBoard(selector) {
  const box = it => document.querySelector(it).getBoundingClientRect();
  scrollBy(0, box(selector).top - box("#board").height - 3);
}

// The points just inside the board's edge that are nearest to each button round it.
function pointsBesideButtons() {
  const board = document.querySelector("#board").getBoundingClientRect();
  const within = (value, low, high) => Math.min(Math.max(value, low + 1), high - 1);
  return [...document.querySelectorAll("button")]
    .map(button => button.getBoundingClientRect())
    .filter(box => box.bottom > board.top - 30 && box.top < board.bottom + 30)
    .filter(box => box.right > board.left - 30 && box.left < board.right + 30)
    .map(box => [
      within(box.x + box.width / 2, board.left, board.right),
      within(box.y + box.height / 2, board.top, board.bottom),
    ]);
}

await withChromium([], async browser => {
  for (const [width, height] of [[320, 568], [390, 844], [844, 390], [820, 1180], [1180, 820]]) {
    const tab = await browser.open({ width, height, touch: true, first: notePresses });
    await tab.click("Hint");
    let taps = 0;

    for (const selector of ["h1", `[aria-label="Flip"]`, ".sledge button"]) {
      await tab.run(scrollUpToBoard, selector);
      for (const point of await tab.run(pointsBesideButtons)) {
        for (const radius of [8, 25]) {
          await tab.click("Red blanket");
          await tab.touch([point], radius);
          taps += 1;
          const where = `at ${point}, with a radius of ${radius}, in ${width} by ${height}`;
          assert.deepEqual(await tab.run(() => pressed), [], `A tap on the board went astray ${where}.`);
          assert.ok(await tab.isDisabled("Undo"), `A tap on the board changed the tent ${where}.`);
        }
      }
    }

    assert.ok(taps > 0);
    await tab.close();
  }
});

// Android sends no click after a slip of more than eight pixels, so the sledge can't wait for one.
await withChromium(["--touch-slop-distance=8"], async browser => {
  const tab = await browser.open({ width: 390, height: 844, touch: true });
  const { x, y } = await tab.box(`[aria-label="Lay Fawn hide"]`);
  await tab.touch([[x + 30, y + 30], [x + 39, y + 30]]);
  assert.deepEqual(await tab.texts(".sledge small"), ["Ochre canvas"]);
});
