#!/usr/bin/env node
// A browser may wipe any one canvas alone, and restores them in any order. Whichever it is, no
// picture may differ, then or when it's next drawn.
import assert from "node:assert/strict";
import { withChromium } from "./support/chromium.mjs";
import { open, pictures } from "./support/pictures.mjs";

await withChromium([], async browser => {
  for (let at = 0, count = 1; at < count; at++) {
    const tab = await open(browser);
    await tab.click("Red blanket");
    const before = await pictures(tab);
    count = await tab.run(at => {
      const canvas = [...canvases][at];
      canvas.getContext("2d").reset();
      canvas.dispatchEvent(new Event("contextrestored"));
      return canvases.size;
    }, at);

    await tab.settle();
    assert.deepEqual(await pictures(tab), before, `Canvas ${at} of ${count} didn't come back.`);
    for (const label of ["Lay Fawn hide", "Lay Ochre canvas", "Start over", "Red blanket"]) {
      await tab.click(label);
    }

    assert.deepEqual(await pictures(tab), before, `Canvas ${at} of ${count} was drawn from while blank.`);
    await tab.close();
  }
});
