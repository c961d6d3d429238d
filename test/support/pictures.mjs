// Finds the game's canvases, compares what they show, and has the browser wipe them.
import { until } from "./chromium.mjs";

// Counts the board's restorations, and finds every canvas that's drawn on, on the page or off it.
function watchCanvases() {
  window.restorations = 0;
  addEventListener("contextrestored", event => restorations += event.target.id === "board", true);
  window.canvases = new Set();
  const getContext = HTMLCanvasElement.prototype.getContext;
  HTMLCanvasElement.prototype.getContext = function (...args) {
    canvases.add(this);
    return getContext.apply(this, args);
  };
}

export const open = browser => browser.open({ width: 900, height: 700, first: watchCanvases });

// A digest of each picture on the page.
export const pictures = tab => tab.run(() => Promise.all([...document.querySelectorAll("canvas")].map(async canvas => {
  const digest = await crypto.subtle.digest("SHA-1", new TextEncoder().encode(canvas.toDataURL()));
  return `${canvas.id || canvas.parentElement.textContent} ${new BigUint64Array(digest, 0, 1)[0]}`;
})));

// Without these, canvases are drawn in software, and a restart leaves them alone.
export const accelerated = ["--use-angle=swiftshader", "--ignore-gpu-blocklist", "--enable-gpu-rasterization"];

export async function restartGraphics(browser, tab) {
  const before = await tab.run(() => restorations);
  await browser.send("Browser.crashGpuProcess");
  await until("every canvas is restored", () => tab.run(
    it => restorations > it && [...canvases].every(canvas => !canvas.getContext("2d").isContextLost()),
    before,
  ));
  await tab.settle();
}
