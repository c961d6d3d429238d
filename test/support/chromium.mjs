// Drives the built site in Chromium, for what a page test can't do to a browser.
import { spawn } from "node:child_process";
import { once } from "node:events";
import { existsSync, mkdtempSync, readFileSync, rmSync } from "node:fs";
import { createServer } from "node:http";
import { tmpdir } from "node:os";
import { extname, join } from "node:path";
import { setTimeout as sleep } from "node:timers/promises";

const types = { ".html": "text/html", ".js": "text/javascript", ".css": "text/css" };

// Starts Chromium with these flags, and gives `use` a way to open tabs and to command the browser.
export async function withChromium(flags, use) {
  const server = createServer((request, response) => {
    const file = join(process.env.SITE, request.url === "/" ? "index.html" : request.url);
    if (!existsSync(file)) return response.writeHead(404).end();
    response.writeHead(200, { "content-type": types[extname(file)] ?? "" }).end(readFileSync(file));
  });
  await once(server.listen(0, "127.0.0.1"), "listening");

  // Root can't have Chromium's sandbox.
  const profile = mkdtempSync(join(tmpdir(), "tent-"));
  const chromium = spawn(
    process.env.CHROME_PATH ?? "chromium",
    ["--headless", "--remote-debugging-pipe", `--user-data-dir=${profile}`, ...flags]
      .concat(process.getuid?.() === 0 ? ["--no-sandbox"] : []),
    { stdio: ["ignore", "ignore", "ignore", "pipe", "pipe"] },
  );
  const exited = once(chromium, "exit");
  const send = connect(chromium.stdio[3], chromium.stdio[4]);
  const url = `http://127.0.0.1:${server.address().port}/`;
  try {
    await use({ send, open: options => open(send, url, options) });
  } finally {
    send("Browser.close");
    await exited;
    server.close();
    rmSync(profile, { recursive: true, force: true, maxRetries: 10 });
  }
}

// The DevTools protocol's messages are JSON, and each ends with a zero byte.
function connect(input, output) {
  const waiting = new Map();
  let unread = "";
  output.setEncoding("utf8").on("data", text => {
    const messages = (unread + text).split("\0");
    unread = messages.pop();
    for (const message of messages.map(json => JSON.parse(json))) waiting.get(message.id)?.(message);
  });

  return (method, params, sessionId) => new Promise((resolve, reject) => {
    const id = waiting.size + 1;
    waiting.set(id, ({ result, error }) => error ? reject(Error(error.message)) : resolve(result));
    input.write(JSON.stringify({ id, method, params, sessionId }) + "\0");
  });
}

// Opens the game with nothing saved, and with no animation. `first` runs before the page does.
async function open(sendToBrowser, url, { width, height, touch = false, first = () => {} }) {
  const context = await sendToBrowser("Target.createBrowserContext");
  const target = await sendToBrowser("Target.createTarget", { url: "about:blank", ...context });
  const { sessionId } = await sendToBrowser("Target.attachToTarget", { ...target, flatten: true });
  const send = (method, params) => sendToBrowser(method, params, sessionId);

  // Calls a function in the page.
  async function run(code, ...args) {
    const { result, exceptionDetails } = await send("Runtime.evaluate", {
      expression: `(${code})(...${JSON.stringify(args)})`, returnByValue: true, awaitPromise: true,
    });
    if (exceptionDetails) throw Error(exceptionDetails.exception.description);
    return result.value;
  }

  const settle = () => run(async () => {
    for (let frame = 0; frame < 3; frame++) await new Promise(requestAnimationFrame);
  });

  await send("Page.enable");
  await send("Page.addScriptToEvaluateOnNewDocument", { source: `(${first})()` });
  await send("Emulation.setDeviceMetricsOverride", { width, height, deviceScaleFactor: 1, mobile: touch });
  await send("Emulation.setTouchEmulationEnabled", { enabled: touch });
  await send("Emulation.setEmulatedMedia", { features: [{ name: "prefers-reduced-motion", value: "reduce" }] });
  await send("Page.navigate", { url });
  await until("the page loads", () => run(() => document.querySelector("#board") !== null));
  return {
    send,
    run,
    settle,
    box: selector => run(it => document.querySelector(it).getBoundingClientRect().toJSON(), selector),
    texts: selector => run(it => [...document.querySelectorAll(it)].map(match => match.textContent), selector),
    isDisabled: label => run(it => document.querySelector(`[aria-label="${it}"]`).disabled, label),
    close: () => sendToBrowser("Target.disposeBrowserContext", context),

    async click(label) {
      await run(it => [...document.querySelectorAll("button")]
        .find(button => (button.ariaLabel ?? button.textContent) === it).click(), label);
      await settle();
    },

    // Lands a finger on the first point of the window, moves it through the others and lifts it.
    async touch(points, radius = 1) {
      for (const [at, [x, y]] of points.entries()) {
        const touchPoints = [{ x, y, radiusX: radius, radiusY: radius }];
        await send("Input.dispatchTouchEvent", { type: at === 0 ? "touchStart" : "touchMove", touchPoints });
      }
      await send("Input.dispatchTouchEvent", { type: "touchEnd", touchPoints: [] });
      await settle();
    },
  };
}

export async function until(what, isTrue) {
  const deadline = Date.now() + 60_000;
  while (!await isTrue()) {
    if (Date.now() > deadline) throw Error(`It never happened that ${what}.`);
    await sleep(100);
  }
}
