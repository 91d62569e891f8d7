// Serves the built site on the loopback address, and drives Chromium through its debugging pipe.
import assert from "node:assert/strict";
import { spawn } from "node:child_process";
import { once } from "node:events";
import { mkdtemp, readFile, rm } from "node:fs/promises";
import { createServer } from "node:http";
import { tmpdir } from "node:os";
import { extname, join } from "node:path";
import { decodePng } from "./png.mjs";

const types = { ".html": "text/html", ".js": "text/javascript", ".css": "text/css", ".svg": "image/svg+xml" };
const timeLimitMs = 300_000;

// A picture has this many pixels to each of the page's, so that thin lines come out solid.
const scale = 3;

// Calls `use` with a function that opens the page, and then stops all that it started. The page is
// served in a folder, and whatever a script does, it may ask for nothing outside that.
export async function withSite(site, use) {
  const servers = [], strays = new Set();
  const profile = await mkdtemp(join(tmpdir(), "pixels-"));
  const browser = launch(profile);
  const send = connect(browser);
  const closed = new Promise((resolve) => browser.on("close", resolve));
  try {
    await use(async ({ folder = "/course/drill/", rest = "", ...device }) => {
      const server = await serve(site, folder, strays);
      servers.push(server);
      return open(send, `http://127.0.0.1:${server.address().port}${folder}${rest}`, device);
    });
  } finally {
    send("Browser.close").catch(() => {});
    await closed;
    for (const server of servers) server.close();
    await rm(profile, { recursive: true, force: true, maxRetries: 5 });
    assert.deepEqual([...strays], [], "the page asked for something outside its folder");
  }
}

// Serves the site's files in a folder, and nothing outside it.
async function serve(site, folder, strays) {
  const server = createServer(async (request, response) => {
    const [path] = request.url.split("?");
    if (!path.startsWith(folder)) strays.add(path);
    const file = join(site, path.slice(folder.length) || "index.html");
    const body = path.startsWith(folder) ? await readFile(file).catch(() => null) : null;
    response.writeHead(body ? 200 : 404, { "content-type": types[extname(file)] ?? "text/plain" });
    response.end(body);
  });
  await once(server.listen(0, "127.0.0.1"), "listening");
  return server;
}

// Chromium is found, and sandboxed or not, by the settings that Stet's page tests go by.
function launch(profile) {
  const { CHROME, CHROME_PATH, STET_NO_BROWSER_SANDBOX } = process.env;
  const flags = ["--headless", "--remote-debugging-pipe", "--force-color-profile=srgb"];
  flags.push("--hide-scrollbars", "--disable-background-networking", `--user-data-dir=${profile}`);
  if (STET_NO_BROWSER_SANDBOX) flags.push("--no-sandbox");
  return spawn(CHROME ?? CHROME_PATH ?? "chromium", flags, {
    stdio: ["ignore", "ignore", "ignore", "pipe", "pipe"],
    timeout: timeLimitMs,
  });
}

// Each message on the pipe is JSON, and ends with a zero byte.
function connect(browser) {
  const [requests, replies] = browser.stdio.slice(3);
  const waiting = new Map();
  let lastId = 0, unread = "", stopped = null;
  const stop = (error) => {
    stopped ??= error;
    for (const { reject } of waiting.values()) reject(stopped);
  };
  browser.on("error", stop).on("exit", () => stop(new Error("Chromium has stopped")));
  requests.on("error", stop);
  replies.on("error", stop).setEncoding("utf8").on("data", (chunk) => {
    const messages = (unread + chunk).split("\0");
    unread = messages.pop();
    for (const { id, result, error } of messages.map((text) => JSON.parse(text))) {
      if (error) waiting.get(id)?.reject(new Error(error.message));
      else waiting.get(id)?.resolve(result);
      waiting.delete(id);
    }
  });

  return (method, params, sessionId) => new Promise((resolve, reject) => {
    if (stopped) return reject(stopped);
    waiting.set(++lastId, { resolve, reject });
    requests.write(JSON.stringify({ id: lastId, method, params, sessionId }) + "\0");
  });
}

// Opens the page with empty storage. The same seed gives the same diagrams. The medium is "screen",
// "high contrast" or "paper".
async function open(sendToBrowser, url, device) {
  const { width = 1280, scheme = "light", motion = "reduce", medium = "screen", seed = 1 } = device;
  const context = await sendToBrowser("Target.createBrowserContext");
  const target = await sendToBrowser("Target.createTarget", { url: "about:blank", ...context });
  const { sessionId } = await sendToBrowser("Target.attachToTarget", { ...target, flatten: true });
  const send = (method, params) => sendToBrowser(method, params, sessionId);

  await send("Page.enable");
  await send("Performance.enable", { timeDomain: "threadTicks" });
  const resize = (next) => send("Emulation.setDeviceMetricsOverride", {
    width: next, height: 900, deviceScaleFactor: scale, mobile: false,
  });
  await resize(width);
  await send("Emulation.setEmulatedMedia", {
    media: medium === "paper" ? "print" : "",
    features: [
      { name: "forced-colors", value: medium === "high contrast" ? "active" : "none" },
      { name: "prefers-color-scheme", value: scheme },
      { name: "prefers-reduced-motion", value: motion },
    ],
  });
  await send("Page.addScriptToEvaluateOnNewDocument", { source: `(${seedRandom})(${seed})` });

  // Chromium may never answer a navigation that's begun before the last one has loaded.
  async function load(address) {
    await send("Page.navigate", { url: address });
    const expression = `document.readyState === "complete" || new Promise((resolve) => onload = () => resolve())`;
    await send("Runtime.evaluate", { expression, awaitPromise: true });
  }

  await load(url);
  return {
    resize,

    // Leaves the page first, so that even a link to the same one is loaded afresh.
    async visit(address) {
      for (const next of ["about:blank", address]) await load(next);
    },

    // Calls a function in the page, where it sees nothing of this script but its arguments.
    async run(inPage, ...args) {
      const { result, exceptionDetails } = await send("Runtime.evaluate", {
        expression: `(${inPage})(...${JSON.stringify(args)})`, awaitPromise: true, returnByValue: true,
      });
      if (exceptionDetails) throw new Error(exceptionDetails.exception?.description ?? exceptionDetails.text);
      return result.value;
    },

    // Returns the color at each place in a box, measured from its top left corner.
    async photograph(box) {
      if (medium === "paper") await this.run(dropBackgrounds);
      const { data } = await send("Page.captureScreenshot", {
        clip: { ...box, scale: 1 }, optimizeForSpeed: true,
      });
      if (medium === "paper") await this.run(() => document.getAnimations().forEach((it) => it.cancel()));
      const pixel = decodePng(Buffer.from(data, "base64"));
      return ({ x, y }) => pixel(Math.floor(x * scale), Math.floor(y * scale));
    },

    // How long the page has spent working. Unlike the clock, this hardly depends on the machine's load.
    async secondsBusy() {
      const { metrics } = await send("Performance.getMetrics");
      return metrics.find(({ name }) => name === "TaskDuration").value;
    },

    // Whatever a script did, all that may have changed in the address is what follows the #.
    async close() {
      const { entries } = await send("Page.getNavigationHistory");
      await sendToBrowser("Target.disposeBrowserContext", context);
      const moves = entries.filter((entry) => !["about:blank", url.split("#")[0]].includes(entry.url.split("#")[0]));
      assert.deepEqual(moves.map((entry) => entry.url), [], `the page moved its address from ${url}`);
    },
  };
}

// Does what Chromium's printing does by default, which its emulation leaves out. A background comes
// out white unless its element insists on it. Cancelling the animations puts them back.
function dropBackgrounds() {
  for (const element of document.querySelectorAll("*")) {
    const { printColorAdjust, backgroundColor } = getComputedStyle(element);
    if (printColorAdjust === "exact") continue;
    const background = backgroundColor === "rgba(0, 0, 0, 0)" ? "none" : "white";
    element.animate({ background }, { fill: "forwards" });
  }
}

function seedRandom(state) {
  crypto.getRandomValues = (array) => {
    const bytes = new Uint8Array(array.buffer, array.byteOffset, array.byteLength);
    for (const at of bytes.keys()) {
      state = (Math.imul(state, 1664525) + 1013904223) >>> 0;
      bytes[at] = state >>> 24;
    }
    return array;
  };
}
