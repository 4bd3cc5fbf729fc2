// Opens the built site in Chromium, and reads the pixels on its screen, which a page test can't.
import { spawn } from "node:child_process";
import { once } from "node:events";
import { mkdtemp, readFile, rm } from "node:fs/promises";
import { createServer } from "node:http";
import { tmpdir } from "node:os";
import { extname, join } from "node:path";
import { inflateSync } from "node:zlib";

const types = { ".html": "text/html", ".js": "text/javascript", ".svg": "image/svg+xml" };

// Calls `use` with a tab, and cleans up however that ends.
export async function withTab(use) {
  const server = await serve(process.env.SITE);
  const profile = await mkdtemp(join(tmpdir(), "alleys-"));
  const flags = ["--headless", "--remote-debugging-pipe", `--user-data-dir=${profile}`];
  if (process.env.STET_NO_BROWSER_SANDBOX) flags.push("--no-sandbox");
  const browser = spawn(process.env.CHROME_PATH ?? "chromium", flags, {
    stdio: ["ignore", "ignore", "ignore", "pipe", "pipe"],
  });
  const exited = once(browser, "exit");
  const call = connect(browser);
  try {
    const { targetId } = await call("Target.createTarget", { url: "about:blank" });
    const { sessionId } = await call("Target.attachToTarget", { targetId, flatten: true });
    const send = (method, params) => call(method, params, sessionId);
    await use(await tabOf(send, `http://127.0.0.1:${server.address().port}`));
  } finally {
    await Promise.race([call("Browser.close"), exited]);
    await exited;
    server.close();
    await rm(profile, { recursive: true, force: true, maxRetries: 5 });
  }
}

async function serve(folder) {
  const server = createServer(async (request, response) => {
    const path = new URL(request.url, "http://site").pathname.replace(/\/$/, "/index.html");
    const body = await readFile(join(folder, path)).catch(() => null);
    response.writeHead(body ? 200 : 404, { "content-type": types[extname(path)] ?? "text/plain" });
    response.end(body);
  });
  await once(server.listen(0, "127.0.0.1"), "listening");
  return server;
}

// Chromium's DevTools protocol, in which each message is JSON that ends with a zero byte.
function connect(browser) {
  const waiting = new Map();
  let lastId = 0;
  let unread = "";
  browser.stdio[4].setEncoding("utf8").on("data", (chunk) => {
    const messages = (unread + chunk).split("\0");
    unread = messages.pop();
    for (const message of messages.map((text) => JSON.parse(text))) {
      // A script that goes on to its next evening is asked whether to leave this one.
      if (message.method === "Page.javascriptDialogOpening" && message.params.type === "beforeunload") {
        call("Page.handleJavaScriptDialog", { accept: true }, message.sessionId);
      }
      waiting.get(message.id)?.(message);
    }
  });
  const call = (method, params = {}, sessionId) =>
    new Promise((resolve, reject) => {
      waiting.set(++lastId, ({ result, error }) =>
        error ? reject(new Error(`${method}: ${error.message}`)) : resolve(result));
      browser.stdio[3].write(JSON.stringify({ id: lastId, method, params, sessionId }) + "\0");
    });
  return call;
}

// This runs in the page. Its frames all get the time that the script last set, so what's on the
// screen doesn't depend on how fast the machine is.
function holdTheClock() {
  const request = requestAnimationFrame.bind(window);
  let now = 0;
  window.requestAnimationFrame = (callback) => request(() => callback(now));
  window.passTime = async (ms) => {
    now += ms;
    for (let frame = 0; frame < 2; frame++) await new Promise(request);
  };
}

async function tabOf(send, origin) {
  await send("Page.enable");
  await send("Page.addScriptToEvaluateOnNewDocument", { source: `(${holdTheClock})()` });
  const tab = {
    // Runs a function in the page, and returns its result.
    async run(code, ...values) {
      const expression = `(${code})(...${JSON.stringify(values)})`;
      const reply = await send("Runtime.evaluate", { expression, awaitPromise: true, returnByValue: true });
      if (reply.exceptionDetails) throw new Error(reply.exceptionDetails.exception.description);
      return reply.result.value;
    },

    async visit(address, { width, height, media = {} }) {
      await tab.resize({ width, height });
      await tab.setMedia(media);
      await send("Page.navigate", { url: origin + address });

      // A fade then stays at its start, where it can't be missed.
      await send("Animation.setPlaybackRate", { playbackRate: 0 });
    },

    // Presses Back for -1 or Forward for 1, and waits for that page.
    async go(steps) {
      const { currentIndex, entries } = await send("Page.getNavigationHistory");
      const { id, url } = entries[currentIndex + steps];
      await send("Page.navigateToHistoryEntry", { entryId: id });
      await tab.until((url) => location.href === url && document.readyState === "complete", url);
    },

    // Waits for a function to return true in the page, even if the tab is on its way to another.
    async until(code, ...values) {
      for (let tries = 0; tries < 600; tries++) {
        if (await tab.run(code, ...values).catch(() => false)) return;
        await new Promise((resolve) => setTimeout(resolve, 50));
      }
      throw new Error(`this never came true: ${code}`);
    },

    resize: ({ width, height }) =>
      send("Emulation.setDeviceMetricsOverride", { width, height, deviceScaleFactor: 1, mobile: false }),

    setMedia(media) {
      const features = Object.entries(media).map(([name, value]) => ({ name, value }));
      return send("Emulation.setEmulatedMedia", { features });
    },

    // Moves the page's clock on by one frame.
    pass: (ms) => tab.run((ms) => passTime(ms), ms),

    async press(key) {
      for (const type of ["keyDown", "keyUp"]) await send("Input.dispatchKeyEvent", { type, key, code: key });
    },

    // Holds a button of a mouse or a pen down, and returns the function that lets it go.
    async pressAt({ x, y }, { button = "left", pointerType = "mouse" } = {}) {
      const dispatch = (type) => send("Input.dispatchMouseEvent", { type, x, y, button, pointerType, clickCount: 1 });
      await dispatch("mousePressed");
      return () => dispatch("mouseReleased");
    },

    async clickAt(place, pointer) {
      const release = await tab.pressAt(place, pointer);
      await release();
    },

    refuse: (name) => send("Browser.setPermission", { permission: { name }, setting: "denied" }),

    async screenshot(clip) {
      const { data } = await send("Page.captureScreenshot", { clip: { ...clip, scale: 1 }, optimizeForSpeed: true });
      return decodePng(Buffer.from(data, "base64"));
    },
  };
  return tab;
}

// Returns a number for each pixel's color, row by row. It only reads the PNGs that Chromium writes.
function decodePng(png) {
  const [width, height, depth] = [png.readUInt32BE(16), png.readUInt32BE(20), png[25] === 6 ? 4 : 3];
  const chunks = [];
  for (let at = 8; at < png.length; at += png.readUInt32BE(at) + 12) {
    const isData = png.toString("latin1", at + 4, at + 8) === "IDAT";
    if (isData) chunks.push(png.subarray(at + 8, at + 8 + png.readUInt32BE(at)));
  }

  const bytes = inflateSync(Buffer.concat(chunks));
  const stride = 1 + width * depth;
  const colors = new Uint32Array(width * height);
  let above = Buffer.alloc(stride - 1);
  for (let y = 0; y < height; y++) {
    const row = bytes.subarray(y * stride + 1, (y + 1) * stride);
    for (let i = 0; i < row.length; i++) {
      row[i] += predict(bytes[y * stride], row[i - depth] ?? 0, above[i], above[i - depth] ?? 0);
    }
    for (let x = 0; x < width; x++) colors[y * width + x] = row.readUIntBE(x * depth, 3);
    above = row;
  }
  return { width, colors };
}

function predict(filter, left, up, corner) {
  if (filter < 4) return filter === 3 ? (left + up) >> 1 : filter === 2 ? up : filter * left;
  const error = (value) => Math.abs(left + up - corner - value);
  return [left, up, corner].reduce((best, value) => (error(value) < error(best) ? value : best));
}
