// Serves the built site, and drives Chromium. page.mjs has the steps for working the page.
import { spawn } from "node:child_process";
import { once } from "node:events";
import { mkdtempSync, rmSync } from "node:fs";
import { readFile } from "node:fs/promises";
import { createServer } from "node:http";
import { tmpdir } from "node:os";
import { extname, join } from "node:path";

// Returns the site's address.
async function serveSite() {
  const types = { ".html": "text/html", ".css": "text/css", ".js": "text/javascript" };
  const server = createServer(async (request, response) => {
    const path = join(process.env.SITE, request.url === "/" ? "index.html" : request.url);
    const body = await readFile(path).catch(() => null);
    response.writeHead(body ? 200 : 404, { "content-type": types[extname(path)] ?? "" }).end(body);
  });
  await once(server.listen(0, "127.0.0.1").unref(), "listening");
  return `http://127.0.0.1:${server.address().port}/`;
}

// Returns a function that sends a command of the DevTools protocol, and waits for its answer.
function connect(browser) {
  const waiting = new Map();
  let unread = "", lastId = 0;
  browser.stdio[4].setEncoding("utf8").on("data", (text) => {
    const messages = (unread + text).split("\0");
    unread = messages.pop();
    for (const message of messages.map((it) => JSON.parse(it))) waiting.get(message.id)?.(message);
  });

  return async (method, params, sessionId) => {
    const id = ++lastId;
    browser.stdio[3].write(JSON.stringify({ id, method, params, sessionId }) + "\0");
    const { result, error } = await new Promise((resolve) => waiting.set(id, resolve));
    if (error || result.exceptionDetails) throw Error(JSON.stringify(error ?? result));
    return result;
  };
}

// Opens a tab, with storage of its own if it `isPrivate`, and otherwise the profile's on disk. One
// that's `beside` another shares that one's, in a second window so that both are drawn. `send` gives
// it a command, and `run` some JavaScript.
async function openTab(sendToBrowser, { isPrivate = true, beside } = {}) {
  const context = beside?.context ?? (isPrivate ? await sendToBrowser("Target.createBrowserContext") : {});
  const blank = { url: "about:blank", ...context, ...(beside && { newWindow: true }) };
  const { targetId } = await sendToBrowser("Target.createTarget", blank);
  const { sessionId } = await sendToBrowser("Target.attachToTarget", { targetId, flatten: true });
  const send = (method, params) => sendToBrowser(method, params, sessionId);
  const run = async (expression) =>
    (await send("Runtime.evaluate", { expression, returnByValue: true })).result.value;

  await send("Emulation.setDeviceMetricsOverride", {
    width: 1440, height: 1200, deviceScaleFactor: 1, mobile: false,
  });
  return { context, send, run };
}

function launch(profile) {
  const flags = ["--headless", "--remote-debugging-pipe", `--user-data-dir=${profile}`];

  // Without these, a headless Chromium has no mouse, and ignores styles that are meant for one.
  flags.push("--blink-settings=primaryHoverType=2,availableHoverTypes=2");

  // Chromium keeps its sandbox unless Stet's own page tests have been told to do without it.
  if (process.env.STET_NO_BROWSER_SANDBOX === "1") flags.push("--no-sandbox");

  const browser = spawn(process.env.CHROME_PATH ?? process.env.CHROME ?? "chromium", flags, {
    stdio: ["ignore", "ignore", "pipe", "pipe", "pipe"],
    timeout: 540_000,
    detached: true,
  });

  // Chromium's helpers outlive it for a moment, and write to its profile. They share its standard
  // error, so with a pipe there, "close" waits for the last of them. They share its process group
  // too, since it's detached, so one signal stops them all.
  browser.stderr.resume();
  async function stop(signal) {
    process.kill(-browser.pid, signal);
    await once(browser, "close");
  }

  return { send: connect(browser), stop };
}

// Calls `work` with the site's address, a function that opens a tab, and one that kills Chromium
// and starts it again. Then it cleans up.
export async function withChromium(work) {
  const url = await serveSite();
  const profile = mkdtempSync(join(tmpdir(), "target-grid-"));
  let browser = launch(profile);
  async function crash() {
    await browser.stop("SIGKILL");
    browser = launch(profile);
  }

  try {
    await work(url, (options) => openTab(browser.send, options), crash);
  } finally {
    await browser.stop("SIGTERM");
    rmSync(profile, { recursive: true, force: true, maxRetries: 5 });
  }
}
