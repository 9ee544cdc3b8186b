#!/usr/bin/env node
// Rests the pointer on every button of the built site, in light and dark mode, and checks that it
// can be read. It drives Chromium itself, since a page test can't ask what color something is.
import { spawn } from "node:child_process";
import { once } from "node:events";
import { mkdtempSync, rmSync } from "node:fs";
import { readFile } from "node:fs/promises";
import { createServer } from "node:http";
import { tmpdir } from "node:os";
import { extname, join } from "node:path";
import { setTimeout as sleep } from "node:timers/promises";

// Each screen is reached from the one before, by pressing a button, and has the button it `shows`.
const screens = [
  { shows: "Type a new target" },
  { press: "“Iceland should bring 1,500.”", shows: "Accept and lock" },
  { press: "Accept and lock", shows: "Unlock" },
  { press: "Undo", shows: "Redo" },
  { press: "“Get Hainan to 25,000.”", shows: "Discard" },
  { press: "Start over", shows: "Replace" },
  { press: "Cancel", shows: "Help" },
  { press: "Help", shows: "Close" },
];

// These are WCAG's least contrasts.
const leastContrast = { words: 4.5, icon: 3 };

// This runs in the page, where it leaves its functions for the script to call.
function addProbes() {
  const nameOf = (button) => button.ariaLabel ?? button.textContent.trim();
  const buttons = () =>
    [...(document.querySelector(":modal") ?? document).querySelectorAll("button:enabled")]
      .filter((button) => button.checkVisibility());

  // Paints colors over each other, and returns the relative luminance of the result.
  function luminance(colors) {
    const pen = new OffscreenCanvas(1, 1).getContext("2d");
    for (pen.fillStyle of colors) pen.fillRect(0, 0, 1, 1);
    const [red, green, blue] = [...pen.getImageData(0, 0, 1, 1).data]
      .map((byte) => byte / 255)
      .map((part) => (part <= 0.04045 ? part / 12.92 : ((part + 0.055) / 1.055) ** 2.4));
    return 0.2126 * red + 0.7152 * green + 0.0722 * blue;
  }

  function contrastOf(element) {
    const behind = [];
    for (let at = element; at; at = at.parentElement) {
      behind.unshift(getComputedStyle(at).backgroundColor);
    }

    const both = [luminance(behind), luminance([...behind, getComputedStyle(element).color])];
    return (Math.max(...both) + 0.05) / (Math.min(...both) + 0.05);
  }

  const hasWords = (element) =>
    [...element.childNodes].some((node) => node instanceof Text && node.data.trim());

  // A toast would leave after three seconds, perhaps from under the pointer.
  const startTimer = setTimeout;
  window.setTimeout = (work, wait, ...rest) => (wait > 1000 ? 0 : startTimer(work, wait, ...rest));

  window.probes = {
    names: () => buttons().map(nameOf),
    press: (name) => buttons().find((button) => nameOf(button) === name).click(),
    aim(index) {
      this.button = buttons()[index];
      this.button.scrollIntoView({ block: "nearest" });
      const box = this.button.getBoundingClientRect();
      return { x: box.x + box.width / 2, y: box.y + box.height / 2 };
    },
    contrasts() {
      if (!this.button.matches(":hover")) throw Error(`The pointer missed ${nameOf(this.button)}`);
      for (const transition of this.button.getAnimations({ subtree: true })) transition.finish();
      return [this.button, ...this.button.querySelectorAll("*")]
        .filter((part) => hasWords(part) || part.matches("svg"))
        .map((part) => [hasWords(part) ? "words" : "icon", contrastOf(part)]);
    },
  };
}

// Returns the site's address.
async function serveSite() {
  const types = { ".html": "text/html", ".css": "text/css", ".js": "text/javascript" };
  const server = createServer(async (request, response) => {
    const path = join(process.env.SITE, request.url === "/" ? "index.html" : request.url);
    const body = await readFile(path).catch(() => null);
    response.writeHead(body ? 200 : 404, { "content-type": types[extname(path)] ?? "" }).end(body);
  });
  await once(server.listen(0, "127.0.0.1").unref(), "listening");
  return `http://127.0.0.1:${server.address().port}/`;
}

// Returns a function that sends a command of the DevTools protocol, and waits for its answer.
function connect(browser) {
  const waiting = new Map();
  let unread = "", lastId = 0;
  browser.stdio[4].setEncoding("utf8").on("data", (text) => {
    const messages = (unread + text).split("\0");
    unread = messages.pop();
    for (const message of messages.map((it) => JSON.parse(it))) waiting.get(message.id)?.(message);
  });

  return async (method, params, sessionId) => {
    const id = ++lastId;
    browser.stdio[3].write(JSON.stringify({ id, method, params, sessionId }) + "\0");
    const { result, error } = await new Promise((resolve) => waiting.set(id, resolve));
    if (error || result.exceptionDetails) throw Error(JSON.stringify(error ?? result));
    return result;
  };
}

async function checkMode(send, url, mode) {
  const { browserContextId } = await send("Target.createBrowserContext");
  const { targetId } = await send("Target.createTarget", { url: "about:blank", browserContextId });
  const { sessionId } = await send("Target.attachToTarget", { targetId, flatten: true });
  const tab = (method, params) => send(method, params, sessionId);
  const run = async (expression) =>
    (await tab("Runtime.evaluate", { expression, returnByValue: true })).result.value;

  await tab("Emulation.setDeviceMetricsOverride", {
    width: 1440, height: 1200, deviceScaleFactor: 1, mobile: false,
  });
  await tab("Emulation.setEmulatedMedia", {
    features: [
      { name: "prefers-color-scheme", value: mode },
      { name: "prefers-reduced-motion", value: "reduce" },
    ],
  });
  await tab("Page.navigate", { url });
  await run(`(${addProbes})()`);

  for (const { press, shows } of screens) {
    if (press) await run(`probes.press(${JSON.stringify(press)})`);
    for (let tries = 0; !(await run("probes.names()")).includes(shows); tries++) {
      if (tries === 300) throw Error(`${shows} never appeared`);
      await sleep(100);
    }

    for (const [index, name] of (await run("probes.names()")).entries()) {
      const point = await run(`probes.aim(${index})`);
      await tab("Input.dispatchMouseEvent", { type: "mouseMoved", ...point });
      for (const [kind, contrast] of await run("probes.contrasts()")) {
        if (contrast >= leastContrast[kind]) continue;
        console.error(`${name}, in ${mode} mode: ${kind} at a contrast of ${contrast.toFixed(2)}`);
        process.exitCode = 1;
      }
    }
  }
}

const url = await serveSite();
const profile = mkdtempSync(join(tmpdir(), "buttons-"));
const flags = ["--headless", "--remote-debugging-pipe", `--user-data-dir=${profile}`];

// Without these, a headless Chromium has no mouse, and ignores styles that are meant for one.
flags.push("--blink-settings=primaryHoverType=2,availableHoverTypes=2");

// Chromium keeps its sandbox unless Stet's own page tests have been told to do without it.
if (process.env.STET_NO_BROWSER_SANDBOX === "1") flags.push("--no-sandbox");

const browser = spawn(process.env.CHROME_PATH ?? process.env.CHROME ?? "chromium", flags, {
  stdio: ["ignore", "ignore", "pipe", "pipe", "pipe"],
  timeout: 240_000,
});

// Chromium's helpers outlive it for a moment, and write to its profile. They share its standard
// error, so with a pipe there, "close" waits for the last of them.
browser.stderr.resume();
const send = connect(browser);
try {
  for (const mode of ["light", "dark"]) await checkMode(send, url, mode);
} finally {
  browser.kill();
  await once(browser, "close");
  rmSync(profile, { recursive: true, force: true, maxRetries: 5 });
}
