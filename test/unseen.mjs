#!/usr/bin/env node
// Checks that a press never accepts a preview that hadn't been drawn when it was made. A page test
// can't, since its browser has finished drawing before each step.
import { withChromium } from "./chromium.mjs";

const names = (word, count) => Array.from({ length: count }, (_, at) => `${word} ${at}`);
const largest = {
  catalog: {
    regions: [{ name: "World", destinations: names("Place", 40) }],
    branches: names("Branch", 10),
  },
  targets: Array(4800).fill(100),
  booked: Array(4800).fill(0),
  last_year: Array(4800).fill(0),
  places: Array(480).fill(2000),
};

async function expectStage(tab, stage, when) {
  const shown = await tab.run(`document.querySelector(".stage").textContent`);
  if (shown === stage) return true;
  console.error(`${when}, the panel says "${shown}", and not "${stage}"`);
  process.exitCode = 1;
  return false;
}

async function pressEnterTwice(tab, url) {
  await tab.openPlan(url, largest);
  await tab.typeOver("#figure-0-40-0-10-0-12", "500000");
  await Promise.all([tab.press("Enter"), tab.press("Enter")]);
  await tab.waitForDrawing();
  if (!(await expectStage(tab, "Preview", "After a second Enter during the spread"))) return;
  await tab.waitFor(".amount", "500,000+20,000 (+4.2%) from 480,000");
  await tab.press("Enter");
  await tab.waitFor("body", "Grand total is now 500,000.");
}

const japan = "#figure-3-4-0-4-0-12";
const korea = "#figure-4-5-0-4-0-12";
const eastAsia = "#figure-3-5-0-4-0-12";
const slider = "[type=range]";
const accept = ".actions .primary";
const acceptAndLock = ".actions .primary + button";
const lastYearsShape = ".stage-selected .actions button + button";
const rightArrow = { type: "keyDown", key: "ArrowRight", windowsVirtualKeyCode: 39 };

const call = (tab, selector, method) => tab.run(`document.querySelector("${selector}").${method}()`);

async function preview(tab, figure, text) {
  await tab.typeOver(figure, text);
  await tab.press("Enter");
}

const chooseUpdate = (tab, line) => tab.chooseUpdate(`Destination,Branch,Month,Booked,Places\n${line}`);
const notInUpdate = ["Enter on the slider", "Space on Accept and lock", "a click on Accept and lock"];

// Each way of getting a preview of the sample. It `begins` with the steps that lead up to it, and
// `lacks` the presses whose controls aren't there.
const ways = {
  "typing": {
    begins: (tab) => tab.typeOver(japan, "+100"),
    ends: (tab) => tab.press("Enter"),
  },
  "typing what was just discarded": {
    async begins(tab) {
      await preview(tab, japan, "+100");
      await tab.waitForDrawing();
      await tab.press("Escape");
      await tab.typeOver(japan, "+100");
    },
    ends: (tab) => tab.press("Enter"),
  },
  "the slider": {
    async begins(tab) {
      await preview(tab, japan, "+100");
      await call(tab, slider, "focus");
    },
    ends: (tab) => tab.send("Input.dispatchKeyEvent", rightArrow),
  },
  "a suggestion": {
    ends: (tab) => call(tab, ".suggestions button", "click"),
  },
  "last year's shape": {
    ends: (tab) => call(tab, lastYearsShape, "click"),
  },
  "a lock on last year's shape": {
    async begins(tab) {
      await call(tab, lastYearsShape, "click");
      await call(tab, "#figure-3-4-0-4-1-2", "click");
    },
    ends: (tab) => tab.press("l"),
  },
  "the nearest value": {
    begins: (tab) => preview(tab, japan, "999999"),
    ends: (tab) => call(tab, ".actions .primary", "click"),
  },
  "a lock": {
    async begins(tab) {
      await preview(tab, eastAsia, "+100");
      await call(tab, korea, "click");
    },
    ends: (tab) => tab.press("l"),
  },
  "Redo": {
    async begins(tab) {
      await call(tab, korea, "click");
      await tab.press("l");
      await call(tab, "[aria-label=Undo]", "click");
      await preview(tab, eastAsia, "+100");
    },
    ends: (tab) => call(tab, "[aria-label=Redo]", "click"),
  },
  "an update": {
    ends: (tab) => chooseUpdate(tab, "Japan,Shanghai,Mar,760,"),
    lacks: notInUpdate,
  },
  "an update that moves no target": {
    ends: (tab) => chooseUpdate(tab, "Japan,Beijing,Mar,300,"),
    lacks: notInUpdate,
  },
  "unlocking what blocks an update": {
    async begins(tab) {
      await chooseUpdate(tab, "Singapore,,Jul,,1200");
      await tab.waitFor(".blockers .reason + button");
    },
    ends: (tab) => call(tab, ".blockers .reason + button", "click"),
    lacks: notInUpdate,
  },
};

// These two give a press that went down at `timestamp`, or else now, and is let go now.
const key = (selector, key, text) => async (tab, timestamp) => {
  const send = (event) => tab.send("Input.dispatchKeyEvent", { key, ...event });
  await call(tab, selector, "focus");
  await send({ type: "keyDown", text, timestamp });
  await send({ type: "keyDown", text, autoRepeat: true });
  await send({ type: "keyUp" });
};

const click = (selector) => async (tab, timestamp) => {
  const box = await call(tab, selector, "getBoundingClientRect().toJSON");
  const point = { x: box.x + 9, y: box.y + 9, button: "left", clickCount: 1 };
  await tab.send("Input.dispatchMouseEvent", { type: "mousePressed", timestamp, ...point });
  await tab.send("Input.dispatchMouseEvent", { type: "mouseReleased", ...point });
};

const presses = {
  "Enter in the grid": key("#grid", "Enter", "\r"),
  "Enter on the slider": key(slider, "Enter", "\r"),
  "Enter on Accept": key(accept, "Enter", "\r"),
  "Space on Accept and lock": key(acceptAndLock, " ", " "),
  "a click on Accept": click(accept),
  "a click on Accept and lock": click(acceptAndLock),
};

// This runs in the page. It holds up the frame that will draw the next preview, as a slow layout
// would, and notes a time in the midst of that. A new ResizeObserver is called just before painting.
function delayNextDrawing() {
  window.undrawnAt = new Promise((resolve) => {
    const beforePainting = new ResizeObserver(() => {
      beforePainting.disconnect();
      const start = Date.now();
      while (Date.now() < start + 60);
      resolve((start + 30) / 1000);
    });
    const onChange = new MutationObserver(() => {
      onChange.disconnect();
      beforePainting.observe(document.body);
    });
    const changes = { subtree: true, childList: true, characterData: true };
    onChange.observe(document.querySelector("aside"), changes);
  });
}

// The presses reach the page after the drawing, as they do when it's busy, but were made before it.
async function pressTooEarly(tab, url, way, turn) {
  const names = Object.keys(presses).filter((name) => !ways[way].lacks?.includes(name));
  await tab.send("Page.navigate", { url });
  await tab.waitFor(japan);
  await ways[way].begins?.(tab);
  await tab.waitForDrawing();
  await tab.run(`(${delayNextDrawing})()`);
  await ways[way].ends(tab);
  const early = await tab.send("Runtime.evaluate", { expression: "undrawnAt", awaitPromise: true });
  await tab.waitForDrawing();

  for (const name of names) {
    await presses[name](tab, early.result.value);
    if (!(await expectStage(tab, "Preview", `After ${way}, and ${name} too early`))) return;
  }

  // The presses take turns at being the one that's made in time.
  await presses[names[turn % names.length]](tab);
  await tab.waitFor("body", " is now ");
}

await withChromium(async (url, openTab) => {
  await pressEnterTwice(await openTab(), url);

  for (const [at, way] of Object.keys(ways).entries()) {
    await pressTooEarly(await openTab(), url, way, at);
  }
});
