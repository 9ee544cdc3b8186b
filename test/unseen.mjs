#!/usr/bin/env node
// Checks that a press never accepts a preview that hadn't been drawn when it was made. A page test
// can't, since its browser has finished drawing before each step.
import { check, controls, element, figure, numbered, withTabs } from "./page.mjs";

const largest = {
  catalog: {
    regions: [{ name: "World", destinations: numbered("Place ", 40) }],
    branches: numbered("Branch ", 10),
  },
  targets: Array(4800).fill(100),
  booked: Array(4800).fill(0),
  last_year: Array(4800).fill(0),
  places: Array(480).fill(2000),
};

async function expectStage(tab, stage, when) {
  const shown = await tab.textOf(".stage");
  return check(shown === stage, `${when}, the panel says "${shown}", and not "${stage}"`);
}

async function pressEnterTwice(tab) {
  await tab.openPlan(largest);
  await tab.typeOver(figure("", largest.catalog), "500000");
  await Promise.all([tab.press("Enter"), tab.press("Enter")]);
  await tab.waitForDrawing();
  if (!(await expectStage(tab, "Preview", "After a second Enter during the spread"))) return;
  await tab.waitFor(".amount", "500,000+20,000 (+4.2%) from 480,000");
  await tab.press("Enter");
  await tab.waitFor("body", "Grand total is now 500,000.");
}

const japan = figure("Japan");
const korea = figure("South Korea");
const eastAsia = figure("East Asia");
const rightArrow = { type: "keyDown", key: "ArrowRight", windowsVirtualKeyCode: 39 };

const notInUpdate = ["Enter on the slider", "Space on Accept and lock", "a click on Accept and lock"];

// Each way of getting a preview of the sample. It `begins` with the steps that lead up to it, and
// `lacks` the presses whose controls aren't there.
const ways = {
  "typing": {
    begins: (tab) => tab.typeOver(japan, "+100"),
    ends: (tab) => tab.press("Enter"),
  },
  "typing what was just discarded": {
    async begins(tab) {
      await tab.preview(japan, "+100");
      await tab.waitForDrawing();
      await tab.press("Escape");
      await tab.typeOver(japan, "+100");
    },
    ends: (tab) => tab.press("Enter"),
  },
  "the slider": {
    async begins(tab) {
      await tab.preview(japan, "+100");
      await tab.focus(controls.slider);
    },
    ends: (tab) => tab.send("Input.dispatchKeyEvent", rightArrow),
  },
  "a suggestion": {
    ends: (tab) => tab.click(".suggestions button"),
  },
  "last year's shape": {
    ends: (tab) => tab.click(controls.lastYearsShape),
  },
  "a lock on last year's shape": {
    async begins(tab) {
      await tab.click(controls.lastYearsShape);
      await tab.select(figure("Japan//Feb"));
    },
    ends: (tab) => tab.press("l"),
  },
  "the nearest value": {
    begins: (tab) => tab.preview(japan, "999999"),
    ends: (tab) => tab.click(controls.nearestValue),
  },
  "a lock": {
    async begins(tab) {
      await tab.preview(eastAsia, "+100");
      await tab.select(korea);
    },
    ends: (tab) => tab.press("l"),
  },
  "Redo": {
    async begins(tab) {
      await tab.select(korea);
      await tab.press("l");
      await tab.click(controls.undo);
      await tab.preview(eastAsia, "+100");
    },
    ends: (tab) => tab.click(controls.redo),
  },
  "an update": {
    ends: (tab) => tab.chooseUpdate("Japan,Shanghai,Mar,760,"),
    lacks: notInUpdate,
  },
  "an update that moves no target": {
    ends: (tab) => tab.chooseUpdate("Japan,Beijing,Mar,300,"),
    lacks: notInUpdate,
  },
  "unlocking what blocks an update": {
    async begins(tab) {
      await tab.chooseUpdate("Singapore,,Jul,,1200");
      await tab.waitFor(".blockers .reason + button");
    },
    ends: (tab) => tab.click(".blockers .reason + button"),
    lacks: notInUpdate,
  },
};

// These two give a press that went down at `timestamp`, or else now, and is let go now.
const pressOfKey = (selector, key, text) => async (tab, timestamp) => {
  const send = (event) => tab.send("Input.dispatchKeyEvent", { key, ...event });
  await tab.focus(selector);
  await send({ type: "keyDown", text, timestamp });
  await send({ type: "keyDown", text, autoRepeat: true });
  await send({ type: "keyUp" });
};

const pressOfPointer = (selector) => async (tab, timestamp) => {
  const box = await tab.run(`${element(selector)}.getBoundingClientRect().toJSON()`);
  const point = { x: box.x + 9, y: box.y + 9, button: "left", clickCount: 1 };
  await tab.send("Input.dispatchMouseEvent", { type: "mousePressed", timestamp, ...point });
  await tab.send("Input.dispatchMouseEvent", { type: "mouseReleased", ...point });
};

const presses = {
  "Enter in the grid": pressOfKey("#grid", "Enter", "\r"),
  "Enter on the slider": pressOfKey(controls.slider, "Enter", "\r"),
  "Enter on Accept": pressOfKey(controls.accept, "Enter", "\r"),
  "Space on Accept and lock": pressOfKey(controls.acceptAndLock, " ", " "),
  "a click on Accept": pressOfPointer(controls.accept),
  "a click on Accept and lock": pressOfPointer(controls.acceptAndLock),
};

// This runs in the page. It holds up the frame that will draw the next preview, as a slow layout
// would, and notes a time in the midst of that. A new ResizeObserver is called just before painting.
function delayNextDrawing() {
  window.undrawnAt = new Promise((resolve) => {
    const beforePainting = new ResizeObserver(() => {
      beforePainting.disconnect();
      const start = Date.now();
      while (Date.now() < start + 60);
      resolve((start + 30) / 1000);
    });
    const onChange = new MutationObserver(() => {
      onChange.disconnect();
      beforePainting.observe(document.body);
    });
    const changes = { subtree: true, childList: true, characterData: true };
    onChange.observe(document.querySelector("aside"), changes);
  });
}

// The presses reach the page after the drawing, as they do when it's busy, but were made before it.
async function pressTooEarly(tab, way, turn) {
  const names = Object.keys(presses).filter((name) => !ways[way].lacks?.includes(name));
  await tab.open();
  await ways[way].begins?.(tab);
  await tab.waitForDrawing();
  await tab.run(`(${delayNextDrawing})()`);
  await ways[way].ends(tab);
  const early = await tab.send("Runtime.evaluate", { expression: "undrawnAt", awaitPromise: true });
  await tab.waitForDrawing();

  for (const name of names) {
    await presses[name](tab, early.result.value);
    if (!(await expectStage(tab, "Preview", `After ${way}, and ${name} too early`))) return;
  }

  // The presses take turns at being the one that's made in time.
  await presses[names[turn % names.length]](tab);
  await tab.waitFor("body", " is now ");
}

await withTabs(async (openTab) => {
  await pressEnterTwice(await openTab());

  for (const [at, way] of Object.keys(ways).entries()) {
    await pressTooEarly(await openTab(), way, at);
  }
});
