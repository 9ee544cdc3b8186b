#!/usr/bin/env node
// Checks that a tab that's busy never erases what another tab saves meanwhile. A page test can't,
// since its tabs take turns, and each reads the other's saves at once.
import { setTimeout as sleep } from "node:timers/promises";
import { withChromium } from "./chromium.mjs";

const grandTotal = "#figure-0-40-0-10-0-12";
const d3 = "#figure-3-4-0-10-0-12";
const notSaved = "Another tab changed the plan first, so";

function largestFile() {
  const lines = Array.from({ length: 4800 }, (_, at) => {
    const [region, destination, row] = [1200, 120, 12].map((size) => Math.floor(at / size));
    const lastYear = 20 + ((at * at) % 181);
    return `R${region},D${destination},B${row % 10},${(at % 12) + 1},${lastYear + (at % 23)},0,${lastYear},5000`;
  });
  return ["Region,Destination,Branch,Month,Target,Booked,Last year,Places", ...lines].join("\n");
}

const call = (tab, selector, method) => tab.run(`document.querySelector("${selector}").${method}()`);
const textOf = (tab, selector) => tab.run(`document.querySelector("${selector}").textContent`);

function check(isRight, complaint) {
  if (isRight) return;
  console.error(complaint);
  process.exitCode = 1;
}

async function open(tab, url) {
  await tab.send("Page.navigate", { url });
  await tab.waitFor("#grid td");
}

async function accept(tab, figure, text) {
  await tab.typeOver(figure, text);
  await tab.press("Enter");
  await tab.waitFor(".stage", "Preview");
  await tab.waitForDrawing();
  await tab.press("Enter");
  await tab.waitFor("body", ` is now ${Number(text).toLocaleString("en")}.`);
}

async function expectFigures(tabs, url, figures, after) {
  for (const when of [`After ${after}`, `After ${after} and a reload`]) {
    for (const tab of tabs) {
      if (when.endsWith("reload")) await open(tab, url);
      for (const [figure, expected] of Object.entries(figures)) {
        // On a slow machine, the save may still be on its way to this tab.
        let shown = await textOf(tab, `${figure} b`);
        for (let tries = 0; shown !== expected && tries < 100; tries++) {
          await sleep(100);
          shown = await textOf(tab, `${figure} b`);
        }

        check(shown === expected, `${when}, a tab shows ${shown}, and not ${expected}`);
      }
    }
  }
}

// Each step of the slider is a spread, so the keys that follow wait for many seconds.
async function lockAfterHoldingTheSlider(first, second, url) {
  await open(first, url);
  await first.chooseFile("Import", "largest.csv", largestFile());
  await first.waitFor("dialog", "Replace");
  await first.run(`[...document.querySelectorAll("dialog button")].find((it) => it.textContent === "Replace").click()`);
  await first.waitFor(grandTotal, "580,845");
  await open(second, url);
  await second.waitFor(d3, "14,522");

  await call(first, "[type=range]", "focus");
  const presses = [];
  for (let step = 0; step < 20; step++) {
    const arrow = { type: "keyDown", key: "ArrowRight", windowsVirtualKeyCode: 39, autoRepeat: step > 0 };
    presses.push(first.send("Input.dispatchKeyEvent", arrow));
    await sleep(100);
  }

  presses.push(first.press("Escape"), first.press("l"));
  await accept(second, d3, "15000");
  await Promise.all(presses);
  await sleep(2000);

  const isLocked = await first.run(`document.querySelector("${grandTotal}.locked") !== null`);
  const wasRefused = (await textOf(first, "body")).includes(`${notSaved} locking Grand total`);
  check(isLocked !== wasRefused, `The grand total is locked: ${isLocked}. The first tab says not: ${wasRefused}.`);
  await expectFigures([first, second], url, { [d3]: "15,000", [grandTotal]: "581,323" }, "holding the slider");
}

const egypt = "#figure-9-10-0-4-0-12";
const egyptInJune = "#figure-9-10-0-4-5-6";
const japan = "#figure-3-4-0-4-0-12";

// These are run in the page, so that they can follow its being busy in the same task.
const click = (selector) => `document.querySelector("${selector}").click()`;
const enter = (selector, text) => `{
  const field = document.querySelector("${selector}");
  field.value = "${text}";
  field.dispatchEvent(new Event("change", { bubbles: true }));
}`;

// Every way to change the sample, short of replacing it. It `begins` with all but the step that saves.
const changes = {
  "locking Egypt · Jun": { ends: click(".lock-button") },
  "unlocking Egypt · Jun": {
    begins: (tab) => tab.press("l"),
    ends: click(".lock-button"),
  },
  "setting Egypt to 4,000": {
    async begins(tab) {
      await tab.typeOver(egypt, "4000");
      await tab.press("Enter");
    },
    ends: click(".actions .primary"),
  },
  "giving Egypt last year's shape": {
    async begins(tab) {
      await tab.run(click(egypt));
      await tab.run(click(".actions button + button"));
    },
    ends: click(".actions .primary"),
  },
  "the update from week.csv": {
    async begins(tab) {
      await tab.chooseUpdate("Destination,Branch,Month,Booked\nEgypt,Beijing,Jun,50");
      await tab.waitFor(".stage", "Preview");
    },
    ends: click(".actions .primary"),
  },
  "setting the places of Egypt · Jun to 900": { ends: enter(".limits input", "900") },
  "setting the bookings of Egypt · Beijing · Jun to 20": { ends: enter(".limits label + label input", "20") },
  "the undo": {
    begins: (tab) => tab.press("l"),
    ends: click("[aria-label=Undo]"),
  },
  "the redo": {
    async begins(tab) {
      await tab.press("l");
      await tab.run(click("[aria-label=Undo]"));
    },
    ends: click("[aria-label=Redo]"),
  },
};

// The first tab is kept busy until the second has saved, which it learns from a cookie.
async function changeWhileBusy(first, second, url, change) {
  for (const tab of [first, second]) await open(tab, url);
  await first.run(click(egyptInJune));
  await changes[change].begins?.(first);
  for (const tab of [first, second]) await tab.waitForDrawing();
  await sleep(200);

  const busy = first.run(`document.cookie = "turn=second"; while (document.cookie.includes("turn=second")); ${changes[change].ends}`);
  while (!(await second.run("document.cookie")).includes("turn=second")) await sleep(10);
  await accept(second, japan, "19000");
  await second.run(`document.cookie = "turn=first"`);
  await busy;
  await sleep(500);

  const notices = await first.run(`[...document.querySelectorAll(".toast > span")].map((it) => it.textContent)`);
  check(notices[0] === `${notSaved} ${change} wasn't saved.`, `After ${change}, the notices are ${JSON.stringify(notices)}`);
  await expectFigures([first, second], url, { [japan]: "19,000" }, change);
}

// Hearing of a save can itself keep a tab busy, while it still shows the figure as unlocked. An L
// that's pressed meanwhile is only handled once the figure is locked.
async function lockInBoth(first, second, url) {
  const isLocked = (tab) => tab.run(`document.querySelector("${egyptInJune}.locked") !== null`);
  for (const tab of [first, second]) {
    await open(tab, url);
    await tab.run(click(egyptInJune));
  }

  const timestamp = Date.now() / 1000;
  await second.press("l");
  await first.waitFor(`${egyptInJune}.locked`);
  await first.send("Input.dispatchKeyEvent", { type: "keyDown", key: "l", timestamp });
  await first.waitForDrawing();
  check(await isLocked(first), "An L from before the other tab's lock was shown has lifted it");
  check((await textOf(first, "body")).includes(notSaved), "That L wasn't turned away with a notice");

  await first.press("l");
  await first.waitForDrawing();
  check(!(await isLocked(first)), "An L from after the other tab's lock was shown hasn't lifted it");
}

// A crash can take the count of saves in storage, and leave the one in the cookie.
async function saveAfterLosingTheCount(tab, url) {
  await open(tab, url);
  await accept(tab, japan, "19000");
  await tab.run(`localStorage.clear()`);
  await open(tab, url);
  await accept(tab, egypt, "4000");
  await accept(tab, japan, "19500");
  await expectFigures([tab], url, { [egypt]: "4,000", [japan]: "19,500" }, "losing the count");
}

await withChromium(async (url, openTab) => {
  const openTwo = async () => {
    const first = await openTab();
    return [first, await openTab({ beside: first })];
  };

  await lockAfterHoldingTheSlider(...(await openTwo()), url);
  for (const change of Object.keys(changes)) await changeWhileBusy(...(await openTwo()), url, change);
  await lockInBoth(...(await openTwo()), url);
  await saveAfterLosingTheCount(await openTab(), url);
});
