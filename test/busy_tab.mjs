#!/usr/bin/env node
// Checks that a tab that's busy never erases what another tab saves meanwhile. A page test can't,
// since its tabs take turns, and each reads the other's saves at once.
import { setTimeout as sleep } from "node:timers/promises";
import { check, controls, element, figure, numbered, withTabs } from "./page.mjs";

const notSaved = "Another tab changed the plan first, so";

const largest = {
  regions: numbered("R", 4).map((name, at) => ({ name, destinations: numbered("D", 40).slice(at * 10, at * 10 + 10) })),
  branches: numbered("B", 10),
};

function largestFile() {
  const rows = largest.regions.flatMap(({ name, destinations }) =>
    destinations.flatMap((destination) => largest.branches.map((branch) => `${name},${destination},${branch}`)));
  const lines = Array.from({ length: rows.length * 12 }, (_, at) => {
    const lastYear = 20 + ((at * at) % 181);
    return `${rows[Math.floor(at / 12)]},${(at % 12) + 1},${lastYear + (at % 23)},0,${lastYear},5000`;
  });
  return ["Region,Destination,Branch,Month,Target,Booked,Last year,Places", ...lines].join("\n");
}

async function expectFigures(tabs, figures, after) {
  for (const when of [`After ${after}`, `After ${after} and a reload`]) {
    for (const tab of tabs) {
      if (when.endsWith("reload")) await tab.open();
      for (const [selector, expected] of Object.entries(figures)) {
        // On a slow machine, the save may still be on its way to this tab.
        let shown = await tab.textOf(`${selector} b`);
        for (let tries = 0; shown !== expected && tries < 100; tries++) {
          await sleep(100);
          shown = await tab.textOf(`${selector} b`);
        }

        check(shown === expected, `${when}, a tab shows ${shown}, and not ${expected}`);
      }
    }
  }
}

// Each step of the slider is a spread, so the keys that follow wait for many seconds.
async function lockAfterHoldingTheSlider(first, second) {
  const [grandTotal, d3] = [figure("", largest), figure("D3", largest)];
  await first.open();
  await first.chooseFile("Import", "largest.csv", largestFile());
  await first.waitFor("dialog", "Replace");
  await first.run(`[...document.querySelectorAll("dialog button")].find((it) => it.textContent === "Replace").click()`);
  await first.waitFor(grandTotal, "580,845");
  await second.open();
  await second.waitFor(d3, "14,522");

  await first.focus(controls.slider);
  const presses = [];
  for (let step = 0; step < 20; step++) {
    const arrow = { type: "keyDown", key: "ArrowRight", windowsVirtualKeyCode: 39, autoRepeat: step > 0 };
    presses.push(first.send("Input.dispatchKeyEvent", arrow));
    await sleep(100);
  }

  presses.push(first.press("Escape"), first.press("l"));
  await second.previewAndAccept(d3, 15_000);
  await Promise.all(presses);
  await sleep(2000);

  const isLocked = await first.has(`${grandTotal}.locked`);
  const wasRefused = (await first.textOf("body")).includes(`${notSaved} locking Grand total`);
  check(isLocked !== wasRefused, `The grand total is locked: ${isLocked}. The first tab says not: ${wasRefused}.`);
  await expectFigures([first, second], { [d3]: "15,000", [grandTotal]: "581,323" }, "holding the slider");
}

const egypt = figure("Egypt");
const egyptInJune = figure("Egypt//Jun");
const japan = figure("Japan");

// These give code for the page, so that it can follow its being busy in the same task.
const codeToClick = (selector) => `${element(selector)}.click()`;
const codeToEnter = (selector, text) => `{
  const field = ${element(selector)};
  field.value = "${text}";
  field.dispatchEvent(new Event("change", { bubbles: true }));
}`;

// Every way to change the sample, short of replacing it. It `begins` with all but the step that saves.
const changes = {
  "locking Egypt · Jun": { ends: codeToClick(controls.lock) },
  "unlocking Egypt · Jun": {
    begins: (tab) => tab.press("l"),
    ends: codeToClick(controls.lock),
  },
  "setting Egypt to 4,000": {
    begins: (tab) => tab.preview(egypt, "4000"),
    ends: codeToClick(controls.accept),
  },
  "giving Egypt last year's shape": {
    async begins(tab) {
      await tab.select(egypt);
      await tab.click(controls.lastYearsShape);
    },
    ends: codeToClick(controls.accept),
  },
  "the update from week.csv": {
    async begins(tab) {
      await tab.chooseUpdate("Egypt,Beijing,Jun,50,");
      await tab.waitFor(".stage", "Preview");
    },
    ends: codeToClick(controls.accept),
  },
  "setting the places of Egypt · Jun to 900": { ends: codeToEnter(".limits input", "900") },
  "setting the bookings of Egypt · Beijing · Jun to 20": { ends: codeToEnter(".limits label + label input", "20") },
  "the undo": {
    begins: (tab) => tab.press("l"),
    ends: codeToClick(controls.undo),
  },
  "the redo": {
    async begins(tab) {
      await tab.press("l");
      await tab.click(controls.undo);
    },
    ends: codeToClick(controls.redo),
  },
};

// The first tab is kept busy until the second has saved, which it learns from a cookie.
async function changeWhileBusy(first, second, change) {
  for (const tab of [first, second]) await tab.open();
  await first.select(egyptInJune);
  await changes[change].begins?.(first);
  for (const tab of [first, second]) await tab.waitForDrawing();
  await sleep(200);

  const busy = first.run(`document.cookie = "turn=second"; while (document.cookie.includes("turn=second")); ${changes[change].ends}`);
  while (!(await second.run("document.cookie")).includes("turn=second")) await sleep(10);
  await second.previewAndAccept(japan, 19_000);
  await second.run(`document.cookie = "turn=first"`);
  await busy;
  await sleep(500);

  const notices = await first.notices();
  check(notices[0] === `${notSaved} ${change} wasn't saved.`, `After ${change}, the notices are ${JSON.stringify(notices)}`);
  await expectFigures([first, second], { [japan]: "19,000" }, change);
}

// Hearing of a save can itself keep a tab busy, while it still shows the figure as unlocked. An L
// that's pressed meanwhile is only handled once the figure is locked.
async function lockInBoth(first, second) {
  const isLocked = (tab) => tab.has(`${egyptInJune}.locked`);
  for (const tab of [first, second]) {
    await tab.open();
    await tab.select(egyptInJune);
  }

  const timestamp = Date.now() / 1000;
  await second.press("l");
  await first.waitFor(`${egyptInJune}.locked`);
  await first.send("Input.dispatchKeyEvent", { type: "keyDown", key: "l", timestamp });
  await first.waitForDrawing();
  check(await isLocked(first), "An L from before the other tab's lock was shown has lifted it");
  check((await first.textOf("body")).includes(notSaved), "That L wasn't turned away with a notice");

  await first.press("l");
  await first.waitForDrawing();
  check(!(await isLocked(first)), "An L from after the other tab's lock was shown hasn't lifted it");
}

// A crash can take the count of saves in storage, and leave the one in the cookie.
async function saveAfterLosingTheCount(tab) {
  await tab.open();
  await tab.previewAndAccept(japan, 19_000);
  await tab.run(`localStorage.clear()`);
  await tab.open();
  await tab.previewAndAccept(egypt, 4000);
  await tab.previewAndAccept(japan, 19_500);
  await expectFigures([tab], { [egypt]: "4,000", [japan]: "19,500" }, "losing the count");
}

await withTabs(async (openTab) => {
  const openTwo = async () => {
    const first = await openTab();
    return [first, await openTab({ beside: first })];
  };

  await lockAfterHoldingTheSlider(...(await openTwo()));
  for (const change of Object.keys(changes)) await changeWhileBusy(...(await openTwo()), change);
  await lockInBoth(...(await openTwo()));
  await saveAfterLosingTheCount(await openTab());
});
