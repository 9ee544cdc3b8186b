#!/usr/bin/env node
// Checks that a tab that's busy never erases what another tab saves meanwhile. A page test can't,
// since its tabs take turns, and each reads the other's saves at once.
import { setTimeout as sleep } from "node:timers/promises";
import { withChromium } from "./chromium.mjs";

const grandTotal = "#figure-0-40-0-10-0-12";
const d3 = "#figure-3-4-0-10-0-12";
const notSaved = "Another tab changed the plan first, so";

function largestFile() {
  const lines = Array.from({ length: 4800 }, (_, at) => {
    const [region, destination, row] = [1200, 120, 12].map((size) => Math.floor(at / size));
    const lastYear = 20 + ((at * at) % 181);
    return `R${region},D${destination},B${row % 10},${(at % 12) + 1},${lastYear + (at % 23)},0,${lastYear},5000`;
  });
  return ["Region,Destination,Branch,Month,Target,Booked,Last year,Places", ...lines].join("\n");
}

const call = (tab, selector, method) => tab.run(`document.querySelector("${selector}").${method}()`);
const textOf = (tab, selector) => tab.run(`document.querySelector("${selector}").textContent`);

function check(isRight, complaint) {
  if (isRight) return;
  console.error(complaint);
  process.exitCode = 1;
}

async function open(tab, url) {
  await tab.send("Page.navigate", { url });
  await tab.waitFor("#grid td");
  return tab;
}

async function accept(tab, figure, text) {
  await tab.typeOver(figure, text);
  await tab.press("Enter");
  await tab.waitFor(".stage", "Preview");
  await tab.waitForDrawing();
  await tab.press("Enter");
  await tab.waitFor("body", ` is now ${Number(text).toLocaleString("en")}.`);
}

// Each step of the slider is a spread, so the keys that follow wait for many seconds.
async function lockAfterHoldingTheSlider(first, second, url) {
  await open(first, url);
  await first.chooseFile("Import", "largest.csv", largestFile());
  await first.waitFor("dialog", "Replace");
  await first.run(`[...document.querySelectorAll("dialog button")].find((it) => it.textContent === "Replace").click()`);
  await first.waitFor(grandTotal, "580,845");
  await open(second, url);
  await second.waitFor(d3, "14,522");

  await call(first, "[type=range]", "focus");
  const presses = [];
  for (let step = 0; step < 20; step++) {
    const arrow = { type: "keyDown", key: "ArrowRight", windowsVirtualKeyCode: 39, autoRepeat: step > 0 };
    presses.push(first.send("Input.dispatchKeyEvent", arrow));
    await sleep(100);
  }

  presses.push(first.press("Escape"), first.press("l"));
  await accept(second, d3, "15000");
  await Promise.all(presses);
  await sleep(2000);

  const isLocked = await first.run(`document.querySelector("${grandTotal}.locked") !== null`);
  const wasRefused = (await textOf(first, "body")).includes(`${notSaved} locking Grand total`);
  check(isLocked !== wasRefused, `The grand total is locked: ${isLocked}. The first tab says not: ${wasRefused}.`);
  for (const when of ["Once the first tab has caught up", "After a reload"]) {
    for (const tab of [first, second]) {
      if (when === "After a reload") await open(tab, url);
      const shown = `${await textOf(tab, `${d3} b`)} of ${await textOf(tab, `${grandTotal} b`)}`;
      check(shown === "15,000 of 581,323", `${when}, D3 is ${shown}, and not 15,000 of 581,323`);
    }
  }
}

await withChromium(async (url, openTab) => {
  const [first, second] = [await openTab({ isPrivate: false }), await openTab({ isPrivate: false })];
  await lockAfterHoldingTheSlider(first, second, url);
});
