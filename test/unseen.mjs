#!/usr/bin/env node
// Checks that a press never accepts a preview that hadn't been drawn when it was made. A page test
// can't, since its browser has finished drawing before each step.
import { setTimeout as sleep } from "node:timers/promises";
import { withChromium } from "./chromium.mjs";

const names = (word, count) => Array.from({ length: count }, (_, at) => `${word} ${at}`);
const largest = {
  catalog: {
    regions: [{ name: "World", destinations: names("Place", 40) }],
    branches: names("Branch", 10),
  },
  targets: Array(4800).fill(100),
  booked: Array(4800).fill(0),
  last_year: Array(4800).fill(0),
  places: Array(480).fill(2000),
};

// Returns once the page has drawn what it has, and the frame after that has begun.
async function waitForDrawing({ send }) {
  const frame = () => send("Runtime.evaluate", {
    expression: "new Promise(requestAnimationFrame)",
    awaitPromise: true,
  });
  await frame();
  await frame();
}

async function expectStage(tab, stage, when) {
  const shown = await tab.run(`document.querySelector(".stage").textContent`);
  if (shown === stage) return true;
  console.error(`${when}, the panel says "${shown}", and not "${stage}"`);
  process.exitCode = 1;
  return false;
}

async function pressEnterTwice(tab, url) {
  await tab.openPlan(url, largest);
  await tab.typeOver("#figure-0-40-0-10-0-12", "500000");
  await Promise.all([tab.press("Enter"), sleep(20).then(() => tab.press("Enter"))]);
  await waitForDrawing(tab);
  if (!(await expectStage(tab, "Preview", "After a second Enter during the spread"))) return;
  await tab.waitFor(".amount", "500,000+20,000 (+4.2%) from 480,000");
  await tab.press("Enter");
  await tab.waitFor("body", "Grand total is now 500,000.");
}

await withChromium(async (url, openTab) => {
  await pressEnterTwice(await openTab(), url);
});
