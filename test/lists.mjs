#!/usr/bin/env node
// Checks that the panel's lists fit, in a Chromium whose scroll bars take up room.
import { withChromium } from "./chromium.mjs";

const japan = "#figure-3-4-0-4-0-12";
const hainan = "#figure-1-2-0-4-0-12";

// Each is an entry over a figure of the sample, or the lines of an update.
const screens = [
  { lines: ["Hainan,,Feb,,2500"], shows: "12 cells move" },
  { figure: japan, typed: "19000", shows: "44 cells move" },
  { figure: hainan, typed: "25000", shows: "10 figures are in the way" },
];

// This runs in the page.
function misfits() {
  const panel = document.querySelector("aside"), found = [];
  const overflows = (element) => element.scrollWidth > element.clientWidth;
  const left = panel.getBoundingClientRect().left + panel.clientLeft;
  const right = Math.min(left + panel.clientWidth, document.documentElement.clientWidth);
  if (overflows(panel)) found.push("the panel scrolls sideways");
  for (const list of panel.querySelectorAll(".data-table")) {
    const box = list.getBoundingClientRect();
    if (box.left < left || box.right > right) found.push(`"${list.ariaLabel}" is wider than the panel`);
    for (const words of list.querySelectorAll("th span")) {
      if (overflows(words)) found.push(`the heading "${words.textContent}" is cut`);
    }
  }

  return found;
}

async function check(tab, url, { lines, figure, typed, shows }) {
  const size = { width: 1440, height: 900, deviceScaleFactor: 1, mobile: false };
  await tab.send("Emulation.setDeviceMetricsOverride", size);
  await tab.send("Page.navigate", { url });
  await tab.waitFor(japan);
  if (lines) {
    await tab.chooseUpdate(["Destination,Branch,Month,Booked,Places", ...lines].join("\n"));
  } else {
    await tab.typeOver(figure, typed);
    await tab.press("Enter");
  }

  await tab.waitFor("aside", shows);
  await tab.waitForDrawing();
  for (const misfit of await tab.run(`(${misfits})()`)) {
    console.error(`Where ${shows}, ${misfit}`);
    process.exitCode = 1;
  }
}

await withChromium(async (url, openTab) => {
  const tab = await openTab();
  for (const screen of screens) await check(tab, url, screen);
});
