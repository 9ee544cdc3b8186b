#!/usr/bin/env node
// Checks that the panel's lists and buttons fit, in a Chromium whose scroll bars take up room.
import { fail, figure, withTabs } from "./page.mjs";

const months = (line) => Array.from({ length: 12 }, (_, at) => line(at + 1));

const longNumbers = {
  catalog: { regions: [{ name: "World", destinations: ["New Zealand"] }], branches: ["Guangzhou"] },
  targets: months(() => 4_444_444),
  booked: months(() => 1_111_111),
  last_year: months(() => 0),
  places: months(() => 9_999_999),
  locks: [],
};
const everyMonth = (counts) => months((month) => `New Zealand,Guangzhou,${month},${counts}`);

// Each is an entry over a figure, the lines of an update, or neither. Without a plan, it's of the
// sample.
const screens = [
  { shows: "Last year's shape" },
  { lines: ["Hainan,,Feb,,2500"], shows: "12 cells move" },
  { over: "Japan", typed: "19000", shows: "44 cells move" },
  { over: "Hainan", typed: "25000", shows: "10 figures are in the way" },
  { lines: ["Iceland,Beijing,Mar,2,"], shows: "1 cell moves" },
  { lines: ["Singapore,,Jul,,1200"], shows: "2 figures are in the way" },
  { lines: months((month) => `Japan,,${month},,1`), shows: "12 months would be overbooked" },
  { plan: longNumbers, lines: everyMonth("8888888,8888888"), shows: "24 changes to bookings" },
  { plan: longNumbers, lines: everyMonth("9999999,8888888"), shows: "12 months would be overbooked" },
  { plan: longNumbers, over: "New Zealand", typed: "+200%", shows: "12 figures are in the way" },
];

// In a low window the panel has a scroll bar too, and in a narrow one it's under the grid.
const windows = [[1440, 900], [1280, 480], [360, 800]];

// These three run in the page. Some systems' scroll bars are wider than this Chromium's own.
function widenScrollBars() {
  const sheet = new CSSStyleSheet();
  sheet.replaceSync("::-webkit-scrollbar { width: 17px; height: 17px }");
  document.adoptedStyleSheets.push(sheet);
}

function sortByLastColumn() {
  for (const list of document.querySelectorAll(".data-table")) {
    [...list.querySelectorAll("th button")].at(-1).click();
  }
}

function misfits() {
  const panel = document.querySelector("aside"), found = [];
  const overflows = (element) => element.scrollWidth > element.clientWidth;
  const left = panel.getBoundingClientRect().left + panel.clientLeft;
  const right = Math.min(left + panel.clientWidth, document.documentElement.clientWidth);
  if (overflows(panel)) found.push("the panel scrolls sideways");
  const tops = [...panel.querySelectorAll(".stage-selected .actions button")].map((it) => it.offsetTop);
  if (new Set(tops).size > 1) found.push("the buttons aren't side by side");
  for (const list of panel.querySelectorAll(".data-table")) {
    const box = list.getBoundingClientRect();
    if (box.left < left || box.right > right) found.push(`"${list.ariaLabel}" is wider than the panel`);
    if (overflows(list)) found.push(`"${list.ariaLabel}" scrolls sideways`);
    if (list.scrollHeight > list.clientHeight && list.clientWidth === list.offsetWidth) {
      throw Error("Scroll bars take up no room in this Chromium");
    }

    for (const heading of list.querySelectorAll("th")) {
      const frame = heading.getBoundingClientRect();
      const isCut = [...heading.querySelectorAll("span, svg")].some((part) => {
        const box = part.getBoundingClientRect();
        return overflows(part) || box.left < frame.left || box.right > frame.right;
      });
      if (isCut) found.push(`the heading "${heading.textContent}" is cut`);
    }
  }

  return found;
}

async function checkInEachWindow(tab, where) {
  for (const [width, height] of windows) {
    await tab.send("Emulation.setDeviceMetricsOverride", { width, height, deviceScaleFactor: 1, mobile: false });
    await tab.waitForDrawing();
    for (const misfit of await tab.run(`(${misfits})()`)) {
      fail(`${where}, at ${width} by ${height}: ${misfit}`);
    }
  }
}

async function checkScreen(tab, { plan, lines, over, typed, shows }) {
  await (plan ? tab.openPlan(plan) : tab.open());
  if (lines) await tab.chooseUpdate(...lines);
  if (typed) await tab.preview(figure(over, plan?.catalog), typed);
  await tab.waitFor("aside", shows);
  await checkInEachWindow(tab, shows);
  await tab.run(`(${widenScrollBars})(); (${sortByLastColumn})()`);
  await checkInEachWindow(tab, `${shows}, sorted and with wide scroll bars`);
}

await withTabs(async (openTab) => {
  for (const screen of screens) await checkScreen(await openTab(), screen);
});
