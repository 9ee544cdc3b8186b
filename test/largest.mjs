#!/usr/bin/env node
// Limits how long a spread, an update or last year's shape may take at the largest size, for each
// Trial, Week and Shaping in largest.tests.
import { execFileSync } from "node:child_process";
import { check, controls, selectorOf, withTabs } from "./page.mjs";

// `work` is in billions of Stet's units. That count is the same on every machine, so its limit is
// only half as much again as it was when this was written. But it can't see slow memory or slow
// drawing. So `seconds` limits the built page's processor time too, with about threefold room.
const trialLimits = {
  plain_rise: { work: 1, seconds: 1.5 },
  plain_refusal: { work: 1.2, seconds: 1.5 },
  crossing_rise: { work: 0.9, seconds: 1.5 },
  crossing_deep_cut: { work: 3.7, seconds: 5 },
  crossing_deepest_cut: { work: 4.1, seconds: 5 },
  crossing_refusal: { work: 9.5, seconds: 10 },
  edged_rise: { work: 1.9, seconds: 2 },
  edged_deepest_cut: { work: 3.2, seconds: 5 },
  edged_refusal: { work: 5.4, seconds: 6 },
};

const weekLimits = {
  plain_week: { work: 0.8, seconds: 1.5 },
  plain_rush: { work: 1.7, seconds: 1.5 },
  crossing_week: { work: 1.7, seconds: 2.5 },
  edged_week: { work: 2.7, seconds: 3 },
  edged_rush: { work: 3.5, seconds: 3.5 },
  edged_clashes: { work: 6, seconds: 4 },
};

const shapingLimits = {
  plain_shape: { work: 1.4, seconds: 2 },
  borrowed_shape: { work: 0.7, seconds: 1.5 },
  crossing_shape: { work: 1.6, seconds: 2 },
  edged_shape: { work: 3.2, seconds: 4 },
  edged_quarter: { work: 0.9, seconds: 1.5 },
  edged_borrowing: { work: 2.5, seconds: 3 },
};

// What `yardstick` took where the limits were set. A slower machine gets longer in proportion.
const yardstickSeconds = 0.24;

function yardstick() {
  const counts = new Map();
  for (let at = 0; at < 10_000_000; at++) counts.set(at % 5000, (counts.get(at % 4999) ?? 0) ^ at);
}

// Calls a method of every row of a table.
function evaluate({ table, limits }, method, ...flags) {
  const line = `each(${table}.all).${method}()`;
  const words = ["eval", "site/src/rules/largest.tests", line, "--json", "-v", "--for", "4m"];
  const { lines } = JSON.parse(execFileSync("stet", [...words, ...flags], { maxBuffer: 1 << 24 }));
  const { cases } = lines[0];
  const finished = cases.filter((it) => it.ending === "finished").map((it) => it.choices[0]);
  if (`${finished}` !== `${Object.keys(limits)}`) throw Error(`${line} finished for: ${finished}`);
  return cases;
}

function checkLimit(trial, measure, amount, limit) {
  console.log(`${trial}: ${measure} ${amount.toFixed(2)}, of ${limit.toFixed(2)}`);
  check(amount <= limit, `${trial} is over its limit of ${measure}`);
}

// The time that the page's thread spends working, which other programs' load hardly changes.
async function secondsOf({ send }, steps) {
  const spent = async () =>
    (await send("Performance.getMetrics")).metrics.find((it) => it.name === "TaskDuration").value;
  await send("Performance.enable", { timeDomain: "threadTicks" });
  const before = await spent();
  await steps();
  return (await spent()) - before;
}

// Types over the figure, and times the Enter that brings its preview or its refusal.
async function timeTyping(tab, [draft, scope, typed, fits]) {
  const figure = selectorOf(scope);
  await tab.openPlan(draft);
  await tab.typeOver(figure, `${typed}`);

  return secondsOf(tab, async () => {
    await tab.press("Enter");
    const shown = typed === fits ? `${figure}.typed b` : ".verdict";
    await tab.waitFor(shown, fits.toLocaleString("en"));
  });
}

// Times all from the choice of the file to the drawing of its preview or its refusal.
async function timeUpdate(tab, [draft, file, fits]) {
  await tab.openPlan(draft);
  await tab.waitForDrawing();

  return secondsOf(tab, async () => {
    await tab.chooseFile("Update", "week.csv", file);
    await tab.waitFor(fits ? ".new-limits .link" : ".blockers .link");
    await tab.waitForDrawing();
  });
}

// Selects the figure, and times all from the press of the button to the drawing of its preview.
async function timeShaping(tab, [draft, scope]) {
  await tab.openPlan(draft);
  await tab.select(selectorOf(scope));
  await tab.waitForDrawing();

  return secondsOf(tab, async () => {
    await tab.click(controls.lastYearsShape);
    await tab.waitFor(`.app:has(${selectorOf(scope)}.reshaped) .changes .link`);
    await tab.waitForDrawing();
  });
}

const kinds = [
  { table: "Trial", limits: trialLimits, timeOnPage: timeTyping },
  { table: "Week", limits: weekLimits, timeOnPage: timeUpdate },
  { table: "Shaping", limits: shapingLimits, timeOnPage: timeShaping },
];

for (const kind of kinds) {
  for (const { choices: [trial], work } of evaluate(kind, "run", "--cost")) {
    checkLimit(trial, "work", work / 1e9, kind.limits[trial].work);
  }
}

const trials = kinds.flatMap((kind) => evaluate(kind, "as_json").map((it) => ({ ...it, kind })));
await withTabs(async (openTab) => {
  const blank = await openTab();
  const measured = await secondsOf(blank, () => blank.run(`(${yardstick})()`));
  console.log(`The yardstick took ${measured.toFixed(2)} s.`);
  const slowness = Math.max(measured / yardstickSeconds, 1);

  for (const { choices: [trial], results: [printed], kind } of trials) {
    // Stet prints text as a literal, which is JSON but for its escaped braces.
    const details = JSON.parse(JSON.parse(printed.replace(/\\([{}])/g, "$1")));
    const seconds = await kind.timeOnPage(await openTab(), details);
    checkLimit(trial, "seconds", seconds, kind.limits[trial].seconds * slowness);
  }
});
