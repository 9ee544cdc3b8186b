// What the scripts beside this file share: how to name a figure, work the page, and report a failure.
import { setTimeout as sleep } from "node:timers/promises";
import { withChromium } from "./chromium.mjs";

const sampleCatalog = {
  regions: [
    { name: "Within China", destinations: ["Yunnan", "Hainan", "Xinjiang"] },
    { name: "East Asia", destinations: ["Japan", "South Korea"] },
    { name: "Southeast Asia", destinations: ["Thailand", "Singapore", "Vietnam"] },
    { name: "Long haul", destinations: ["Italy", "Egypt", "New Zealand", "Iceland"] },
  ],
  branches: ["Beijing", "Shanghai", "Guangzhou", "Chengdu"],
};

const quarters = {
  Q1: ["Jan", "Feb", "Mar"], Q2: ["Apr", "May", "Jun"], Q3: ["Jul", "Aug", "Sep"], Q4: ["Oct", "Nov", "Dec"],
};

// The positions beneath a group or one of its members, or beneath them all if there's no name.
function spanOf(name, groups) {
  const all = Object.values(groups).flat();
  const members = name ? (groups[name] ?? [name]) : all;
  const from = all.indexOf(members[0]);
  if (from < 0) throw Error(`There's no heading ${name}`);
  return { from, to: from + members.length };
}

// Reads a name such as "Japan//Q1", which has the destination, the branch and the month.
export function scopeOf(name, { regions, branches } = sampleCatalog) {
  const [destination, branch, month] = name.split("/");
  return {
    destinations: spanOf(destination, Object.fromEntries(regions.map((it) => [it.name, it.destinations]))),
    branches: spanOf(branch, { branches }),
    months: spanOf(month, quarters),
  };
}

export function selectorOf(scope) {
  const spans = [scope.destinations, scope.branches, scope.months];
  return `#figure-${spans.flatMap((span) => [span.from, span.to]).join("-")}`;
}

// The selector of the figure that has this name, in the sample unless there's another catalog.
export const figure = (name, catalog) => selectorOf(scopeOf(name, catalog));

export const controls = {
  slider: "[type=range]",
  lock: ".lock-button",
  undo: "[aria-label=Undo]",
  redo: "[aria-label=Redo]",
  lastYearsShape: ".stage-selected .actions button + button",
  accept: ".stage-preview .actions .primary",
  acceptAndLock: ".stage-preview .actions .primary + button",
  nearestValue: ".stage-blocked .actions .primary",
  discard: ".actions .ghost",
};

export const numbered = (word, count) => Array.from({ length: count }, (_, at) => `${word}${at}`);

// A file for Update, with these lines under its first.
const updateOf = (...lines) => ["Destination,Branch,Month,Booked,Places", ...lines].join("\n");

// Fails the script, but lets it go on to find any other faults.
export function fail(complaint) {
  console.error(complaint);
  process.exitCode = 1;
}

export function check(isRight, complaint) {
  if (!isRight) fail(complaint);
  return isRight;
}

// The code by which the page finds an element.
export const element = (selector) => `document.querySelector(${JSON.stringify(selector)})`;

function stepsOf({ send, run }, url) {
  const has = (selector) => run(`${element(selector)} !== null`);
  const textOf = (selector) => run(`${element(selector)}.textContent`);
  const textsOf = (selector) =>
    run(`[...document.querySelectorAll(${JSON.stringify(selector)})].map((it) => it.textContent)`);
  const notices = () => textsOf(".toast > span");
  const focus = (selector) => run(`${element(selector)}.focus()`);
  const press = (key) => send("Input.dispatchKeyEvent", { type: "keyDown", key });

  // This needs no pointer, as a screen reader's click doesn't.
  const click = (selector) => run(`${element(selector)}.click()`);

  async function waitFor(selector, text = "") {
    const question = `${element(selector)}?.textContent.includes(${JSON.stringify(text)})`;
    for (let tries = 0; !(await run(question)); tries++) {
      if (tries === 600) throw Error(`${selector} never showed "${text}"`);
      await sleep(100);
    }
  }

  // Returns once the page has drawn what it has, and the frame after that has begun.
  async function waitForDrawing() {
    const frame = { expression: "new Promise(requestAnimationFrame)", awaitPromise: true };
    await send("Runtime.evaluate", frame);
    await send("Runtime.evaluate", frame);
  }

  // Opens or reloads the page, with whatever plan is saved.
  async function open() {
    await send("Page.navigate", { url });
    await waitFor("#grid td");
  }

  // It puts the plan where earlier versions of the page did, since that needs nothing of Stet's.
  async function openPlan(draft) {
    const source = `localStorage.setItem("plan", ${JSON.stringify(JSON.stringify(draft))})`;
    await send("Page.enable");
    await send("Page.addScriptToEvaluateOnNewDocument", { source });
    await open();
    await waitFor("#grid", draft.catalog.regions.at(-1).destinations.at(-1));
  }

  // A click on the figure that's already selected would type over it.
  async function select(figure) {
    await run(`${element(`${figure}[aria-selected=false]`)}?.click()`);
    await waitFor(`${figure}[aria-selected=true]`);
  }

  async function typeOver(figure, text) {
    await select(figure);
    await click(figure);
    await waitFor("#entry:focus");
    await send("Input.insertText", { text });
  }

  async function preview(figure, text) {
    await typeOver(figure, text);
    await press("Enter");
  }

  async function previewAndAccept(figure, travelers) {
    await preview(figure, `${travelers}`);
    await waitFor(".stage", "Preview");
    await waitForDrawing();
    await press("Enter");
    await waitFor("body", ` is now ${travelers.toLocaleString("en")}.`);
  }

  // Gives Import or Update a file with this text, as its chooser would.
  const chooseFile = (button, name, text) => run(`{
    const input = ${element(`[aria-label=${button}] + input`)}, chosen = new DataTransfer();
    chosen.items.add(new File([${JSON.stringify(text)}], "${name}"));
    input.files = chosen.files;
    input.dispatchEvent(new Event("change", { bubbles: true }));
  }`);

  const chooseUpdate = (...lines) => chooseFile("Update", "week.csv", updateOf(...lines));

  return {
    has, textOf, textsOf, notices, focus, press, click, waitFor, waitForDrawing, open, openPlan,
    select, typeOver, preview, previewAndAccept, chooseFile, chooseUpdate,
  };
}

// Calls `work` with a function that opens a blank tab that has the steps above, and one that kills
// Chromium and starts it again.
export const withTabs = (work) =>
  withChromium((url, openTab, crash) =>
    work(async (options) => {
      const tab = await openTab(options);
      return { ...tab, ...stepsOf(tab, url) };
    }, crash));
