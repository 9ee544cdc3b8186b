#!/usr/bin/env node
// Checks that a number and Enter do the same wherever the focus is, and never change the plan. It
// finds the controls on the page, so a new one is tried too. The keys come in one burst, as they do
// to a busy page, which a page test can't send.
import { withChromium } from "./chromium.mjs";

const egypt = "#figure-9-10-0-4-5-6";
const japan = "#figure-3-4-0-4-0-12";
const useAButton = "Accept or discard the preview first. Use its Accept or Discard button, as Enter won't accept it now.";

const click = (tab, selector) => tab.run(`document.querySelector("${selector}")?.click()`);
const select = (tab, figure) => click(tab, `${figure}[aria-selected=false]`);

async function preview(tab, figure, text) {
  await tab.typeOver(figure, text);
  await tab.press("Enter");
}

// Each way that the page may be when 90 is typed, and what its panel and its notices then say.
const taken = "Preview | Egypt · Jun | 90";
const screens = {
  "nothing open": { begins: (tab) => select(tab, egypt), ends: taken },
  "the figure's own preview": { begins: (tab) => preview(tab, egypt, "100"), ends: taken },
  "a refusal": { begins: (tab) => preview(tab, egypt, "500"), ends: taken },
  "a locked figure": {
    begins: (tab) => select(tab, "#figure-1-2-0-4-0-3"),
    ends: "Selected figure | Hainan · Q1 | 6,434",
    notice: "Hainan · Q1 is locked. Unlock it to type over it.",
  },
  "another figure's preview": {
    async begins(tab) {
      await preview(tab, egypt, "100");
      await select(tab, japan);
    },
    ends: "Preview | Egypt · Jun | 100",
    notice: useAButton,
  },
  "an update": {
    async begins(tab) {
      await select(tab, egypt);
      await tab.chooseUpdate("Destination,Branch,Month,Booked\nEgypt,Beijing,Jun,50");
      await tab.waitFor(".new-limits .link");
    },
    ends: "Preview | Update from week.csv | 119,920",
    notice: useAButton,
  },
};

// This runs in the page. It gives the focus to one control of each kind in turn, and first to none.
// It returns that one's name, or null after the last.
function focusControl(turn) {
  const kindOf = (it) => `${it.tagName} ${it.className} in ${it.parentElement.className || it.parentElement.tagName}`;
  const controls = [...document.querySelectorAll("button, a, [tabindex], [type=range]")]
    .filter((it) => !it.disabled && it.checkVisibility());
  const kinds = new Map(controls.map((it) => [it.closest("header, .actions") ? it.textContent : kindOf(it), it]));
  document.activeElement.blur();
  const [name, control] = [["nothing"], ...kinds][turn] ?? [null];
  control?.focus();
  return name;
}

// This runs in the page too.
function look() {
  const texts = (selector) => [...document.querySelectorAll(selector)].map((it) => it.textContent);
  return {
    panel: texts(".stage, .summary h2, .amount > b").join(" | "),
    notices: texts(".toast > span"),
    focus: document.activeElement.id,
    saved: Object.entries(localStorage).find(([key]) => key.endsWith("plan"))[1],
  };
}

async function typeEverywhere(tab, url, screen) {
  const { begins, ends, notice } = screens[screen];
  await tab.send("Page.navigate", { url });
  await tab.waitFor(japan);

  // These leave something for both Undo and Redo to do.
  await select(tab, "#figure-4-5-0-4-0-1");
  for (const step of [".lock-button", ".lock-button", "[aria-label=Undo]"]) await click(tab, step);
  const { saved } = await tab.run(`(${look})()`);

  for (let turn = 0; ; turn++) {
    await tab.run(`document.querySelectorAll(".toast [aria-label=Dismiss]").forEach((it) => it.click())`);
    await click(tab, ".actions .ghost");
    await begins(tab);
    await tab.waitForDrawing();
    const control = await tab.run(`(${focusControl})(${turn})`);
    if (control === null) return;

    const keys = [["9", "9"], ["0", "0"], ["Enter", "\r"]];
    await Promise.all(keys.map(([key, text]) => tab.send("Input.dispatchKeyEvent", { type: "keyDown", key, text })));
    await tab.waitForDrawing();
    const seen = await tab.run(`(${look})()`);
    const expected = { panel: ends, notices: notice ? [notice] : [], focus: "grid", saved };
    const wrong = Object.keys(expected).filter((it) => JSON.stringify(seen[it]) !== JSON.stringify(expected[it]));
    if (wrong.length === 0) continue;

    const faults = wrong.map((it) => (it === "saved" ? "the plan has changed" : `${it}: ${JSON.stringify(seen[it])}`));
    console.error(`With ${screen}, and the focus on ${control}: ${faults.join(", ")}`);
    process.exitCode = 1;
    return;
  }
}

await withChromium(async (url, openTab) => {
  for (const screen of Object.keys(screens)) await typeEverywhere(await openTab(), url, screen);
});
