#!/usr/bin/env node
// Checks that a number and Enter do the same wherever the focus is, and never change the plan. It
// finds the controls on the page, so a new one is tried too. The keys come in one burst, as they do
// to a busy page, which a page test can't send.
import { controls, fail, figure, withTabs } from "./page.mjs";

const egyptInJune = figure("Egypt//Jun");
const useAButton = "Accept or discard the preview first. Use its Accept or Discard button, as Enter won't accept it now.";

// Each way that the page may be when 90 is typed, and what its panel and its notices then say.
const taken = "Preview | Egypt · Jun | 90";
const screens = {
  "nothing open": { begins: (tab) => tab.select(egyptInJune), ends: taken },
  "the figure's own preview": { begins: (tab) => tab.preview(egyptInJune, "100"), ends: taken },
  "a refusal": { begins: (tab) => tab.preview(egyptInJune, "500"), ends: taken },
  "a locked figure": {
    begins: (tab) => tab.select(figure("Hainan//Q1")),
    ends: "Selected figure | Hainan · Q1 | 6,434",
    notice: "Hainan · Q1 is locked. Unlock it to type over it.",
  },
  "another figure's preview": {
    async begins(tab) {
      await tab.preview(egyptInJune, "100");
      await tab.select(figure("Japan"));
    },
    ends: "Preview | Egypt · Jun | 100",
    notice: useAButton,
  },
  "an update": {
    async begins(tab) {
      await tab.select(egyptInJune);
      await tab.chooseUpdate("Egypt,Beijing,Jun,50,");
      await tab.waitFor(".new-limits .link");
    },
    ends: "Preview | Update from week.csv | 119,920",
    notice: useAButton,
  },
};

// This runs in the page. It gives the focus to one control of each kind in turn, and first to none.
// It returns that one's name, or null after the last.
function focusControl(turn) {
  const kindOf = (it) => `${it.tagName} ${it.className} in ${it.parentElement.className || it.parentElement.tagName}`;
  const focusable = [...document.querySelectorAll("button, a, [tabindex], [type=range]")]
    .filter((it) => !it.disabled && it.checkVisibility());
  const kinds = new Map(focusable.map((it) => [it.closest("header, .actions") ? it.textContent : kindOf(it), it]));
  document.activeElement.blur();
  const [name, control] = [["nothing"], ...kinds][turn] ?? [null];
  control?.focus();
  return name;
}

// This runs in the page too.
function look() {
  const texts = (selector) => [...document.querySelectorAll(selector)].map((it) => it.textContent);
  return {
    panel: texts(".stage, .summary h2, .amount > b").join(" | "),
    notices: texts(".toast > span"),
    focus: document.activeElement.id,
    saved: Object.entries(localStorage).find(([key]) => key.endsWith("plan"))[1],
  };
}

async function typeEverywhere(tab, screen) {
  const { begins, ends, notice } = screens[screen];
  await tab.open();

  // These leave something for both Undo and Redo to do.
  await tab.select(figure("South Korea//Jan"));
  for (const step of [controls.lock, controls.lock, controls.undo]) await tab.click(step);
  const { saved } = await tab.run(`(${look})()`);

  for (let turn = 0; ; turn++) {
    await tab.run(`document.querySelectorAll(".toast [aria-label=Dismiss]").forEach((it) => it.click())`);
    if (await tab.has(controls.discard)) await tab.click(controls.discard);
    await begins(tab);
    await tab.waitForDrawing();
    const control = await tab.run(`(${focusControl})(${turn})`);
    if (control === null) return;

    const keys = [["9", "9"], ["0", "0"], ["Enter", "\r"]];
    await Promise.all(keys.map(([key, text]) => tab.send("Input.dispatchKeyEvent", { type: "keyDown", key, text })));
    await tab.waitForDrawing();
    const seen = await tab.run(`(${look})()`);
    const expected = { panel: ends, notices: notice ? [notice] : [], focus: "grid", saved };
    const wrong = Object.keys(expected).filter((it) => JSON.stringify(seen[it]) !== JSON.stringify(expected[it]));
    if (wrong.length === 0) continue;

    const faults = wrong.map((it) => (it === "saved" ? "the plan has changed" : `${it}: ${JSON.stringify(seen[it])}`));
    fail(`With ${screen}, and the focus on ${control}: ${faults.join(", ")}`);
    return;
  }
}

await withTabs(async (openTab) => {
  for (const screen of Object.keys(screens)) await typeEverywhere(await openTab(), screen);
});
