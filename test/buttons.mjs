#!/usr/bin/env node
// Rests the pointer on every button of the built site, in light and dark mode, and checks that it
// can be read. It drives Chromium itself, since a page test can't ask what color something is.
import { setTimeout as sleep } from "node:timers/promises";
import { check, withTabs } from "./page.mjs";

// Each screen is reached from the one before, by pressing a button or by a line of an update, and has
// the button it `shows`.
const screens = [
  { shows: "Type a new target" },
  { press: "“Iceland should bring 1,500.”", shows: "Accept and lock" },
  { press: "Accept and lock", shows: "Unlock" },
  { press: "Undo", shows: "Redo" },
  { press: "“Get Hainan to 25,000.”", shows: "Discard" },
  { update: "Italy,Beijing,Oct,750,", shows: "Italy · Oct" },
  { update: "Japan,Shanghai,Mar,760,", shows: "Accept" },
  { press: "Start over", shows: "Replace" },
  { press: "Cancel", shows: "Help" },
  { press: "Help", shows: "Close" },
];

// These are WCAG's least contrasts.
const leastContrast = { words: 4.5, icon: 3 };

// This runs in the page, where it leaves its functions for the script to call.
function addProbes() {
  const nameOf = (button) => button.ariaLabel ?? button.textContent.trim();
  const buttons = () =>
    [...(document.querySelector(":modal") ?? document).querySelectorAll("button:enabled")]
      .filter((button) => button.checkVisibility());

  // Paints colors over each other, and returns the relative luminance of the result.
  function luminance(colors) {
    const pen = new OffscreenCanvas(1, 1).getContext("2d");
    for (pen.fillStyle of colors) pen.fillRect(0, 0, 1, 1);
    const [red, green, blue] = [...pen.getImageData(0, 0, 1, 1).data]
      .map((byte) => byte / 255)
      .map((part) => (part <= 0.04045 ? part / 12.92 : ((part + 0.055) / 1.055) ** 2.4));
    return 0.2126 * red + 0.7152 * green + 0.0722 * blue;
  }

  function contrastOf(element) {
    const behind = [];
    for (let at = element; at; at = at.parentElement) {
      behind.unshift(getComputedStyle(at).backgroundColor);
    }

    const both = [luminance(behind), luminance([...behind, getComputedStyle(element).color])];
    return (Math.max(...both) + 0.05) / (Math.min(...both) + 0.05);
  }

  const hasWords = (element) =>
    [...element.childNodes].some((node) => node instanceof Text && node.data.trim());

  // A toast would leave after three seconds, perhaps from under the pointer.
  const startTimer = setTimeout;
  window.setTimeout = (work, wait, ...rest) => (wait > 1000 ? 0 : startTimer(work, wait, ...rest));

  window.probes = {
    names: () => buttons().map(nameOf),
    press: (name) => buttons().find((button) => nameOf(button) === name).click(),
    aim(index) {
      this.button = buttons()[index];
      this.button.scrollIntoView({ block: "nearest" });
      const box = this.button.getBoundingClientRect();
      return { x: box.x + box.width / 2, y: box.y + box.height / 2 };
    },
    contrasts() {
      if (!this.button.matches(":hover")) throw Error(`The pointer missed ${nameOf(this.button)}`);
      for (const transition of this.button.getAnimations({ subtree: true })) transition.finish();
      return [this.button, ...this.button.querySelectorAll("*")]
        .filter((part) => hasWords(part) || part.matches("svg"))
        .map((part) => [hasWords(part) ? "words" : "icon", contrastOf(part)]);
    },
  };
}

async function checkMode({ send, run, open, waitForDrawing, chooseUpdate }, mode) {
  await send("Emulation.setEmulatedMedia", {
    features: [
      { name: "prefers-color-scheme", value: mode },
      { name: "prefers-reduced-motion", value: "reduce" },
    ],
  });
  await open();
  await run(`(${addProbes})()`);

  for (const { press, update, shows } of screens) {
    if (press) await run(`probes.press(${JSON.stringify(press)})`);
    if (update) await chooseUpdate(update);
    for (let tries = 0; !(await run("probes.names()")).includes(shows); tries++) {
      if (tries === 300) throw Error(`${shows} never appeared`);
      await sleep(100);
    }

    await waitForDrawing();
    for (const [index, name] of (await run("probes.names()")).entries()) {
      const point = await run(`probes.aim(${index})`);
      await send("Input.dispatchMouseEvent", { type: "mouseMoved", ...point });
      for (const [kind, contrast] of await run("probes.contrasts()")) {
        const complaint = `${name}, in ${mode} mode: ${kind} at a contrast of ${contrast.toFixed(2)}`;
        check(contrast >= leastContrast[kind], complaint);
      }
    }
  }
}

await withTabs(async (openTab) => {
  for (const mode of ["light", "dark"]) await checkMode(await openTab(), mode);
});
