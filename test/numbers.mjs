#!/usr/bin/env node
// Checks that no number on the built site is broken across lines, or spills out of its cell or the
// panel, with the longest numbers that a plan can have. A page test can't ask where text is drawn.
import { fail, figure, numbered, scopeOf, withTabs } from "./page.mjs";

const destinations = numbered("Place ", 40);
const catalog = { regions: [{ name: "World", destinations }], branches: ["Guangzhou"] };
const filled = (count) => Array(destinations.length * 12).fill(count);
const draft = {
  catalog,
  targets: filled(4_444_444),
  booked: filled(1_111_111),
  last_year: filled(3_333_333),
  places: filled(9_999_999),
  locks: [scopeOf("//Q1", catalog)],
};

// The lines of an update that gives every cell these bookings and places.
const everywhere = (counts) =>
  filled(0).map((_, at) => `Place ${at % 40},Guangzhou,${1 + Math.floor(at / 40)},${counts(at)}`);

// Each is typed over the grand total, or is an update. The first 120 lines are the locked Q1.
const screens = [
  { typed: "", shows: ".locks .link" },
  { typed: "+90%", shows: ".changes .link" },
  { typed: "+200%", shows: ".blockers .link" },
  { lines: everywhere((at) => (at < 120 ? "," : "8888888,8888888")), shows: ".new-limits .link" },
  { lines: everywhere(() => "9999999,8888888"), shows: ".overbooked .link" },
];

// This runs in the page.
function unreadableNumbers() {
  const found = new Set(), texts = document.createTreeWalker(document.body, NodeFilter.SHOW_TEXT);
  while (texts.nextNode()) {
    const text = texts.currentNode;
    const frames = ["td", "aside"]
      .map((tag) => text.parentElement.closest(tag)?.getBoundingClientRect());
    for (const { 0: number, index } of text.data.matchAll(/[+−]?\d[\d,.]*\d/g)) {
      const range = new Range();
      range.setStart(text, index);
      range.setEnd(text, index + number.length);
      const [line, ...others] = range.getClientRects();
      if (!line) continue;
      const spills = frames.some((it) => line.left < it?.left || line.right > it?.right);
      if (others.length > 0 || spills) found.add(number);
    }
  }

  return [...found];
}

await withTabs(async (openTab) => {
  const tab = await openTab();
  await tab.openPlan(draft);
  for (const { typed, lines, shows } of screens) {
    if (typed) await tab.preview(figure("", catalog), typed);
    if (lines) await tab.chooseUpdate(...lines);
    await tab.waitFor(shows);
    for (const number of await tab.run(`(${unreadableNumbers})()`)) {
      fail(`${number} can't be read, where the page shows ${shows}`);
    }
  }
});
