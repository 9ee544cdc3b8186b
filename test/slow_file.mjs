#!/usr/bin/env node
// Checks what's done while a file is still being read, as one on a network drive may be. A page
// test can't, since its browser has read the file before the next step.
import { withChromium } from "./chromium.mjs";

const japan = "#figure-3-4-0-4-0-12";
const update = (line) => `Destination,Branch,Month,Booked,Places\n${line}`;

// This runs in the page. The next file to be read isn't ready until `finishReading` is called.
function holdNextFile() {
  let finish, isTaken = false;
  const ready = new Promise((resolve) => (finish = resolve));
  for (const method of ["arrayBuffer", "bytes", "text"]) {
    const read = Blob.prototype[method];
    Blob.prototype[method] = function () {
      if (isTaken) return read.call(this);
      isTaken = true;
      const reading = read.call(this);
      window.finishReading = () => reading.then(finish).then(() => new Promise(setTimeout));
      return ready.then(() => reading);
    };
  }
}

async function open(tab, url) {
  await tab.send("Page.navigate", { url });
  await tab.waitFor(japan);
  await tab.run(`(${holdNextFile})()`);
}

async function finishReading(tab) {
  await tab.send("Runtime.evaluate", { expression: "finishReading()", awaitPromise: true });
  await tab.waitForDrawing();
}

async function expectTexts(tab, selector, texts, when) {
  const shown = await tab.run(`[...document.querySelectorAll("${selector}")].map((it) => it.textContent)`);
  if (JSON.stringify(shown) === JSON.stringify(texts)) return;
  console.error(`${when}, the page shows ${JSON.stringify(shown)}, and not ${JSON.stringify(texts)}`);
  process.exitCode = 1;
}

// Each is done while an update is being read, and leaves an Enter to come.
const typings = {
  "an entry": (tab) => tab.typeOver(japan, "20000"),
  async "an entry and its first Enter"(tab) {
    await tab.typeOver(japan, "20000");
    await tab.press("Enter");
  },
  async "typing over a locked figure"(tab) {
    await tab.run(`document.querySelector(".locks .link").click()`);
    await tab.press("7");
  },
  async "a second file and an entry"(tab) {
    await tab.chooseUpdate(update("Thailand,,Feb,,1970"));
    await tab.typeOver(japan, "20000");
  },
};

async function typeMeanwhile(tab, url, typing) {
  await open(tab, url);
  await tab.chooseUpdate(update("Thailand,,Feb,,1970"));
  await typings[typing](tab);
  await finishReading(tab);
  await tab.waitFor(".summary h2", "Update from week.csv");
  await tab.waitForDrawing();
  await tab.press("Enter");
  await tab.waitForDrawing();
  await expectTexts(tab, ".stage", ["Preview"], `After ${typing}, the update and Enter`);
}

// The first file is only refused after the last has been chosen, which is refused too.
async function chooseMeanwhile(tab, url, firstButton, lastButton) {
  await open(tab, url);
  await tab.chooseFile(firstButton, "first.csv", "Region");
  await tab.chooseFile(lastButton, "last.csv", "Region");
  await tab.waitForDrawing();
  await finishReading(tab);
  await tab.waitFor("body", "last.csv");
  const start = lastButton === "Import" ? "last.csv wasn't imported" : "Nothing was updated from last.csv";
  const notice = `${start}. The first line has no column called Destination.`;
  await expectTexts(tab, ".toast > span", [notice], `After a slow ${firstButton} and then ${lastButton}`);
}

await withChromium(async (url, openTab) => {
  for (const typing of Object.keys(typings)) await typeMeanwhile(await openTab(), url, typing);
  for (const first of ["Import", "Update"]) {
    for (const last of ["Import", "Update"]) await chooseMeanwhile(await openTab(), url, first, last);
  }
});
