#!/usr/bin/env node
// Checks what's done while a file is still being read, as one on a network drive may be. A page
// test can't, since its browser has read the file before the next step.
import { check, figure, withTabs } from "./page.mjs";

const japan = figure("Japan");

// This runs in the page. The next file to be read isn't ready until `finishReading` is called.
function holdNextFile() {
  let finish, isTaken = false;
  const ready = new Promise((resolve) => (finish = resolve));
  for (const method of ["arrayBuffer", "bytes", "text"]) {
    const read = Blob.prototype[method];
    Blob.prototype[method] = function () {
      if (isTaken) return read.call(this);
      isTaken = true;
      const reading = read.call(this);
      window.finishReading = () => reading.then(finish).then(() => new Promise(setTimeout));
      return ready.then(() => reading);
    };
  }
}

async function openWithSlowFile(tab) {
  await tab.open();
  await tab.run(`(${holdNextFile})()`);
}

async function finishReading(tab) {
  await tab.send("Runtime.evaluate", { expression: "finishReading()", awaitPromise: true });
  await tab.waitForDrawing();
}

function expectTexts(shown, expected, when) {
  const [left, right] = [shown, expected].map((texts) => JSON.stringify(texts));
  check(left === right, `${when}, the page shows ${left}, and not ${right}`);
}

// Each is done while an update is being read, and leaves an Enter to come.
const typings = {
  "an entry": (tab) => tab.typeOver(japan, "20000"),
  "an entry and its first Enter": (tab) => tab.preview(japan, "20000"),
  async "typing over a locked figure"(tab) {
    await tab.click(".locks .link");
    await tab.press("7");
  },
  async "a second file and an entry"(tab) {
    await tab.chooseUpdate("Thailand,,Feb,,1970");
    await tab.typeOver(japan, "20000");
  },
};

async function typeMeanwhile(tab, typing) {
  await openWithSlowFile(tab);
  await tab.chooseUpdate("Thailand,,Feb,,1970");
  await typings[typing](tab);
  await finishReading(tab);
  await tab.waitFor(".summary h2", "Update from week.csv");
  await tab.waitForDrawing();
  await tab.press("Enter");
  await tab.waitForDrawing();
  expectTexts(await tab.textsOf(".stage"), ["Preview"], `After ${typing}, the update and Enter`);
}

// The first file is only refused after the last has been chosen, which is refused too.
async function chooseMeanwhile(tab, firstButton, lastButton) {
  await openWithSlowFile(tab);
  await tab.chooseFile(firstButton, "first.csv", "Region");
  await tab.chooseFile(lastButton, "last.csv", "Region");
  await tab.waitForDrawing();
  await finishReading(tab);
  await tab.waitFor("body", "last.csv");
  const start = lastButton === "Import" ? "last.csv wasn't imported" : "Nothing was updated from last.csv";
  const notice = `${start}. The first line has no column called Destination.`;
  expectTexts(await tab.notices(), [notice], `After a slow ${firstButton} and then ${lastButton}`);
}

await withTabs(async (openTab) => {
  for (const typing of Object.keys(typings)) await typeMeanwhile(await openTab(), typing);
  for (const first of ["Import", "Update"]) {
    for (const last of ["Import", "Update"]) await chooseMeanwhile(await openTab(), first, last);
  }
});
