#!/usr/bin/env node
// Kills Chromium just after a change is accepted, and checks that the change is still there.
import { setTimeout as sleep } from "node:timers/promises";
import { withChromium } from "./chromium.mjs";

const grandTotal = "#figure-0-12-0-4-0-12";

await withChromium(async (url, openTab, crash) => {
  async function openPage() {
    const tab = await openTab({ isPrivate: false });
    await tab.send("Page.navigate", { url });
    await tab.waitFor(grandTotal);
    return tab;
  }

  const tab = await openPage();
  await tab.typeOver(grandTotal, "123456");
  await tab.press("Enter");
  await tab.waitFor(".stage", "Preview");
  await tab.waitForDrawing();
  await tab.press("Enter");
  await tab.waitFor("body", "Grand total is now 123,456.");

  // That's long enough for a write that has begun, but Chromium holds plain storage back for 5 s.
  await sleep(3000);
  await crash();
  await (await openPage()).waitFor(`${grandTotal} b`, "123,456");
});
