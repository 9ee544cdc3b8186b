#!/usr/bin/env node
// Kills Chromium just after a change is accepted, and checks that the change is still there.
import { setTimeout as sleep } from "node:timers/promises";
import { figure, withTabs } from "./page.mjs";

const grandTotal = figure("");

await withTabs(async (openTab, crash) => {
  const before = await openTab({ isPrivate: false });
  await before.open();
  await before.previewAndAccept(grandTotal, 123_456);
  await before.waitFor("body", "Grand total is now 123,456.");

  // That's long enough for a write that has begun, but Chromium holds plain storage back for 5 s.
  await sleep(3000);
  await crash();
  const after = await openTab({ isPrivate: false });
  await after.open();
  await after.waitFor(`${grandTotal} b`, "123,456");
});
