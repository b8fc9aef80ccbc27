#!/usr/bin/env node
// Opens links in a browser that has just been killed, and in two tabs at once, which
// a page test can only imitate.
import assert from "node:assert/strict";
import { setTimeout as sleep } from "node:timers/promises";
import { linkTo, serveSite, withProfile } from "./chromium.mjs";

const site = await serveSite();
const question = "Open the shared quote?";

let clinics;
await withProfile(async (start) => {
  const tab = await start().newTab();
  await tab.visit(site);
  await tab.click("New");
  await tab.waitFor("[role=menuitem]");
  await tab.click("Example: Access to rural clinics");
  await tab.waitFor("#total", "$6,175.08");
  await tab.run(() => { navigator.clipboard.writeText = async (text) => { window.copied = text; }; });
  await tab.click("Copy link");
  clinics = await tab.run(() => window.copied);
});

// This runs in the page. A busy machine may need over a second to get an edit to the disk.
async function isOnDisk(text) {
  const done = (request) => new Promise((resolve) => request.onsuccess = () => resolve(request.result));
  for (const { name } of await indexedDB.databases()) {
    const database = await done(indexedDB.open(name));
    const stores = [...database.objectStoreNames].map((it) => database.transaction(it).objectStore(it));
    const values = await Promise.all(stores.map((store) => done(store.getAll())));
    database.close();
    if (JSON.stringify(values, (_, it) => it instanceof Map ? [...it] : it).includes(text)) return true;
  }

  return false;
}

for (const seconds of [1, 2, 4]) {
  await Promise.all(["Open it", "Keep mine"].map((answer) => withProfile(async (start) => {
    const killed = start();
    const first = await killed.newTab();
    await first.visit(site);
    await first.enter("Total responses", "2,500");
    await sleep(seconds * 1000);
    for (let tries = 0; !await first.run(isOnDisk, ":2500,"); tries++) {
      assert(tries < 100, "the edit never reached the disk");
      await sleep(100);
    }

    await killed.kill();
    const tab = await start().newTab();
    await tab.visit(clinics);
    await tab.waitFor("dialog h2", question);
    await tab.click(answer);
    if (answer === "Open it") {
      await tab.waitFor("#total", "$6,175.08");
      await tab.click("Undo");
    }

    await tab.waitFor("#total", "$10,168.00");
  })));
}

// In a new profile, there's nothing to ask about.
await withProfile(async (start) => {
  const tab = await start().newTab();
  await tab.visit(clinics);
  await tab.waitFor("#total", "$6,175.08");
  await sleep(2000);
  assert.deepEqual(await tab.texts("#total, dialog h2"), ["$6,175.08"]);
});

// Both of these may find no work of hers, and the browser keeps only one.
for (let round = 0; round < 6; round++) {
  await withProfile(async (start) => {
    const browser = start();
    const tabs = [await browser.newTab(), await browser.newTab()];
    const links = [[100, "$140.00"], [200, "$280.00"]];
    await Promise.all(tabs.map((tab, i) => tab.visit(linkTo(site, { responses: links[i][0] }))));
    await sleep(1000);
    for (const [i, tab] of tabs.entries()) {
      if ((await tab.texts("#total"))[0] !== links[i][1]) await tab.waitFor("dialog h2", question);
    }
  });
}
