#!/usr/bin/env node
// Opens the built site in Chromium while one of its files can't be fetched, and then goes on
// once it can be. A page test has no real worker, so it can't show this.
import assert from "node:assert/strict";
import { withTab } from "./chromium.mjs";

// Once the scene has stopped loading, this gives its alerts and how many stones can be picked.
function outcome() {
  const alerts = [...document.querySelectorAll(".fieldwork:not([hidden]) [role=alert]")].map((it) => it.textContent);
  const stones = document.querySelectorAll(".target").length;
  return (alerts.length > 0 || stones > 0) && { alerts, stones };
}

await withTab(async (tab) => {
  for (const missing of [/worker.*\.js$/, /\.wasm$/]) {
    tab.missing = missing;
    await tab.visit();
    const alert = "The scene couldn't be loaded. Try again, or reload the page.";
    assert.deepEqual(await tab.waitFor(outcome), { alerts: [alert], stones: 0 }, `without ${missing}`);

    // A reload would lose any progress that couldn't be saved, so there has to be another way on.
    tab.missing = undefined;
    await tab.run(async () => {
      document.querySelector(".fieldwork:not([hidden]) button").click();
      await new Promise(requestAnimationFrame);
    });
    assert.deepEqual(await tab.waitFor(outcome), { alerts: [], stones: 12 }, `with ${missing} back`);
  }

  await tab.visit();
  assert.deepEqual(await tab.waitFor(outcome), { alerts: [], stones: 12 });
});
