#!/usr/bin/env node
// Opens the built site in Chromium while one of its files can't be fetched, and then goes on
// once it can be. A page test has no real worker, so it can't show this.
import assert from "node:assert/strict";
import { currentScene, withGame } from "./game.mjs";

// Once the scene has stopped loading, this gives its alerts and how many stones can be picked.
function outcome(scene) {
  const alerts = [...document.querySelectorAll(`${scene} [role=alert]`)].map((it) => it.textContent);
  const stones = document.querySelectorAll(".target").length;
  return (alerts.length > 0 || stones > 0) && { alerts, stones };
}

await withGame(async ({ game, tab, site }) => {
  for (const missing of [/worker.*\.js$/, /\.wasm$/]) {
    site.missing = missing;
    await game.open();
    const alert = "The scene couldn't be loaded. Try again, or reload the page.";
    assert.deepEqual(await tab.waitFor(outcome, currentScene), { alerts: [alert], stones: 0 }, `without ${missing}`);

    // A reload would lose any progress that couldn't be saved, so there has to be another way on.
    site.missing = undefined;
    await tab.pressButton("Try again");
    await tab.run(() => new Promise(requestAnimationFrame));
    assert.deepEqual(await tab.waitFor(outcome, currentScene), { alerts: [], stones: 12 }, `with ${missing} back`);
  }

  await game.open();
  assert.deepEqual(await tab.waitFor(outcome, currentScene), { alerts: [], stones: 12 });
});
