#!/usr/bin/env node
// Compares every pixel of the canvas under each sky, with the real worker. A page test can only sample
// a few, and its worker answers at once.
import assert from "node:assert/strict";
import { until } from "./chromium.mjs";
import { withGame } from "./game.mjs";

const skies = ["Red dust", "Blue dusk", "Green haze", "Violet dawn"];

await withGame(async ({ game, tab }) => {
  const comparison = () => tab.run(() => document.querySelector(".comparison").innerHTML);

  // In the fourth scene, two of the other skies have to be dimmed.
  for (const [scene, own] of [[4, "Violet dawn"], [3, "Red dust"]]) {
    await game.goToScene(scene);
    const first = await game.picture();
    await game.pickByKeysAndWatch(4);
    const [ownComparison, savedBefore] = [await comparison(), await game.saved()];
    const white = await game.whitePicture(first);

    const pictures = new Map();
    for (const sky of skies) {
      await tab.pressButton(sky);
      pictures.set(sky, await game.pictureAfter(white));
      await game.slideTo(200);
      await game.waitForPicture(white);
    }

    assert.equal(new Set(pictures.values()).size, 4, "two skies give the same picture");
    assert.equal(pictures.get(own), first, "the scene's own sky isn't the picture that was picked in");

    // After presses that don't wait for their pictures, the picture and the swatches end up at the last.
    for (const sky of [...skies.filter((it) => it !== own), own]) await tab.pressButton(sky);
    await game.waitForPicture(first);
    await until(async () => (await comparison()) === ownComparison);
    assert.deepEqual(await game.saved(), savedBefore, "trying skies changed what's saved");
  }
});
