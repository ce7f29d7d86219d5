#!/usr/bin/env node
// Compares every pixel of the canvas under each sky, with the real worker. A page test can only sample
// a few, and its worker answers at once.
import assert from "node:assert/strict";
import { fingerprint, withTab } from "./chromium.mjs";

const skies = ["Red dust", "Blue dusk", "Green haze", "Violet dawn"];

// Presses them one after another, without waiting for their pictures.
async function press(...names) {
  for (const name of names) {
    [...document.querySelectorAll(".skies button")].find((button) => button.textContent === name).click();
    await new Promise((resolve) => setTimeout(resolve, 5));
  }
}

await withTab(async (tab) => {
  // Waits until the canvas is, or isn't, a certain picture.
  const until = (relation, print) => tab.waitFor(`async () => (await (${fingerprint})()) ${relation} "${print}"`);
  const comparison = () => document.querySelector(".comparison").innerHTML;
  const saved = () => tab.run(() => JSON.stringify([localStorage, sessionStorage]));

  // In the fourth scene, two of the other skies have to be dimmed.
  for (const [scene, own] of [[4, "Violet dawn"], [3, "Red dust"]]) {
    await tab.goToScene(scene);
    const first = await tab.run(fingerprint);
    for (let stone = 1; stone <= 4; stone++) await tab.press("Tab", 9);
    await tab.press("Enter", 13);
    await tab.waitFor(() => document.activeElement.textContent === "Next scene");
    const [ownComparison, savedBefore] = [await tab.run(comparison), await saved()];

    // The reveal's last picture can come a moment after its buttons, so white is taken afresh.
    await tab.run(press, own);
    await until("===", first);
    await tab.slideTo(200);
    await until("!==", first);
    const white = await tab.run(fingerprint);

    const pictures = new Map();
    for (const sky of skies) {
      await tab.run(press, sky);
      await until("!==", white);
      pictures.set(sky, await tab.run(fingerprint));
      await tab.slideTo(200);
      await until("===", white);
    }

    assert.equal(new Set(pictures.values()).size, 4, "two skies give the same picture");
    assert.equal(pictures.get(own), first, "the scene's own sky isn't the picture that was picked in");

    // After a flurry of presses, the picture and the swatches end up at the last.
    await tab.run(press, ...skies.filter((sky) => sky !== own), own);
    await until("===", first);
    await tab.waitFor(`() => (${comparison})() === ${JSON.stringify(ownComparison)}`);
    assert.equal(await saved(), savedBefore, "trying skies changed what's saved");
  }
});
