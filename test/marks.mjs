#!/usr/bin/env node
// Checks in screenshots that the mark on a stone can be seen. A page test can read the canvas, but
// not what's drawn over it.
import assert from "node:assert/strict";
import { withGame } from "./game.mjs";

// Looks outward from the middle of an element. Gives the share of directions that cross a black line
// which wasn't there before, and which has something lit on its far side to stand out from.
function shareMarked(before, after, selector) {
  const box = document.querySelector(selector).getBoundingClientRect();
  const angles = Array.from({ length: 24 }, (_, i) => (i * Math.PI) / 12);
  const marked = angles.filter((angle) => {
    const ray = Array.from({ length: Math.max(box.width, box.height) }, (_, step) => [
      box.x + box.width / 2 + step * Math.cos(angle),
      box.y + box.height / 2 + step * Math.sin(angle),
    ]);
    const line = ray.findIndex((point) => before.brightness(...point) > 30 && after.brightness(...point) < 10);
    return line >= 0 && ray.slice(line, line + 10).some((point) => after.brightness(...point) > 30);
  });

  return marked.length / angles.length;
}

await withGame(async ({ game, tab }) => {
  async function expectMark(selector, unmarked, what) {
    const share = await tab.runOnScreenshots(shareMarked, [unmarked, await tab.screenshot()], selector);
    assert.ok(share >= 0.75, `${what}: only ${Math.round(share * 100)}% of its mark can be seen`);
  }

  await tab.resize(1280, 800);

  // Each station has a different ground behind its stones.
  for (const scene of [0, 3, 6, 9, 12]) {
    await game.goToScene(scene);
    const unmarked = await tab.screenshot();
    for (let stone = 1; stone <= 12; stone++) {
      await tab.press("Tab");
      await expectMark(":focus", unmarked, `scene ${scene + 1}, with the focus on stone ${stone}`);
    }

    await tab.press("Enter");
    await tab.waitForElement(".picked");
    await expectMark(".picked", unmarked, `scene ${scene + 1}, with stone 12 picked`);
  }
});
