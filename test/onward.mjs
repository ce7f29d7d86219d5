#!/usr/bin/env node
// Checks in screenshots that nothing shows from behind "Next scene", and that it hides nothing for
// good. A page test can say where things are, but not what covers them.
import assert from "node:assert/strict";
import { withGame } from "./game.mjs";

// Counts the pixels beside and below the button that aren't the page's own black. It leaves out the
// button's focus ring.
function scraps(screen) {
  const box = document.querySelector(".onward button").getBoundingClientRect();
  const ring = 5;
  let count = 0;
  for (let y = Math.ceil(box.top); y < screen.height; y++) {
    for (let x = Math.ceil(box.left) - 8; x < box.right + 8; x++) {
      if (box.left - ring <= x && x < box.right + ring && y < box.bottom + ring) continue;
      if (screen.brightness(x, y) > 20) count++;
    }
  }

  return count;
}

// Scrolls the page or the panel, whichever one moves.
function scrollDown(pixels) {
  for (const box of [document.scrollingElement, document.querySelector(".panel")]) box.scrollTop = pixels;
}

// The positions of the comparison's rows that are wholly in view, with nothing over them.
function clearRows() {
  return [...document.querySelectorAll(".comparison li")].flatMap((row, i) => {
    const box = row.getBoundingClientRect();
    const isClear = (y) => row.contains(document.elementFromPoint(box.x + box.width / 2, y));
    return isClear(box.top + 1) && isClear(box.bottom - 1) ? [i] : [];
  });
}

function isButtonOnScreen() {
  const box = document.querySelector(".onward button").getBoundingClientRect();
  return box.top >= 0 && box.bottom <= innerHeight;
}

await withGame(async ({ game, tab }) => {
  await game.goToScene(4);
  await game.pickByKeysAndWatch(4);

  for (const [width, height] of [[390, 800], [844, 390], [320, 568], [640, 360], [700, 500], [1280, 520]]) {
    await tab.resize(width, height);
    const seen = new Set();
    for (let pixels = 0; pixels <= 360; pixels += 45) {
      await tab.run(scrollDown, pixels);
      const where = `at ${width} by ${height}, scrolled by ${pixels}`;
      assert.ok(await tab.run(isButtonOnScreen), `no button ${where}`);
      assert.equal(await tab.runOnScreenshots(scraps, [await tab.screenshot()]), 0, `scraps ${where}`);
      for (const row of await tab.run(clearRows)) seen.add(row);
    }

    assert.equal(seen.size, 3, `a row can't be scrolled into view at ${width} by ${height}`);
  }
});
