#!/usr/bin/env node
// Checks in screenshots that nothing shows from behind "Next scene". A page test can say where things
// are, but not what covers them.
import assert from "node:assert/strict";
import { withTab } from "./chromium.mjs";

// Counts the pixels beside and below the button that aren't the page's own black. It leaves out the
// button's focus ring.
async function scraps(base64) {
  const image = await createImageBitmap(new Blob([Uint8Array.from(atob(base64), (it) => it.charCodeAt(0))]));
  const pen = new OffscreenCanvas(image.width, image.height).getContext("2d");
  pen.drawImage(image, 0, 0);
  const { data } = pen.getImageData(0, 0, image.width, image.height);

  const box = document.querySelector(".panel button").getBoundingClientRect();
  const ring = 5;
  let count = 0;
  for (let y = Math.ceil(box.top); y < image.height; y++) {
    for (let x = Math.ceil(box.left) - 8; x < box.right + 8; x++) {
      if (box.left - ring <= x && x < box.right + ring && y < box.bottom + ring) continue;
      if (data.subarray((y * image.width + x) * 4).subarray(0, 3).some((channel) => channel > 20)) count++;
    }
  }

  return count;
}

await withTab(async (tab) => {
  await tab.goToScene(4);
  for (let stone = 1; stone <= 4; stone++) await tab.press("Tab", 9);
  await tab.press("Enter", 13);
  await tab.waitFor(() => document.activeElement.textContent === "Next scene");

  for (const [width, height] of [[390, 800], [844, 390]]) {
    await tab.resize(width, height);
    assert.equal(await tab.run(scraps, await tab.screenshot()), 0, `scraps at ${width} by ${height}`);
  }
});
