// Helpers for the scripts that restart the browser's graphics.
import { fingerprint } from "./chromium.mjs";

// Chromium restores a canvas in half a second. So that `whileGone` needn't hurry, the page only
// hears of that once it has finished.
export async function restartGraphics(tab, whileGone = async () => {}) {
  await tab.run(() => {
    window.restored = [];
    window.holdBack = (event) => {
      event.stopPropagation();
      restored.push(event.target);
    };
    addEventListener("contextrestored", holdBack, true);
  });
  await tab.send("Browser.crashGpuProcess");
  await tab.waitFor(() => restored.some((canvas) => canvas.checkVisibility()));
  await whileGone();
  await tab.run(() => {
    removeEventListener("contextrestored", holdBack, true);
    for (const canvas of restored) canvas.dispatchEvent(new Event("contextrestored"));
  });
}

// Waits until the canvas has this fingerprint, and no notice covers it.
export function waitForPicture(tab, print) {
  return tab.waitFor(`async () => (await (${fingerprint})()) === "${print}" && !document.querySelector(".fieldwork:not([hidden]) .notice")`);
}

// This leaves out Stet's own note of when it first saw the build.
export function saved(tab) {
  return tab.run(() => JSON.stringify(Object.entries(localStorage).filter(([key]) => !key.startsWith("stet:newest build")).sort()));
}

export function middleOf(tab, label) {
  return tab.run((it) => {
    const box = document.querySelector(`[aria-label="${it}"]`).getBoundingClientRect();
    return { x: box.x + box.width / 2, y: box.y + box.height / 2 };
  }, label);
}
