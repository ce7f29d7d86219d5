#!/usr/bin/env node
// Plays a scene undisturbed, and then again with the graphics restarting at each stage of it. The
// player has to see the same pictures, and to be told whenever there's none.
import assert from "node:assert/strict";
import { bookAt, fingerprint, withTab } from "./chromium.mjs";
import { restartGraphics, saved, waitForPicture } from "./restarting.mjs";

// What a player has in place of the picture.
function easel() {
  const count = (selector) => document.querySelectorAll(`.fieldwork:not([hidden]) .easel :is(${selector})`).length;
  return { alerts: count("[role=alert]"), stones: count("[role=button]"), marks: count(".picked, .answer, .tag") };
}

await withTab(async (tab) => {
  async function expectNoPicture(when) {
    await tab.waitFor(() => document.querySelector(".fieldwork:not([hidden]) [role=status]")?.className !== "notice");
    assert.deepEqual(await tab.run(easel), { alerts: 1, stones: 0, marks: 0 }, when);
  }

  // Leaves a scene open that has just begun to load.
  const openings = {
    "an expedition": () => tab.openWith({ logbook: bookAt(12) }),
    "a trial": async () => {
      await tab.openWith({ logbook: bookAt(15), trials });
      await tab.pressButton("Resume, 0 of 16 picked");
    },
  };

  await tab.resize(1280, 800);
  await tab.openWith({ logbook: bookAt(15) });
  await tab.pressButton("Test the ground");
  await tab.pressButton("Back to report");
  const trials = await tab.run(() => JSON.parse(localStorage.trials));

  for (const [kind, open] of Object.entries(openings)) {
    await open();
    await tab.waitForStones();
    const colored = await tab.run(fingerprint);
    await tab.pressButton("Stone 4");
    await tab.waitForReveal();

    // The reveal's last picture can come a moment after its buttons, so white is taken afresh.
    await tab.slideTo(0);
    await waitForPicture(tab, colored);
    await tab.slideTo(200);
    await tab.waitFor(`async () => (await (${fingerprint})()) !== "${colored}"`);
    const white = await tab.run(fingerprint);
    await tab.pressButton("Next scene");
    await tab.waitForStones();
    const [next, savedUndisturbed] = [await tab.run(fingerprint), await saved(tab)];

    await open();
    await tab.send("Browser.crashGpuProcess");
    await waitForPicture(tab, colored);

    await restartGraphics(tab, () => expectNoPicture(`before the pick in ${kind}`));
    await waitForPicture(tab, colored);

    await tab.pressButton("Stone 4");
    await restartGraphics(tab, () => expectNoPicture(`during the reveal in ${kind}`));
    await tab.waitForReveal();
    await waitForPicture(tab, white);

    await restartGraphics(tab, async () => {
      await expectNoPicture(`after the reveal in ${kind}`);
      await tab.pressButton("Next scene");
      await expectNoPicture(`in the next scene of ${kind}`);
    });
    await waitForPicture(tab, next);
    assert.equal(await saved(tab), savedUndisturbed, kind);
  }
});
