#!/usr/bin/env node
// Plays a scene undisturbed, and then again with the graphics restarting at each stage of it. The
// player has to see the same pictures, and to be told whenever there's none.
import assert from "node:assert/strict";
import { bookAt, currentScene, withGame } from "./game.mjs";

// What a player has in place of the picture.
function overlay(scene) {
  const count = (selector) => document.querySelectorAll(`${scene} .easel :is(${selector})`).length;
  return { alerts: count("[role=alert]"), stones: count("[role=button]"), marks: count(".picked, .answer, .tag") };
}

await withGame(async ({ game, tab }) => {
  async function expectNoPicture(when) {
    await tab.waitFor((scene) => document.querySelector(`${scene} .notice[role=status]`) === null, currentScene);
    assert.deepEqual(await tab.run(overlay, currentScene), { alerts: 1, stones: 0, marks: 0 }, when);
  }

  // This leaves out Stet's own note of when it first saw the build, which differs between visits.
  async function savedByGame() {
    const { local } = await game.saved();
    return Object.entries(local).filter(([key]) => !key.startsWith("stet:newest build")).sort();
  }

  // Leaves a scene open that has just begun to load.
  const openings = {
    "an expedition": () => game.openWith({ logbook: bookAt(12) }),
    "a trial": async () => {
      await game.openWith({ logbook: bookAt(15), trials });
      await tab.pressButton("Resume, 0 of 16 picked");
    },
  };

  await tab.resize(1280, 800);
  await game.openWith({ logbook: bookAt(15) });
  await tab.pressButton("Test the ground");
  await tab.pressButton("Back to report");
  const trials = await game.savedTrials();

  for (const [kind, open] of Object.entries(openings)) {
    await open();
    await game.waitForStones();
    const colored = await game.picture();
    await tab.pressButton("Stone 4");
    await game.waitForReveal();
    const white = await game.whitePicture(colored);
    await tab.pressButton("Next scene");
    await game.waitForStones();
    const [next, savedUndisturbed] = [await game.picture(), await savedByGame()];

    await open();
    await tab.send("Browser.crashGpuProcess");
    await game.waitForPicture(colored);

    await tab.restartGraphics(() => expectNoPicture(`before the pick in ${kind}`));
    await game.waitForPicture(colored);

    await tab.pressButton("Stone 4");
    await tab.restartGraphics(() => expectNoPicture(`during the reveal in ${kind}`));
    await game.waitForReveal();
    await game.waitForPicture(white);

    await tab.restartGraphics(async () => {
      await expectNoPicture(`after the reveal in ${kind}`);
      await tab.pressButton("Next scene");
      await expectNoPicture(`in the next scene of ${kind}`);
    });
    await game.waitForPicture(next);
    assert.deepEqual(await savedByGame(), savedUndisturbed, kind);
  }
});
