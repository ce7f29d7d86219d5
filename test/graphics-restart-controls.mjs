#!/usr/bin/env node
// Checks what the controls do around a restart of the browser's graphics: no key or click picks a
// stone blind, and the chosen sky and the slider are kept. A page test can't wipe a canvas.
import assert from "node:assert/strict";
import { until } from "./chromium.mjs";
import { currentScene, withGame } from "./game.mjs";

const notice = "The picture can't be shown just now. If it doesn't come back by itself, reload the page.";

await withGame(async ({ game, tab }) => {
  const firstSaturations = async () => (await tab.texts(".comparison p")).map((line) => line.split(" ")[1]);
  const markedSkies = () => tab.texts(".skies [aria-pressed=true]");
  const noticesAndTags = () => tab.texts(`${currentScene} :is(.notice, .tag)`);

  // The comparison changes once the sky's picture has been drawn.
  async function chooseSky(sky, decoySaturation) {
    await tab.pressButton(sky);
    await until(async () => (await firstSaturations())[0] === decoySaturation);
  }

  await tab.resize(1280, 800);
  await game.goToScene(5);
  const sixth = await game.picture();

  // Before the pick.
  await game.goToScene(4);
  const [fifth, fourPicks, stone] = [await game.picture(), await game.saved(), await tab.middleOf("Stone 4")];
  await game.tabToStone(4);
  await tab.restartGraphics(async () => {
    await tab.press("Enter");
    await tab.click(stone);
    assert.deepEqual(await game.saved(), fourPicks, "a blind pick was saved");
  });
  await game.waitForPicture(fifth);
  assert.deepEqual(await game.saved(), fourPicks);

  await tab.click(stone);
  await game.waitForReveal();
  assert.deepEqual(await tab.texts(".score strong"), ["-34%"]);

  // After the reveal, under another sky.
  await tab.pressButton("Violet dawn");
  await game.waitForPicture(fifth);
  await chooseSky("Red dust", "47%");
  const red = await game.picture();
  await game.slideTo(100);
  const [halfway, fivePicks] = [await game.pictureAfter(red), await game.saved()];
  await tab.restartGraphics();
  await game.waitForPicture(halfway);
  assert.deepEqual(await markedSkies(), ["Red dust"]);
  assert.equal(await tab.run(() => document.querySelector(".dimmer input").value), "100");
  assert.deepEqual(await firstSaturations(), ["47%", "54%", "43%"]);
  assert.deepEqual(await game.saved(), fivePicks);

  // With a sky that's chosen while the picture is gone.
  await chooseSky("Green haze", "56%");
  const green = await game.picture();
  await tab.pressButton("Red dust");
  await game.waitForPicture(red);
  await tab.restartGraphics(async () => {
    assert.deepEqual(await noticesAndTags(), [notice]);
    await chooseSky("Green haze", "56%");
    assert.deepEqual(await noticesAndTags(), [notice]);
  });
  await game.waitForPicture(green);
  assert.deepEqual(await markedSkies(), ["Green haze"]);
  assert.deepEqual((await noticesAndTags()).sort(), ["Decoy", "True gray", "Yours"]);
  assert.deepEqual(await firstSaturations(), ["56%", "62%", "35%"]);

  await tab.pressButton("Next scene");
  await game.waitForStones();
  assert.equal(await game.picture(), sixth, "the next scene has another picture");
});
