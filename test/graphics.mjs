#!/usr/bin/env node
// Restarts the browser's graphics, which wipes every canvas. A page test can't do that.
import assert from "node:assert/strict";
import { fingerprint, withTab } from "./chromium.mjs";
import { middleOf, restartGraphics, saved, waitForPicture } from "./restarting.mjs";

await withTab(async (tab) => {
  const texts = (selector) => tab.run((it) => [...document.querySelectorAll(it)].map((one) => one.textContent), selector);

  await tab.resize(1280, 800);
  await tab.goToScene(5);
  const sixth = await tab.run(fingerprint);

  // Before the pick.
  await tab.goToScene(4);
  const [fifth, fourPicks, stone] = [await tab.run(fingerprint), await saved(tab), await middleOf(tab, "Stone 4")];
  for (let i = 1; i <= 4; i++) await tab.press("Tab", 9);
  await restartGraphics(tab, async () => {
    await tab.press("Enter", 13);
    await tab.click(stone);
    assert.equal(await saved(tab), fourPicks, "a blind pick was saved");
  });
  await waitForPicture(tab, fifth);
  assert.equal(await saved(tab), fourPicks);

  await tab.click(stone);
  await tab.waitForReveal();
  assert.deepEqual(await texts(".score strong"), ["-34%"]);

  // After the reveal, under another sky.
  await tab.pressButton("Violet dawn");
  await waitForPicture(tab, fifth);
  await tab.pressButton("Red dust");
  await tab.waitFor(() => document.querySelector(".comparison p").textContent.includes("47%"));
  const red = await tab.run(fingerprint);
  await tab.slideTo(100);
  await tab.waitFor(`async () => (await (${fingerprint})()) !== "${red}"`);
  const [halfway, fivePicks] = [await tab.run(fingerprint), await saved(tab)];
  await restartGraphics(tab);
  await waitForPicture(tab, halfway);
  assert.deepEqual(await texts(".skies [aria-pressed=true]"), ["Red dust"]);
  assert.equal(await tab.run(() => document.querySelector(".dimmer input").value), "100");
  assert.deepEqual((await texts(".comparison p")).map((line) => line.split(" ")[1]), ["47%", "54%", "43%"]);
  assert.equal(await saved(tab), fivePicks);

  // With a sky that's chosen while the picture is gone.
  await tab.pressButton("Green haze");
  await tab.waitFor(() => document.querySelector(".comparison p").textContent.includes("56%"));
  const green = await tab.run(fingerprint);
  await tab.pressButton("Red dust");
  await waitForPicture(tab, red);
  await restartGraphics(tab, async () => {
    const notice = "The picture can't be shown just now. If it doesn't come back by itself, reload the page.";
    assert.deepEqual(await texts(".fieldwork:not([hidden]) :is(.notice, .tag)"), [notice]);
    await tab.pressButton("Green haze");
    await tab.waitFor(() => document.querySelector(".comparison p").textContent.includes("56%"));
    assert.deepEqual(await texts(".fieldwork:not([hidden]) :is(.notice, .tag)"), [notice]);
  });
  await waitForPicture(tab, green);
  assert.deepEqual(await texts(".skies [aria-pressed=true]"), ["Green haze"]);
  assert.deepEqual((await texts(".tag")).sort(), ["Decoy", "True gray", "Yours"]);
  assert.deepEqual((await texts(".comparison p")).map((line) => line.split(" ")[1]), ["56%", "62%", "35%"]);

  await tab.pressButton("Next scene");
  await tab.waitForStones();
  assert.equal(await tab.run(fingerprint), sixth, "the next scene has another picture");
});
