#!/usr/bin/env node
// Checks that nothing scrolls sideways or is cut off when the browser's text is larger. A page test
// can't change that setting.
import assert from "node:assert/strict";
import { bookAt, scored, withGame } from "./game.mjs";

// Some phones, and the narrowest window of each layout, both short and tall. The layouts change at
// widths that grow with the text.
function windows(textSize) {
  const widths = [20, 35, 45, 52, 64].map((rems) => rems * textSize + 1);
  return [[320, 568], [360, 740], [390, 800], [640, 360], [844, 390], ...widths.flatMap((width) => [[width, 400], [width, 780]])];
}

// Lists whatever scrolls sideways, or sticks out of the screen or of the box that holds it.
function misfits() {
  const screen = { left: 0, right: document.documentElement.clientWidth };
  const sticksOut = (box, frame) => box.width > 0 && (box.left < frame.left - 0.5 || box.right > frame.right + 0.5);
  const found = document.documentElement.scrollWidth > screen.right ? ["the page scrolls"] : [];
  for (const element of document.querySelectorAll("body *:not(svg *)")) {
    if (!element.checkVisibility() || element.getBoundingClientRect().width <= 1) continue;
    const name = `<${element.localName}> ${element.textContent.slice(0, 30)}`;
    if (sticksOut(element.getBoundingClientRect(), screen)) found.push(`${name} is off the screen`);
    if (getComputedStyle(element).overflowX !== "visible" && element.scrollWidth > element.clientWidth) {
      found.push(`${name} scrolls or is cut off`);
    }

    const holders = ["button", "li", ".panel", "dialog"].flatMap((it) => element.closest(it)?.getBoundingClientRect() ?? []);
    for (const text of [...element.childNodes].filter((node) => node instanceof Text)) {
      const range = new Range();
      range.selectNode(text);
      if ([screen, ...holders].some((frame) => sticksOut(range.getBoundingClientRect(), frame))) found.push(`${name} spills`);
    }
  }

  return found;
}

// How many picks can be counted in each row, going by the pebbles and counts that nothing overlaps.
function countRows() {
  const boxes = [...document.querySelectorAll(".gauge :is(.swatch, b)")].map((it) => [it, it.getBoundingClientRect()]);
  const overlap = (a, b) => a.left < b.right - 0.1 && b.left < a.right - 0.1 && a.top < b.bottom - 0.1 && b.top < a.bottom - 0.1;
  const clear = boxes.filter(([one, a]) => boxes.every(([other, b]) => one === other || !overlap(a, b))).map(([it]) => it);
  return [...document.querySelectorAll(".gauge")].map((row) =>
    clear.filter((it) => row.contains(it)).reduce((sum, it) => sum + (it.localName === "b" ? it.textContent.slice(1) - 1 : 1), 0),
  );
}

// The trial that's been begun, finished with these scores on its two sides.
function finished(trial, withCue, withoutCue) {
  const sides = [[...withoutCue], [...withCue]];
  return { ...trial, scene: 16, picks: trial.plan.steps.map((step) => scored(sides[Number(step.has_cue)].pop())) };
}

await withGame(async ({ game, tab, site }) => {
  const failures = [];

  async function expectFit(screen, rows) {
    for (const size of [16, 20, 24]) {
      await tab.send("Page.setFontSizes", { fontSizes: { standard: size } });
      for (const [width, height] of windows(size)) {
        await tab.resize(width, height);
        const where = `${screen}, at ${width} by ${height} with text at ${size} px`;
        assert.equal(await tab.run(() => getComputedStyle(document.documentElement).fontSize), `${size}px`);
        const found = await tab.run(misfits);
        if (found.length > 0) failures.push(`${where}: ${found.slice(0, 3).join("; ")}`);
        if (rows) assert.deepEqual(await tab.run(countRows), rows, where);
      }
    }
  }

  await game.goToScene(4);
  await expectFit("scene 5");
  await tab.pressButton("Stone 4");
  await game.waitForReveal();
  await expectFit("scene 5 after the reveal");

  // This scene has the longest words for its cues and its button.
  await game.goToScene(14);
  await expectFit("scene 15");
  await tab.pressButton("Stone 1");
  await tab.waitForElement(".onward");
  await expectFit("scene 15 after the reveal");

  site.missing = /\.wasm$/;
  await game.open();
  await tab.waitForElement(".notice button");
  await expectFit("a scene that won't load");
  site.missing = undefined;

  await game.openWith({ logbook: bookAt(15) });
  await expectFit("the report", [3, 3, 3, 3, 3]);
  for (const [opener, closer] of [["How it works", "Back to the field"], ["Start over", "Cancel"]]) {
    await tab.pressButton(opener);
    await tab.waitForElement("dialog[open]");
    await expectFit(opener);
    await tab.pressButton(closer);
  }

  await tab.pressButton("Test the ground");
  await game.waitForStones();
  await expectFit("a trial's scene");

  const [trial] = (await game.savedTrials()).trials;
  const close = finished(trial, [100, 100, 100, 58, 59, 60, 60, 61], [0, 37, 38, 39, 40, 41, 42, 43]);
  await game.openWith({ logbook: bookAt(15), trials: { trials: [close], open: 0 } });
  await expectFit("a result", [8, 8]);

  // These counts are long, at neighboring scores and at the scale's ends.
  const crowded = finished({ ...trial, cue: "highlights" }, [-45, -30, 50, 60, 70, 80, 140, 145], Array(8).fill(145));
  const earlier = Array(13 * 15).fill(scored(-45));
  await game.openWith({ logbook: { ...bookAt(15), earlier }, trials: { trials: Array(13).fill(crowded), open: 0 } });
  await expectFit("a crowded result", [104, 104]);
  await tab.pressButton("Test it again");
  await game.waitForStones();
  await expectFit("a trial with a long name");
  await tab.pressButton("Back to report");
  await tab.run(() => document.querySelector("[role=switch]").click());
  await expectFit("a crowded report", [42, 42, 42, 42, 42]);
  await tab.pressButton("See the result");
  await expectFit("a result with a trial to resume", [104, 104]);

  assert.equal(failures.length, 0, failures.join("\n"));
});
