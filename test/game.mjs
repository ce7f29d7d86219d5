// A helper for the scripts here, with the game's own steps.
import { until, withTab } from "./chromium.mjs";
import { withSite } from "./server.mjs";

// A selector for the scene that's showing. The next one is in the page too, but hidden.
export const currentScene = ".fieldwork:not([hidden])";

export function scored(correction) {
  return { stone: 0, correction, is_gray: correction === 100, color: { red: 90, green: 120, blue: 150 } };
}

// A logbook of seed 2027 that has reached a scene, counting from 0.
export function bookAt(scene) {
  return { seed: 2027, scene, picks: Array(scene).fill(scored(0)), earlier: [] };
}

// Calls `steps` with the game, the tab that it's played in, and the site that serves it.
export function withGame(steps) {
  return withSite((site) => withTab((tab) => steps({ game: new Game(tab, site.url), tab, site })));
}

class Game {
  constructor(tab, url) {
    this.tab = tab;
    this.url = url;
  }

  async open() {
    await this.tab.visit(this.url);
    await this.tab.waitForElement("main");
  }

  // Opens the page with just these values saved.
  async openWith(saved) {
    await this.open();
    await this.tab.run((values) => {
      localStorage.clear();
      for (const [key, value] of Object.entries(values)) localStorage.setItem(key, JSON.stringify(value));
    }, saved);
    await this.open();
  }

  // Opens a scene, counting from 0, and waits until a stone can be picked.
  async goToScene(scene) {
    await this.openWith({ logbook: bookAt(scene) });
    await this.waitForStones();
  }

  waitForStones() {
    return this.tab.waitFor(() => document.activeElement.ariaLabel === "Pick a stone");
  }

  waitForReveal() {
    return this.tab.waitFor(() => document.activeElement.textContent === "Next scene");
  }

  // In a scene that has just opened, this moves the focus to a stone, counting from 1.
  async tabToStone(number) {
    for (let stone = 1; stone <= number; stone++) await this.tab.press("Tab");
  }

  async pickByKeysAndWatch(number) {
    await this.tabToStone(number);
    await this.tab.press("Enter");
    await this.waitForReveal();
  }

  slideTo(whiteness) {
    return this.tab.run((value) => {
      const slider = document.querySelector(".dimmer input");
      slider.value = value;
      slider.dispatchEvent(new Event("input", { bubbles: true }));
    }, whiteness);
  }

  // A hash of all the picture's pixels.
  picture() {
    return this.tab.run(async (selector) => {
      const canvas = document.querySelector(selector);
      const { data } = canvas.getContext("2d").getImageData(0, 0, canvas.width, canvas.height);
      return btoa(String.fromCharCode(...new Uint8Array(await crypto.subtle.digest("SHA-256", data))));
    }, `${currentScene} canvas`);
  }

  // Waits until the canvas has this picture, and no notice covers it.
  waitForPicture(wanted) {
    return until(async () => (await this.picture()) === wanted && (await this.tab.texts(`${currentScene} .notice`)).length === 0);
  }

  // Waits until the canvas has any other picture, and gives that.
  async pictureAfter(last) {
    await until(async () => (await this.picture()) !== last);
    return this.picture();
  }

  // The reveal's last picture can come a moment after its buttons, so this takes the white one
  // afresh, by way of the `colored` one that was picked in.
  async whitePicture(colored) {
    await this.slideTo(0);
    await this.waitForPicture(colored);
    await this.slideTo(200);
    return this.pictureAfter(colored);
  }

  // All that's in the browser's storage, as text by key.
  saved() {
    return this.tab.run(() => ({ local: { ...localStorage }, session: { ...sessionStorage } }));
  }

  async savedTrials() {
    return JSON.parse((await this.saved()).local.trials);
  }
}
