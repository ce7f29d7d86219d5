// A helper for the scripts here, which drives a tab in Chromium. It knows nothing of the game.
import assert from "node:assert/strict";
import { spawn } from "node:child_process";
import { once } from "node:events";
import { mkdtemp, rm } from "node:fs/promises";
import { tmpdir } from "node:os";
import { join } from "node:path";
import { setTimeout as sleep } from "node:timers/promises";

const keyCodes = { Tab: 9, Enter: 13 };

// Calls `steps` with a blank tab.
export async function withTab(steps) {
  const profile = await mkdtemp(join(tmpdir(), "gray-"));

  // With its usual limit on crashes, Chromium quits after its graphics have restarted a few times.
  const chromium = spawn(
    process.env.CHROME_PATH ?? "chromium",
    ["--headless", "--no-sandbox", "--disable-gpu-process-crash-limit", "--remote-debugging-pipe", `--user-data-dir=${profile}`],
    { stdio: ["ignore", "ignore", "ignore", "pipe", "pipe"] },
  );
  const send = connect(chromium);
  const quitEarly = () => assert.fail("Chromium quit before the script had finished");
  chromium.on("exit", quitEarly);

  try {
    const { targetId } = await send("Target.createTarget", { url: "about:blank" });
    const { sessionId } = await send("Target.attachToTarget", { targetId, flatten: true });
    await steps(new Tab((method, params) => send(method, params, sessionId)));
  } finally {
    chromium.off("exit", quitEarly);
    send("Browser.close");
    await once(chromium, "exit");
    await rm(profile, { recursive: true, force: true, maxRetries: 5 });
  }
}

// Calls `attempt` until it gives something, and gives that.
export async function until(attempt, what = attempt) {
  for (let tries = 0; tries < 600; tries++) {
    const result = await attempt();
    if (result) return result;
    await sleep(100);
  }

  assert.fail(`this gave nothing for a minute: ${what}`);
}

class Tab {
  constructor(send) {
    this.send = send;
  }

  // Runs a function in the page, and gives its result.
  async run(code, ...values) {
    const expression = `(${code})(...${JSON.stringify(values)})`;
    const reply = await this.send("Runtime.evaluate", { expression, returnByValue: true, awaitPromise: true });
    return reply?.result.value;
  }

  // Runs it until it gives something, in the page that was last visited.
  waitFor(code, ...values) {
    const inNewPage = `(...values) => !window.isStale && (${code})(...values)`;
    return until(() => this.run(inNewPage, ...values), `${code} ${values}`);
  }

  waitForElement(selector) {
    return this.waitFor((it) => document.querySelector(it) !== null, selector);
  }

  async visit(url) {
    await this.run(() => (window.isStale = true));
    await this.send("Page.navigate", { url });
  }

  resize(width, height) {
    return this.send("Emulation.setDeviceMetricsOverride", { width, height, deviceScaleFactor: 1, mobile: false });
  }

  async press(key) {
    for (const type of ["keyDown", "keyUp"]) {
      await this.send("Input.dispatchKeyEvent", { type, key, windowsVirtualKeyCode: keyCodes[key] });
    }
  }

  async click({ x, y }) {
    for (const type of ["mousePressed", "mouseReleased"]) {
      await this.send("Input.dispatchMouseEvent", { type, x, y, button: "left", clickCount: 1 });
    }
  }

  // Waits for the button with this label, and presses it.
  pressButton(label) {
    return this.waitFor((wanted) => {
      const buttons = [...document.querySelectorAll("button, [role=button]")];
      const button = buttons.find((it) => (it.ariaLabel ?? it.textContent) === wanted);
      return button?.dispatchEvent(new MouseEvent("click", { bubbles: true }));
    }, label);
  }

  texts(selector) {
    return this.run((it) => [...document.querySelectorAll(it)].map((one) => one.textContent), selector);
  }

  middleOf(label) {
    return this.run((it) => {
      const box = document.querySelector(`[aria-label="${it}"]`).getBoundingClientRect();
      return { x: box.x + box.width / 2, y: box.y + box.height / 2 };
    }, label);
  }

  // Gives a PNG, in base64.
  async screenshot() {
    return (await this.send("Page.captureScreenshot", { optimizeForSpeed: true })).data;
  }

  // Runs a function in the page, with each screenshot as `decode` gives it, and then `values`.
  runOnScreenshots(code, screenshots, ...values) {
    const decoding = `async (pngs, ...values) => (${code})(...(await Promise.all(pngs.map(${decode}))), ...values)`;
    return this.run(decoding, screenshots, ...values);
  }

  // Wipes every canvas. Chromium restores one in half a second, so to save `whileGone` from
  // hurrying, the page only hears of that once it has finished.
  async restartGraphics(whileGone = async () => {}) {
    await this.run(() => {
      window.restored = [];
      window.holdBack = (event) => {
        event.stopPropagation();
        restored.push(event.target);
      };
      addEventListener("contextrestored", holdBack, true);
    });
    await this.send("Browser.crashGpuProcess");
    await this.waitFor(() => restored.some((canvas) => canvas.checkVisibility()));
    await whileGone();
    await this.run(() => {
      removeEventListener("contextrestored", holdBack, true);
      for (const canvas of restored) canvas.dispatchEvent(new Event("contextrestored"));
    });
  }
}

// Run in the page, this gives a screenshot's height, and the brightest channel at any point of it.
// That's 0 outside it.
async function decode(base64) {
  const image = await createImageBitmap(new Blob([Uint8Array.from(atob(base64), (it) => it.charCodeAt(0))]));
  const pen = new OffscreenCanvas(image.width, image.height).getContext("2d", { willReadFrequently: true });
  pen.drawImage(image, 0, 0);
  return { height: image.height, brightness: (x, y) => Math.max(...pen.getImageData(x, y, 1, 1).data.slice(0, 3)) };
}

// Chromium's DevTools protocol, in which each message is JSON and ends with a zero byte.
function connect(chromium) {
  const waiting = new Map();
  let unread = "";
  chromium.stdio[4].setEncoding("utf8").on("data", (text) => {
    const messages = (unread + text).split("\0");
    unread = messages.pop();
    for (const { id, result } of messages.map((message) => JSON.parse(message))) waiting.get(id)?.(result);
  });

  return (method, params, sessionId) => {
    const id = waiting.size + 1;
    chromium.stdio[3].write(JSON.stringify({ id, method, params, sessionId }) + "\0");
    return new Promise((resolve) => waiting.set(id, resolve));
  };
}
