// A helper for the scripts here, which serves the built site and opens a tab in Chromium.
import assert from "node:assert/strict";
import { spawn } from "node:child_process";
import { once } from "node:events";
import { mkdtemp, readFile, rm } from "node:fs/promises";
import { createServer } from "node:http";
import { tmpdir } from "node:os";
import { extname, join } from "node:path";
import { setTimeout as sleep } from "node:timers/promises";

const types = { ".html": "text/html", ".js": "text/javascript", ".wasm": "application/wasm" };

export function scored(correction) {
  return { stone: 0, correction, is_gray: correction === 100, color: { red: 90, green: 120, blue: 150 } };
}

// A logbook of seed 2027 that has reached a scene, counting from 0.
export function bookAt(scene) {
  return { seed: 2027, scene, picks: Array(scene).fill(scored(0)), earlier: [] };
}

// Run in the page, this gives a hash of all the picture's pixels.
export async function fingerprint() {
  const canvas = document.querySelector(".fieldwork:not([hidden]) canvas");
  const { data } = canvas.getContext("2d").getImageData(0, 0, canvas.width, canvas.height);
  return btoa(String.fromCharCode(...new Uint8Array(await crypto.subtle.digest("SHA-256", data))));
}

// Calls `steps` with the tab. The server withholds any file whose path matches `tab.missing`.
export async function withTab(steps) {
  const tab = {};
  const server = createServer(async (request, response) => {
    const path = request.url === "/" ? "/index.html" : request.url;
    const body = await readFile(join(process.env.SITE, path)).catch(() => null);
    if (!body || tab.missing?.test(path)) return response.writeHead(404).end();
    response.writeHead(200, { "content-type": types[extname(path)], "cache-control": "no-store" }).end(body);
  });
  await once(server.listen(0, "127.0.0.1"), "listening");

  const profile = await mkdtemp(join(tmpdir(), "gray-"));

  // With its usual limit on crashes, Chromium quits after its graphics have restarted a few times.
  const chromium = spawn(
    process.env.CHROME_PATH ?? "chromium",
    ["--headless", "--no-sandbox", "--disable-gpu-process-crash-limit", "--remote-debugging-pipe", `--user-data-dir=${profile}`],
    { stdio: ["ignore", "ignore", "ignore", "pipe", "pipe"] },
  );
  const send = connect(chromium);
  const quitEarly = () => assert.fail("Chromium quit before the script had finished");
  chromium.on("exit", quitEarly);

  try {
    const { targetId } = await send("Target.createTarget", { url: "about:blank" });
    const { sessionId } = await send("Target.attachToTarget", { targetId, flatten: true });
    tab.send = (method, params) => send(method, params, sessionId);

    // Runs a function in the page, and gives its result.
    tab.run = async (code, ...values) => {
      const expression = `(${code})(...${JSON.stringify(values)})`;
      const reply = await tab.send("Runtime.evaluate", { expression, returnByValue: true, awaitPromise: true });
      return reply?.result.value;
    };

    // Runs it until it gives something.
    tab.waitFor = async (code) => {
      for (let tries = 0; tries < 600; tries++) {
        const result = await tab.run(`() => !window.isStale && (${code})()`);
        if (result) return result;
        await sleep(100);
      }

      assert.fail(`this gave nothing for a minute: ${code}`);
    };

    tab.visit = async () => {
      await tab.run(() => (window.isStale = true));
      await tab.send("Page.navigate", { url: `http://127.0.0.1:${server.address().port}/` });
    };

    tab.resize = (width, height) =>
      tab.send("Emulation.setDeviceMetricsOverride", { width, height, deviceScaleFactor: 1, mobile: false });

    // Gives a PNG, in base64.
    tab.screenshot = async () => (await tab.send("Page.captureScreenshot", { optimizeForSpeed: true })).data;

    tab.press = async (key, windowsVirtualKeyCode) => {
      for (const type of ["keyDown", "keyUp"]) await tab.send("Input.dispatchKeyEvent", { type, key, windowsVirtualKeyCode });
    };

    tab.click = async ({ x, y }) => {
      for (const type of ["mousePressed", "mouseReleased"]) {
        await tab.send("Input.dispatchMouseEvent", { type, x, y, button: "left", clickCount: 1 });
      }
    };

    // Waits for the button with this label, and presses it.
    tab.pressButton = (label) =>
      tab.waitFor(`() => {
        const buttons = [...document.querySelectorAll("button, [role=button]")];
        const button = buttons.find((it) => (it.ariaLabel ?? it.textContent) === ${JSON.stringify(label)});
        return button?.dispatchEvent(new MouseEvent("click", { bubbles: true }));
      }`);

    tab.slideTo = (whiteness) =>
      tab.run((value) => {
        const slider = document.querySelector(".dimmer input");
        slider.value = value;
        slider.dispatchEvent(new Event("input", { bubbles: true }));
      }, whiteness);

    // Opens the page with just these values saved.
    tab.openWith = async (saved) => {
      await tab.visit();
      await tab.waitFor(() => document.querySelector("main") !== null);
      await tab.run((values) => {
        localStorage.clear();
        for (const [key, value] of Object.entries(values)) localStorage.setItem(key, JSON.stringify(value));
      }, saved);
      await tab.visit();
      await tab.waitFor(() => document.querySelector("main") !== null);
    };

    tab.waitForStones = () => tab.waitFor(() => document.activeElement.ariaLabel === "Pick a stone");
    tab.waitForReveal = () => tab.waitFor(() => document.activeElement.textContent === "Next scene");

    // Opens a scene, and waits until a stone can be picked.
    tab.goToScene = async (scene) => {
      await tab.openWith({ logbook: bookAt(scene) });
      await tab.waitForStones();
    };

    await steps(tab);
  } finally {
    chromium.off("exit", quitEarly);
    send("Browser.close");
    await once(chromium, "exit");
    server.close();
    await rm(profile, { recursive: true, force: true, maxRetries: 5 });
  }
}

// Chromium's DevTools protocol, in which each message is JSON and ends with a zero byte.
function connect(chromium) {
  const waiting = new Map();
  let unread = "";
  chromium.stdio[4].setEncoding("utf8").on("data", (text) => {
    const messages = (unread + text).split("\0");
    unread = messages.pop();
    for (const { id, result } of messages.map((message) => JSON.parse(message))) waiting.get(id)?.(result);
  });

  return (method, params, sessionId) => {
    const id = waiting.size + 1;
    chromium.stdio[3].write(JSON.stringify({ id, method, params, sessionId }) + "\0");
    return new Promise((resolve) => waiting.set(id, resolve));
  };
}
