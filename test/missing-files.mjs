#!/usr/bin/env node
// Opens the built site in Chromium while one of its files can't be fetched, and then again
// once it can be. A page test has no real worker, so it can't show this.
import assert from "node:assert/strict";
import { spawn } from "node:child_process";
import { once } from "node:events";
import { mkdtemp, readFile, rm } from "node:fs/promises";
import { createServer } from "node:http";
import { tmpdir } from "node:os";
import { extname, join } from "node:path";
import { setTimeout as sleep } from "node:timers/promises";

const types = { ".html": "text/html", ".js": "text/javascript", ".wasm": "application/wasm" };
let missing;

const server = createServer(async (request, response) => {
  const path = request.url === "/" ? "/index.html" : request.url;
  const body = await readFile(join(process.env.SITE, path)).catch(() => null);
  if (!body || missing?.test(path)) return response.writeHead(404).end();
  response.writeHead(200, { "content-type": types[extname(path)], "cache-control": "no-store" }).end(body);
});
await once(server.listen(0, "127.0.0.1"), "listening");

const profile = await mkdtemp(join(tmpdir(), "gray-"));
const chromium = spawn(
  process.env.CHROME_PATH ?? "chromium",
  ["--headless", "--no-sandbox", "--remote-debugging-pipe", `--user-data-dir=${profile}`],
  { stdio: ["ignore", "ignore", "ignore", "pipe", "pipe"] },
);

// Chromium's DevTools protocol, in which each message is JSON and ends with a zero byte.
const waiting = new Map();
let unread = "";
chromium.stdio[4].setEncoding("utf8").on("data", (text) => {
  const messages = (unread + text).split("\0");
  unread = messages.pop();
  for (const { id, result } of messages.map((message) => JSON.parse(message))) waiting.get(id)?.(result);
});

function send(method, params, sessionId) {
  const id = waiting.size + 1;
  chromium.stdio[3].write(JSON.stringify({ id, method, params, sessionId }) + "\0");
  return new Promise((resolve) => waiting.set(id, resolve));
}

// Waits for the scene to stop loading, and then gives its alerts and how many stones can be picked.
async function visit(sessionId) {
  const expression = `window.isStale ? null : {
    alerts: [...document.querySelectorAll(".fieldwork:not([hidden]) [role=alert]")].map((it) => it.textContent),
    stones: document.querySelectorAll(".target").length,
  }`;
  await send("Runtime.evaluate", { expression: "window.isStale = true" }, sessionId);
  await send("Page.navigate", { url: `http://127.0.0.1:${server.address().port}/` }, sessionId);
  for (let tries = 0; tries < 600; tries++) {
    const shown = (await send("Runtime.evaluate", { expression, returnByValue: true }, sessionId))?.result.value;
    if (shown && (shown.alerts.length > 0 || shown.stones > 0)) return shown;
    await sleep(100);
  }

  assert.fail("the scene was still loading after a minute");
}

try {
  const { targetId } = await send("Target.createTarget", { url: "about:blank" });
  const { sessionId } = await send("Target.attachToTarget", { targetId, flatten: true });
  for (missing of [/worker.*\.js$/, /\.wasm$/]) {
    const alert = "The scene couldn't be loaded. Reload the page to try again.";
    assert.deepEqual(await visit(sessionId), { alerts: [alert], stones: 0 }, `without ${missing}`);
  }

  missing = undefined;
  assert.deepEqual(await visit(sessionId), { alerts: [], stones: 12 });
} finally {
  send("Browser.close");
  await once(chromium, "exit");
  server.close();
  await rm(profile, { recursive: true, force: true, maxRetries: 5 });
}
