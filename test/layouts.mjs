#!/usr/bin/env node
// Checks that each query about the window's size is one of the layouts that style.css lists, under its
// own name. A layout's query is repeated in several sheets, and has to be changed in all of them.
import assert from "node:assert/strict";
import { readFileSync, readdirSync } from "node:fs";

const views = readdirSync("site/src", { recursive: true }).filter((name) => name.endsWith(".css"));
const sheets = ["site/style.css", ...views.map((name) => `site/src/${name}`)];
const matches = (sheet, pattern) => [...readFileSync(sheet, "utf8").matchAll(pattern)];

const layouts = matches("site/style.css", /^ +([a-z-]+): (\(.*\))$/gm).map(([, name, query]) => `/* ${name} */ ${query}`);
const used = new Set();
for (const sheet of sheets) {
  for (const [, query] of matches(sheet, /@media (.*(?:width|height|orientation).*) \{/g)) {
    assert.ok(layouts.includes(query), `${sheet} has a query that style.css doesn't list: ${query}`);
    used.add(query);
  }
}

assert.deepEqual(layouts.filter((layout) => !used.has(layout)), [], "no sheet uses these layouts");
