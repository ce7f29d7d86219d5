// A helper for the scripts here, which serves the built site.
import { once } from "node:events";
import { readFile } from "node:fs/promises";
import { createServer } from "node:http";
import { extname, join } from "node:path";

const types = { ".html": "text/html", ".js": "text/javascript", ".wasm": "application/wasm" };

// Calls `steps` with the site, which is at `site.url`. Any file whose path matches `site.missing` is
// withheld.
export async function withSite(steps) {
  const site = {};
  const server = createServer(async (request, response) => {
    const path = request.url === "/" ? "/index.html" : request.url;
    const body = await readFile(join(process.env.SITE, path)).catch(() => null);
    if (!body || site.missing?.test(path)) return response.writeHead(404).end();
    response.writeHead(200, { "content-type": types[extname(path)], "cache-control": "no-store" }).end(body);
  });
  await once(server.listen(0, "127.0.0.1"), "listening");
  site.url = `http://127.0.0.1:${server.address().port}/`;

  try {
    await steps(site);
  } finally {
    server.close();
  }
}
