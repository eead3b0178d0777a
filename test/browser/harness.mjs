// The built server, and a page that imports its module through a proxy.
import assert from "node:assert/strict";
import { spawn } from "node:child_process";
import { once } from "node:events";
import { createServer } from "node:http";
import { SourceTextModule } from "node:vm";

export const server = `http://127.0.0.1:${process.env.PORT}`;
const login = { name: "ann", password: "a long password" };
let key;

async function call(method, path, token, body) {
  const reply = await fetch(server + path, { method, body, headers: token && { authorization: `Bearer ${token}` } });
  assert.ok(reply.ok, `${path} gave ${reply.status}`);
  return reply.json();
}

// Starts the server, which is killed when this process ends.
export async function startServer() {
  const env = { ...process.env, ADMIN_NAME: login.name, ADMIN_PASSWORD: login.password };
  const child = spawn(process.env.PROGRAM, { env, stdio: ["ignore", "pipe", "ignore"] });
  process.on("exit", () => child.kill("SIGKILL"));
  await once(child.stdout, "data");
  child.stdout.unref();
  child.unref();

  const json = (value) => new Blob([JSON.stringify(value)], { type: "application/json" });
  const { token } = await call("POST", "/login", undefined, json(login));
  ({ key } = await call("POST", "/keys", token, json({ label: "CI", password: login.password })));
}

// `pages` has each page's HTML by its path.
export async function upload(pages) {
  const form = new FormData();
  for (const [path, html] of Object.entries(pages)) form.append(path, new Blob([html]), "page.html");
  await call("PUT", "/pages", key, form);
}

// Node can't import from an http address, so this does what a browser would. Each call loads the
// module anew, with clocks of its own that stand still until `wait` moves them. The page's timer
// may move by less than the time of day, as it does while a computer sleeps. `standIns` replaces
// other globals, for this module alone.
export async function importFrom(address, standIns = {}) {
  const reply = await fetch(address);
  assert.match(reply.headers.get("content-type"), /^text\/javascript; charset=utf-8$/);
  let date = Date.UTC(2027, 0, 1), timer = 0;
  const globals = { Date: { now: () => date }, performance: { now: () => timer }, ...standIns };
  const source = `const { ${Object.keys(globals)} } = import.meta.globals; ${await reply.text()}`;
  const initializeImportMeta = (meta) => Object.assign(meta, { url: address, globals });
  const module = new SourceTextModule(source, { initializeImportMeta });
  await module.link(() => assert.fail("the module imports nothing"));
  await module.evaluate();

  function wait(ms, timerMs = ms) {
    date += ms;
    timer += timerMs;
  }

  return { search: module.namespace.search, wait };
}

// Imports the module through a proxy that serves only /find/, and logs the shards' keys in `asked`.
// For each shard, `relay` gets its key and a function that asks the server, and gives the reply to
// send, or nothing to drop the connection.
export async function openPage(test, relay = (key, forward) => forward()) {
  const asked = [];
  const proxy = createServer(async (request, response) => {
    const forward = () => fetch(server + request.url.slice("/find".length));
    const key = decodeURIComponent(request.url).match(/^\/find\/shards\/(.*)$/)?.[1];
    if (key) asked.push(key);
    if (!request.url.startsWith("/find/")) return response.writeHead(404).end();

    const reply = await (key ? relay(key, forward) : forward());
    if (!reply) return response.destroy();
    response.writeHead(reply.status, { "content-type": reply.headers.get("content-type") }).end(await reply.text());
  });

  await once(proxy.listen(0, "127.0.0.1"), "listening");
  test.after(() => proxy.close().closeAllConnections());
  return { ...(await importFrom(`http://127.0.0.1:${proxy.address().port}/find/search.js`)), asked };
}

// A promise with a function that fulfills it.
export function signal() {
  let send;
  const received = new Promise((resolve) => (send = resolve));
  return { received, send };
}

export function links(places) {
  return places.map(({ path, anchor, score }) => `${path}#${anchor} ${score}`);
}
