// Opens the built site in Chromium, and talks to it over a pipe by the DevTools protocol.
import { spawn } from "node:child_process";
import { once } from "node:events";
import { mkdtemp, readFile, rm } from "node:fs/promises";
import { createServer } from "node:http";
import { tmpdir } from "node:os";
import { extname, join } from "node:path";

const contentTypes = { ".html": "text/html", ".js": "text/javascript", ".svg": "image/svg+xml" };
const timeLimit = 5 * 60 * 1000;

// Runs `prelude` before the page's own script, and gives `use` a way to call functions in the page,
// and one to reload it.
export async function withPage(site, prelude, use) {
  const server = await serve(site);
  const profile = await mkdtemp(join(tmpdir(), "market-"));
  const chromium = launch(profile);
  try {
    const { targetId } = await chromium.send("Target.createTarget", { url: "about:blank" });
    const { sessionId } = await chromium.send("Target.attachToTarget", { targetId, flatten: true });
    const send = (method, params) => chromium.send(method, params, sessionId);
    await send("Page.enable");
    await send("Page.addScriptToEvaluateOnNewDocument", { source: prelude });
    async function load(method, params) {
      const loaded = chromium.next("Page.loadEventFired");
      await send(method, params);
      await loaded;
    }

    async function run(code, ...args) {
      const expression = `(${code})(...${JSON.stringify(args)})`;
      const options = { expression, awaitPromise: true, returnByValue: true };
      const { result, exceptionDetails } = await send("Runtime.evaluate", options);
      if (exceptionDetails) throw new Error(exceptionDetails.exception.description);
      return result.value;
    }

    await load("Page.navigate", { url: `http://127.0.0.1:${server.address().port}/` });
    await use(run, () => load("Page.reload"));
  } finally {
    await chromium.close();
    server.close();
    await rm(profile, { recursive: true, force: true, maxRetries: 5 });
  }
}

async function serve(site) {
  const server = createServer(async (request, response) => {
    const { pathname } = new URL(request.url, "http://127.0.0.1");
    const file = join(site, pathname === "/" ? "index.html" : pathname);
    const body = await readFile(file).catch(() => null);
    response.setHeader("content-type", contentTypes[extname(file)] ?? "text/plain");
    response.writeHead(body ? 200 : 404).end(body);
  });
  await once(server.listen(0, "127.0.0.1"), "listening");
  return server;
}

function launch(profile) {
  const program = process.env.CHROME_PATH ?? "chromium";
  const flags = ["--headless", "--remote-debugging-pipe", "--disable-background-networking"];
  flags.push(`--user-data-dir=${profile}`);

  // Root can't have Chromium's own sandbox.
  if (process.getuid?.() === 0) flags.push("--no-sandbox");
  const stdio = ["ignore", "ignore", "ignore", "pipe", "pipe"];
  const child = spawn(program, flags, { stdio, timeout: timeLimit });
  const ended = once(child, "close");

  // A reply is awaited by its request's number, and an event by its name.
  const waiting = new Map();
  let unread = "", lastId = 0;
  child.stdio[4].setEncoding("utf8").on("data", (text) => {
    const messages = text.split("\0");
    messages[0] = unread + messages[0];
    unread = messages.pop();
    for (const message of messages.map((it) => JSON.parse(it))) {
      waiting.get(message.id ?? message.method)?.(message);
    }
  });

  const next = (key) => new Promise((resolve, reject) => {
    waiting.set(key, resolve);
    ended.then(() => reject(new Error("Chromium ended, or ran out of time")), reject);
  });

  async function send(method, params, sessionId) {
    child.stdio[3].write(JSON.stringify({ id: ++lastId, method, params, sessionId }) + "\0");
    const { result, error } = await next(lastId);
    if (error) throw new Error(`${method}: ${error.message}`);
    return result;
  }

  async function close() {
    child.kill();
    await ended;
  }

  return { send, next, close };
}
