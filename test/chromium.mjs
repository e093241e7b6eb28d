// Opens the built site in Chromium, and talks to it over a pipe by the DevTools protocol.
import { spawn } from "node:child_process";
import { once } from "node:events";
import { mkdtemp, readFile, rm } from "node:fs/promises";
import { createServer } from "node:http";
import { tmpdir } from "node:os";
import { extname, join } from "node:path";

const contentTypes = { ".html": "text/html", ".js": "text/javascript", ".svg": "image/svg+xml" };
const timeLimit = 5 * 60 * 1000;

// Gives `use` a new browser, with a profile on disk. It runs `prelude` before each page's own script.
export async function withBrowser(site, prelude, use) {
  const server = await serve(site);
  const profile = await mkdtemp(join(tmpdir(), "market-"));
  let chromium = launch(profile);
  try {
    await use({
      openTab: () => openTab(chromium, prelude, server.address().port),
      async killAndReopen() {
        await chromium.close("SIGKILL");
        chromium = launch(profile);
      },
    });
  } finally {
    await chromium.close("SIGTERM");
    server.close();
    await rm(profile, { recursive: true, force: true, maxRetries: 5 });
  }
}

// Each tab has a window of its own, so all of them are in view.
async function openTab(chromium, prelude, port) {
  const blank = { url: "about:blank", newWindow: true };
  const { targetId } = await chromium.send("Target.createTarget", blank);
  const { sessionId } = await chromium.send("Target.attachToTarget", { targetId, flatten: true });
  const send = (method, params) => chromium.send(method, params, sessionId);
  await send("Page.enable");
  await send("Page.addScriptToEvaluateOnNewDocument", { source: prelude });
  async function load(method, params, event = "Page.loadEventFired") {
    const loaded = chromium.next(event);
    await send(method, params);
    await loaded;
  }

  async function run(code, ...args) {
    const expression = `(${code})(...${JSON.stringify(args)})`;
    const options = { expression, awaitPromise: true, returnByValue: true };
    const { result, exceptionDetails } = await send("Runtime.evaluate", options);
    if (exceptionDetails) throw new Error(exceptionDetails.exception.description);
    return result.value;
  }

  // A page that comes out of the back/forward cache isn't loaded again.
  async function back() {
    const { currentIndex, entries } = await send("Page.getNavigationHistory");
    const entryId = entries[currentIndex - 1].id;
    await load("Page.navigateToHistoryEntry", { entryId }, "Page.frameNavigated");
  }

  // Fails if the browser doesn't ask first. It only asks someone who has touched the page.
  async function reloadAndSayYes() {
    await send("Runtime.evaluate", { expression: "", userGesture: true });
    const [asked, loaded] = ["javascriptDialogOpening", "loadEventFired"]
      .map((event) => chromium.next(`Page.${event}`));
    const reloading = send("Page.reload");
    const first = await Promise.race([asked, loaded]);
    if (first.params.type !== "beforeunload") throw new Error("The browser didn't ask.");
    await send("Page.handleJavaScriptDialog", { accept: true });
    await Promise.all([reloading, loaded]);
  }

  const visit = () => load("Page.navigate", { url: `http://127.0.0.1:${port}/` });
  const leave = () => load("Page.navigate", { url: `http://localhost:${port}/icon.svg` });
  await visit();
  return { run, send, visit, leave, back, reloadAndSayYes, reload: () => load("Page.reload") };
}

async function serve(site) {
  const server = createServer(async (request, response) => {
    const { pathname } = new URL(request.url, "http://127.0.0.1");
    const file = join(site, pathname === "/" ? "index.html" : pathname);
    const body = await readFile(file).catch(() => null);
    response.setHeader("content-type", contentTypes[extname(file)] ?? "text/plain");
    response.writeHead(body ? 200 : 404).end(body);
  });
  await once(server.listen(0, "127.0.0.1"), "listening");
  return server;
}

function launch(profile) {
  const program = process.env.CHROME_PATH ?? "chromium";
  const flags = ["--headless", "--remote-debugging-pipe", "--disable-background-networking"];
  flags.push(`--user-data-dir=${profile}`);

  // Root can't have Chromium's own sandbox.
  if (process.getuid?.() === 0) flags.push("--no-sandbox");
  const stdio = ["ignore", "ignore", "ignore", "pipe", "pipe"];

  // Its processes are in a group of their own, so that they can all be killed at once.
  const child = spawn(program, flags, { stdio, timeout: timeLimit, detached: true });
  const ended = once(child, "close");

  // A reply is awaited by its request's number, and an event by its name.
  const waiting = new Map();
  let unread = "", lastId = 0;
  child.stdio[4].setEncoding("utf8").on("data", (text) => {
    const messages = text.split("\0");
    messages[0] = unread + messages[0];
    unread = messages.pop();
    for (const message of messages.map((it) => JSON.parse(it))) {
      waiting.get(message.id ?? message.method)?.(message);
    }
  });

  const next = (key) => new Promise((resolve, reject) => {
    waiting.set(key, resolve);
    ended.then(() => reject(new Error("Chromium ended, or ran out of time")), reject);
  });

  async function send(method, params, sessionId) {
    child.stdio[3].write(JSON.stringify({ id: ++lastId, method, params, sessionId }) + "\0");
    const { result, error } = await next(lastId);
    if (error) throw new Error(`${method}: ${error.message}`);
    return result;
  }

  async function close(signal) {
    if (child.exitCode === null && child.signalCode === null) process.kill(-child.pid, signal);
    await ended;
  }

  return { send, next, close };
}
