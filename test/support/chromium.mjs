// Opens the built site in Chromium. A page test can't see where a line of text breaks, or what
// color a drawing is, so the checks that need those go through DevTools.
import { spawn } from "node:child_process";
import { once } from "node:events";
import { mkdtemp, readFile, rm } from "node:fs/promises";
import { createServer } from "node:http";
import { tmpdir } from "node:os";
import { extname, join } from "node:path";

const types = { ".html": "text/html", ".js": "text/javascript", ".svg": "image/svg+xml" };

async function serve(site) {
  const server = createServer(async (request, response) => {
    const { pathname } = new URL(request.url, "http://127.0.0.1");
    const file = join(site, pathname === "/" ? "index.html" : pathname);
    const body = await readFile(file).catch(() => null);
    response.writeHead(body ? 200 : 404, { "content-type": types[extname(file)] ?? "text/plain" });
    response.end(body);
  });
  await once(server.listen(0, "127.0.0.1"), "listening");
  return server;
}

// Returns a function that sends a DevTools command. On the pipe, each message ends in a zero byte.
function connect(browser) {
  const waiting = new Map();
  let unread = "", lastId = 0;
  browser.stdio[4].setEncoding("utf8").on("data", chunk => {
    const messages = (unread + chunk).split("\0");
    unread = messages.pop();
    for (const message of messages.map(text => JSON.parse(text))) waiting.get(message.id)?.(message);
  });
  browser.on("exit", () => waiting.forEach(answer => answer({ error: { message: "Chromium ended" } })));

  return (method, params, sessionId) => new Promise((resolve, reject) => {
    waiting.set(++lastId, ({ error, result }) =>
      error ? reject(new Error(`${method}: ${error.message}`)) : resolve(result));
    browser.stdio[3].write(JSON.stringify({ id: lastId, method, params, sessionId }) + "\0");
  });
}

// Calls `use` with a page, whose `run` calls a function inside it and whose `open` loads the site.
// It's also given a function that makes another, in a window of its own.
export async function withPage(site, use) {
  const server = await serve(site);
  const profile = await mkdtemp(join(tmpdir(), "arch-"));
  const flags = ["--headless", "--hide-scrollbars", "--remote-debugging-pipe", `--user-data-dir=${profile}`];
  if (process.env.STET_NO_BROWSER_SANDBOX) flags.push("--no-sandbox");
  const browser = spawn(process.env.CHROME_PATH ?? "chromium", flags, {
    stdio: ["ignore", "ignore", "ignore", "pipe", "pipe"],
    timeout: 300_000,
  });
  const [command, ended] = [connect(browser), once(browser, "exit")];

  async function newWindow() {
    const { targetId } = await command("Target.createTarget", { url: "about:blank", newWindow: true });
    const { sessionId } = await command("Target.attachToTarget", { targetId, flatten: true });
    const send = (method, params) => command(method, params, sessionId);

    // It waits for the next frame, so that the page has drawn whatever the function set off, and
    // then skips to the end of any animation.
    const run = async (inPage, ...args) => {
      const { result, exceptionDetails } = await send("Runtime.evaluate", {
        expression: `Promise.resolve((${inPage})(...${JSON.stringify(args)}))
          .finally(() => new Promise(requestAnimationFrame))
          .finally(() => document.getAnimations().forEach(it => it.finish()))`,
        awaitPromise: true,
        returnByValue: true,
      });
      if (exceptionDetails) throw new Error(exceptionDetails.exception.description);
      return result.value;
    };

    const open = async () => {
      await send("Page.navigate", { url: `http://127.0.0.1:${server.address().port}/` });
      await run(async () => {
        while (!document.querySelector("main")) await new Promise(requestAnimationFrame);
      });
    };

    return { send, run, open };
  }

  try {
    await use(await newWindow(), newWindow);
  } finally {
    command("Browser.close").catch(() => {});
    await ended;
    server.close();
    await rm(profile, { recursive: true, force: true, maxRetries: 5 });
  }
}
