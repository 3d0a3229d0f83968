// Opens the built site in Chromium, over the DevTools protocol.
import { spawn } from "node:child_process";
import { existsSync, mkdtempSync, readFileSync, rmSync } from "node:fs";
import { createServer } from "node:http";
import { tmpdir } from "node:os";
import { extname, join } from "node:path";

const types = { ".js": "text/javascript", ".css": "text/css", ".html": "text/html" };

export async function withPage(site, use) {
  const server = createServer((request, response) => {
    const asked = join(site, new URL(request.url, "http://site").pathname);
    const file = extname(asked) && existsSync(asked) ? asked : join(site, "index.html");
    response.setHeader("content-type", types[extname(file)] ?? "application/octet-stream");
    response.end(readFileSync(file));
  });
  await new Promise(done => server.listen(0, "127.0.0.1", done));

  const profile = mkdtempSync(join(tmpdir(), "paper-"));
  const flags = ["--headless", "--window-size=1280,900", "--remote-debugging-pipe", `--user-data-dir=${profile}`];
  if (process.env.STET_NO_BROWSER_SANDBOX) flags.push("--no-sandbox");
  const program = process.env.CHROME ?? process.env.CHROME_PATH ?? "chromium";
  const browser = spawn(program, flags, { stdio: ["ignore", "ignore", "ignore", "pipe", "pipe"] });
  const exited = new Promise(done => browser.on("exit", done));
  const send = connect(browser);

  // A browser that hangs mustn't keep the script waiting for ever.
  setTimeout(() => {
    console.error("Chromium didn't finish in ten minutes.");
    browser.kill();
    process.exit(1);
  }, 600_000).unref();

  try {
    const { targetId } = await send("Target.createTarget", { url: "about:blank" });
    const { sessionId } = await send("Target.attachToTarget", { targetId, flatten: true });
    const origin = `http://127.0.0.1:${server.address().port}`;
    await use(page((method, params) => send(method, params, sessionId), origin));
  } finally {
    send("Browser.close").catch(() => {});
    await exited;
    server.close();
    rmSync(profile, { recursive: true, force: true, maxRetries: 10 });
  }
}

function connect(browser) {
  const waiting = new Map();
  let unread = "", lastId = 0;
  browser.stdio[4].setEncoding("utf8").on("data", chunk => {
    const messages = (unread + chunk).split("\0");
    unread = messages.pop();
    for (const { id, result, error } of messages.map(text => JSON.parse(text))) {
      if (error) waiting.get(id).reject(new Error(error.message));
      else waiting.get(id)?.resolve(result);
    }
  });

  return (method, params, sessionId) => new Promise((resolve, reject) => {
    waiting.set(++lastId, { resolve, reject });
    browser.stdio[3].write(`${JSON.stringify({ id: lastId, method, params, sessionId })}\0`);
  });
}

function page(send, origin) {
  async function run(code, ...values) {
    const expression = `(${code})(...${JSON.stringify(values)})`;
    const reply = await send("Runtime.evaluate", { expression, returnByValue: true, awaitPromise: true });
    if (reply.exceptionDetails) throw new Error(reply.result.description);
    return reply.result.value;
  }

  async function waitFor(selector) {
    for (let tries = 0; tries < 1200; tries++) {
      if (await run(it => document.querySelector(it) != null, selector).catch(() => false)) return;
      await new Promise(done => setTimeout(done, 50));
    }
    throw new Error(`${selector} never appeared`);
  }

  return {
    send,
    run,
    waitFor,
    async visit(address, selector) {
      await run(() => document.body?.replaceChildren());
      await send("Page.navigate", { url: origin + address });
      await waitFor(selector);
    },
    async click(selector) {
      await waitFor(selector);
      const { x, y, width, height } = await run(it => {
        document.querySelector(it).scrollIntoView({ block: "center" });
        return document.querySelector(it).getBoundingClientRect().toJSON();
      }, selector);
      const press = { x: x + width / 2, y: y + height / 2, button: "left", clickCount: 1 };
      for (const type of ["mousePressed", "mouseReleased"]) await send("Input.dispatchMouseEvent", { type, ...press });
    },
    async print(paperWidth, paperHeight) {
      const { data } = await send("Page.printToPDF", { paperWidth, paperHeight });
      return Buffer.from(data, "base64");
    },
  };
}
