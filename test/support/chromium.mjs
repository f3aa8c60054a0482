// Opens the built site in Chromium, which a page test can't listen to.
import { spawn } from "node:child_process";
import { mkdtempSync, readFileSync, rmSync } from "node:fs";
import { createServer } from "node:http";
import { tmpdir } from "node:os";
import { extname, join } from "node:path";

const types = { ".html": "text/html", ".js": "text/javascript", ".css": "text/css" };

function serve(folder) {
  const server = createServer((request, response) => {
    const path = new URL(request.url, "http://localhost").pathname.replace(/\/$/, "/index.html");
    try {
      const body = readFileSync(join(folder, path));
      response.writeHead(200, { "content-type": types[extname(path)] ?? "text/plain" }).end(body);
    } catch {
      response.writeHead(404).end();
    }
  });
  return new Promise(resolve => server.listen(0, "127.0.0.1", () => resolve(server)));
}

// Returns a function that sends one DevTools command and waits for its reply.
function connect(browser) {
  const waiting = new Map();
  let lastId = 0, unread = "";
  browser.stdio[4].setEncoding("utf8").on("data", chunk => {
    const messages = (unread + chunk).split("\0");
    unread = messages.pop();
    for (const reply of messages.map(text => JSON.parse(text))) waiting.get(reply.id)?.(reply);
  });
  return (method, params = {}, sessionId) => new Promise((resolve, reject) => {
    waiting.set(++lastId, reply => reply.error ? reject(Error(reply.error.message)) : resolve(reply.result));
    browser.stdio[3].write(JSON.stringify({ id: lastId, method, params, sessionId }) + "\0");
  });
}

// Runs each of `preparations` in the page before it loads. `steps` gets a function that evaluates
// code there.
export async function withPage(preparations, steps) {
  const server = await serve(process.env.SITE);
  const profile = mkdtempSync(join(tmpdir(), "tank-"));
  const flags = ["--headless", "--remote-debugging-pipe", "--mute-audio", `--user-data-dir=${profile}`];

  // Chromium won't start its sandbox as root.
  if (process.getuid?.() === 0) flags.push("--no-sandbox");
  const browser = spawn(process.env.CHROME_PATH ?? "chromium", flags, {
    stdio: ["ignore", "ignore", "pipe", "pipe", "pipe"],
    timeout: 120_000,
  });

  // Chromium's helpers share its standard error, so "close" comes only once they've all gone.
  browser.stderr.resume();
  const closed = new Promise(resolve => browser.on("close", resolve));
  const died = closed.then(() => { throw Error("Chromium ended early"); });
  const send = connect(browser);

  async function visit() {
    const { targetId } = await send("Target.createTarget", { url: "about:blank" });
    const { sessionId } = await send("Target.attachToTarget", { targetId, flatten: true });
    await send("Page.enable", {}, sessionId);
    const source = preparations.map(prepare => `(${prepare})();`).join("\n");
    await send("Page.addScriptToEvaluateOnNewDocument", { source }, sessionId);
    await send("Page.navigate", { url: `http://127.0.0.1:${server.address().port}/` }, sessionId);
    await steps(async expression => {
      const options = { expression, awaitPromise: true, returnByValue: true, userGesture: true };
      const { result, exceptionDetails } = await send("Runtime.evaluate", options, sessionId);
      if (exceptionDetails) throw Error(result.description);
      return result.value;
    });
  }

  try {
    await Promise.race([visit(), died]);
  } finally {
    browser.kill();
    await closed;
    server.close();
    rmSync(profile, { recursive: true, force: true, maxRetries: 10 });
  }
}
