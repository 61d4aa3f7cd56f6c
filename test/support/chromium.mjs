// Drives the built site in Chromium, for what a page test can't set, such as the browser's font size.
import { spawn } from "node:child_process";
import { once } from "node:events";
import { mkdtemp, readFile, rm } from "node:fs/promises";
import { createServer } from "node:http";
import { tmpdir } from "node:os";
import { extname, join } from "node:path";
import { setTimeout as sleep } from "node:timers/promises";

const mediaTypes = { ".html": "text/html", ".js": "text/javascript", ".css": "text/css" };

async function serve(folder) {
  const server = createServer(async (request, response) => {
    const { pathname } = new URL(request.url, "http://127.0.0.1");
    const file = join(folder, pathname === "/" ? "index.html" : pathname);
    const body = await readFile(file).catch(() => null);
    response.writeHead(body ? 200 : 404, { "content-type": mediaTypes[extname(file)] ?? "" });
    response.end(body);
  });
  await once(server.listen(0, "127.0.0.1"), "listening");
  return server;
}

// Returns a function that sends one command of the DevTools protocol, and gives its answer.
function connect(chromium) {
  const waiting = new Map();
  let count = 0, unread = "";
  chromium.stdio[4].setEncoding("utf8").on("data", (text) => {
    const messages = (unread + text).split("\0");
    unread = messages.pop();
    for (const message of messages.map((json) => JSON.parse(json))) waiting.get(message.id)?.(message);
  });
  chromium.on("exit", () => waiting.forEach((answer) => answer({ error: { message: "Chromium has gone" } })));
  return (method, params = {}, sessionId) => new Promise((resolve, reject) => {
    waiting.set(++count, ({ result, error }) => error ? reject(Error(error.message)) : resolve(result));
    chromium.stdio[3].write(JSON.stringify({ id: count, method, params, sessionId }) + "\0");
  });
}

class Tab {
  constructor(send, origin) { Object.assign(this, { send, origin }); }

  // `code` runs in the page, so it can use only its arguments.
  async run(code, ...args) {
    const expression = `(${code})(...${JSON.stringify(args)})`;
    const answer = await this.send("Runtime.evaluate", { expression, awaitPromise: true, returnByValue: true });
    if (answer.exceptionDetails) throw Error(answer.exceptionDetails.exception.description);
    return answer.result.value;
  }

  async until(condition, ...args) {
    for (let tries = 0; tries < 1200; tries++) {
      if (await this.run(condition, ...args)) return;
      await sleep(50);
    }
    throw Error(`This never came true of ${JSON.stringify(args)}: ${condition}`);
  }

  async visit(address) {
    await this.send("Page.navigate", { url: this.origin + address });
    await this.until(() => document.querySelector("#square") !== null);
  }

  async setWindow(width, height, fontSize) {
    await this.send("Page.setFontSizes", { fontSizes: { standard: fontSize } });
    await this.send("Emulation.setDeviceMetricsOverride", { width, height, deviceScaleFactor: 1, mobile: false });
    await this.until((width, height, fontSize) => {
      const root = getComputedStyle(document.documentElement);
      return innerWidth === width && innerHeight === height && root.fontSize === `${fontSize}px`;
    }, width, height, fontSize);
  }

  // Waits for a control whose words include these, and presses it.
  press(words) {
    return this.until((words) => {
      const controls = [...document.querySelectorAll("button:enabled, summary")];
      const control = controls.find((control) => control.textContent.includes(words));
      control?.click();
      return control !== undefined;
    }, words);
  }

  // The clock is a real one, so it may have stopped by itself already.
  skipAhead() {
    return this.until(() => {
      const skip = [...document.querySelectorAll("button")].find((button) => button.textContent === "Skip ahead");
      skip?.click();
      return skip === undefined;
    });
  }
}

export async function withTab(steps) {
  const server = await serve(process.env.SITE);
  const profile = await mkdtemp(join(tmpdir(), "chromium-"));
  const flags = ["--headless", "--remote-debugging-pipe", `--user-data-dir=${profile}`];
  if (process.env.STET_NO_BROWSER_SANDBOX === "1") flags.push("--no-sandbox");
  const program = process.env.CHROME_PATH ?? "chromium";
  const chromium = spawn(program, flags, { stdio: ["ignore", "ignore", "ignore", "pipe", "pipe"] });
  const exited = once(chromium, "exit");
  const send = connect(chromium);
  try {
    const { targetId } = await send("Target.createTarget", { url: "about:blank" });
    const { sessionId } = await send("Target.attachToTarget", { targetId, flatten: true });
    const origin = `http://127.0.0.1:${server.address().port}`;
    await steps(new Tab((method, params) => send(method, params, sessionId), origin));
  } finally {
    chromium.kill();
    await exited;
    server.close();
    await rm(profile, { recursive: true, maxRetries: 10 });
  }
}
