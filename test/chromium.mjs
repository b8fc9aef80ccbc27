// Drives a real Chromium, for what a page test can't do: measure text, print to PDF and be killed.
import { spawn } from "node:child_process";
import { once } from "node:events";
import { mkdtempSync, readFileSync, rmSync } from "node:fs";
import { createServer } from "node:http";
import { tmpdir } from "node:os";
import { extname, join } from "node:path";
import { setTimeout as sleep } from "node:timers/promises";

const types = { ".html": "text/html", ".js": "text/javascript", ".css": "text/css" };

// Serves the built site until the script ends, and returns its address.
export async function serveSite() {
  const server = createServer((request, response) => {
    const path = request.url === "/" ? "/index.html" : request.url;
    try {
      const body = readFileSync(join(process.env.SITE, path));
      response.writeHead(200, { "content-type": types[extname(path)] ?? "text/plain" }).end(body);
    } catch {
      response.writeHead(404).end();
    }
  });
  await once(server.listen(0, "127.0.0.1").unref(), "listening");
  return `http://127.0.0.1:${server.address().port}/`;
}

export function linkTo(site, study) {
  return `${site}#study=${Buffer.from(JSON.stringify(study)).toString("base64url")}`;
}

// Calls `use` with a function that starts a browser. They all have the same new profile.
export async function withProfile(use) {
  const profile = mkdtempSync(join(tmpdir(), "quote-profile-"));
  const browsers = [];
  try {
    await use(() => browsers[browsers.push(new Browser(profile)) - 1]);
  } finally {
    for (const browser of browsers) await browser.kill();
    rmSync(profile, { recursive: true, force: true, maxRetries: 10 });
  }
}

class Browser {
  #process;
  #ended;
  #calls = [];

  constructor(profile) {
    const program = process.env.CHROME_PATH || process.env.CHROME || "chromium";
    const flags = ["--headless", "--remote-debugging-pipe", `--user-data-dir=${profile}`];
    if (process.getuid() === 0) flags.push("--no-sandbox");
    const stdio = ["ignore", "ignore", "ignore", "pipe", "pipe"];
    this.#process = spawn(program, flags, { stdio, detached: true });
    this.#ended = once(this.#process, "exit");

    let unread = "";
    this.#process.stdio[4].setEncoding("utf8").on("error", () => {}).on("data", (text) => {
      const messages = (unread + text).split("\0");
      unread = messages.pop();
      for (const message of messages.map((it) => JSON.parse(it))) this.#calls[message.id]?.(message);
    });
  }

  send(method, params = {}, sessionId) {
    return new Promise((resolve, reject) => {
      const answer = ({ result, error }) => error ? reject(Error(error.message)) : resolve(result);
      setTimeout(() => reject(Error(`Chromium didn't answer ${method}`)), 60_000).unref();
      const id = this.#calls.push(answer) - 1;
      this.#process.stdio[3].write(`${JSON.stringify({ id, method, params, sessionId })}\0`);
    });
  }

  async newTab() {
    const { targetId } = await this.send("Target.createTarget", { url: "about:blank" });
    const { sessionId } = await this.send("Target.attachToTarget", { targetId, flatten: true });
    return new Tab((method, params) => this.send(method, params, sessionId));
  }

  // Ends all of its processes at once, with no chance to save.
  async kill() {
    if (this.#process.exitCode === null && this.#process.signalCode === null) {
      process.kill(-this.#process.pid, "SIGKILL");
    }
    await this.#ended;
  }
}

class Tab {
  constructor(send) { this.send = send; }

  // Runs a function in the page.
  async run(code, ...values) {
    const expression = `(${code})(...${JSON.stringify(values)})`;
    const options = { expression, returnByValue: true, awaitPromise: true };
    const { result, exceptionDetails } = await this.send("Runtime.evaluate", options);
    if (exceptionDetails) throw Error(exceptionDetails.exception.description);
    return result.value;
  }

  texts(selector) {
    return this.run((it) => [...document.querySelectorAll(it)].map((e) => e.textContent), selector);
  }

  async waitFor(selector, text) {
    for (let tries = 0; tries < 600; tries++) {
      const found = await this.texts(selector);
      if (found.some((it) => text === undefined || it === text)) return;
      await sleep(50);
    }
    throw Error(`Waited for ${selector} ${text ?? ""}, and found: ${await this.texts(selector)}`);
  }

  async visit(url) {
    await this.send("Page.navigate", { url });
    await this.waitFor("#quote");
  }

  async click(label) {
    await this.run((it) => [...document.querySelectorAll("button, [role=menuitem]")]
      .find((button) => (button.ariaLabel ?? button.textContent) === it).click(), label);
  }

  // Types in a field, and leaves it.
  async enter(label, text) {
    await this.run((it) => document.querySelector(`[aria-label="${it}"]`).select(), label);
    await this.send("Input.insertText", { text });
    await this.run(() => document.activeElement.blur());
  }
}
