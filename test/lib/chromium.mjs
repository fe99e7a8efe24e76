// Opens the built site in Chromium, for what a page test can't set up. It speaks the DevTools
// protocol over a pipe.
import { spawn } from "node:child_process";
import { once } from "node:events";
import { mkdtemp, readFile, rm } from "node:fs/promises";
import { createServer } from "node:http";
import { tmpdir } from "node:os";
import { extname, join } from "node:path";
import { setTimeout as sleep } from "node:timers/promises";

// Room III's address.
export const library = "/?turns=2&seed=5";

const contentTypes = { ".html": "text/html", ".js": "text/javascript", ".css": "text/css" };

async function serveSite() {
  const server = createServer(async (request, response) => {
    const path = new URL(request.url, "http://127.0.0.1").pathname.replace(/\/$/, "/index.html");
    const body = await readFile(join(process.env.SITE, path)).catch(() => null);
    response.writeHead(body ? 200 : 404, { "content-type": contentTypes[extname(path)] ?? "" });
    response.end(body);
  });
  await once(server.listen(0, "127.0.0.1"), "listening");
  return server;
}

// Returns a function that sends a command, and gives its result.
function connect(chromium) {
  const waiting = new Map();
  let lastId = 0;
  let unread = "";
  chromium.stdio[4].setEncoding("utf8").on("data", (text) => {
    const messages = (unread + text).split("\0");
    unread = messages.pop();
    for (const message of messages.map((it) => JSON.parse(it))) waiting.get(message.id)?.(message);
  });

  return async (method, params = {}, sessionId) => {
    const id = ++lastId;
    chromium.stdio[3].write(JSON.stringify({ id, method, params, sessionId }) + "\0");
    const { result, error } = await new Promise((resolve) => waiting.set(id, resolve));
    if (error) throw new Error(`${method}: ${error.message}`);
    return result;
  };
}

// The browser has one tab and nothing saved, and it's closed when the test ends.
export async function openTab(test, flags = []) {
  const server = await serveSite();
  const profile = await mkdtemp(join(tmpdir(), "swiveling-room-"));
  const chromium = spawn(
    process.env.CHROME_PATH ?? "chromium",
    [
      "--headless",
      "--remote-debugging-pipe",
      "--disable-background-networking",
      `--user-data-dir=${profile}`,
      ...(process.env.STET_NO_BROWSER_SANDBOX === "1" ? ["--no-sandbox"] : []),
      ...flags,
    ],
    { stdio: ["ignore", "ignore", "ignore", "pipe", "pipe"] },
  );
  const send = connect(chromium);
  test.after(async () => {
    send("Browser.close");
    await once(chromium, "exit");
    server.close();
    await rm(profile, { recursive: true, maxRetries: 10 });
  });

  const { targetId } = await send("Target.createTarget", { url: "about:blank" });
  const { sessionId } = await send("Target.attachToTarget", { targetId, flatten: true });
  const origin = `http://127.0.0.1:${server.address().port}`;
  return new Tab(origin, send, (method, params) => send(method, params, sessionId));
}

class Tab {
  constructor(origin, tellBrowser, tell) {
    Object.assign(this, { origin, tellBrowser, tell });
  }

  // Calls a function in the page.
  async run(code, ...values) {
    const { result, exceptionDetails } = await this.tell("Runtime.evaluate", {
      expression: `(${code})(...${JSON.stringify(values)})`,
      awaitPromise: true,
      returnByValue: true,
    });
    if (exceptionDetails) throw new Error(result.description);
    return result.value;
  }

  async waitFor(condition, ...values) {
    const deadline = Date.now() + 30_000;
    while (!(await this.run(condition, ...values))) {
      if (Date.now() > deadline) throw new Error(`It never came true: ${condition}`);
      await sleep(20);
    }
  }

  // Waits until the page has drawn what it was last told, and nothing is sliding or fading.
  settle() {
    return this.run(async () => {
      for (let frames = 0; frames < 3; frames++) await new Promise(requestAnimationFrame);
      const ending = document.getAnimations().filter((it) => it.effect.getTiming().iterations === 1);
      await Promise.allSettled(ending.map((it) => it.finished));
    });
  }

  async visit(address) {
    await this.tell("Page.navigate", { url: this.origin + address });
    await this.waitFor(() => document.querySelector("canvas") !== null);
    await this.settle();
  }

  // Presses the page's shortcuts, as in "n ArrowUp e".
  async press(keys) {
    for (const key of keys.split(" ")) {
      for (const type of ["keyDown", "keyUp"]) await this.tell("Input.dispatchKeyEvent", { type, key });
    }

    await this.settle();
  }

  async click(label) {
    await this.run((label) => {
      const buttons = [...document.querySelectorAll("button")];
      buttons.find((it) => [it.textContent.trim(), it.ariaLabel].includes(label)).click();
    }, label);
    await this.settle();
  }

  // Makes a card with the keys, as in `cut("E3", 3, 120)`. Clockwise is positive.
  async cut(peg, radius, degrees) {
    const times = (count, less, more) => Array(Math.abs(count)).fill(count < 0 ? less : more);
    const keys = [
      "n s s",
      ...times(peg.charCodeAt(0) - "H".charCodeAt(0), "ArrowLeft", "ArrowRight"),
      ...times(Number(peg.slice(1)) - 6, "ArrowUp", "ArrowDown"),
      ...times(radius - 1, "s", "w"),
      ...times(degrees / 30, "q", "e"),
    ];
    await this.press(keys.join(" "));
  }

  texts(selector) {
    return this.run(
      (selector) => [...document.querySelectorAll(selector)].map((it) => it.textContent.trim()),
      selector,
    );
  }

  // The list's rows, as in "M6 | G3", with a bar for the marker.
  async lineup() {
    const rows = await this.texts(".turn span, .marker");
    return rows.map((row) => (row === "Marker" ? "|" : row.split(",")[0])).join(" ");
  }

  async score() {
    return parseInt((await this.texts(".likeness"))[0]);
  }

  // Where each match is in the window.
  boxes(selector) {
    return this.run(
      (selector) => [...document.querySelectorAll(selector)].map((it) => it.getBoundingClientRect().toJSON()),
      selector,
    );
  }
}
