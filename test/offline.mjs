#!/usr/bin/env node
// Opens the built page once, and then again in a new browser after the network has gone. A page test
// has no service worker, so this drives Chromium itself.
import assert from "node:assert/strict";
import { spawn } from "node:child_process";
import { once } from "node:events";
import { mkdtemp, readFile, rm } from "node:fs/promises";
import { createServer } from "node:http";
import { tmpdir } from "node:os";
import { extname, join } from "node:path";
import { setTimeout as sleep } from "node:timers/promises";

const { SITE, CHROME, CHROME_PATH } = process.env;
const patience = 60_000;

const contentTypes = {
  ".html": "text/html",
  ".css": "text/css",
  ".js": "text/javascript",
  ".mjs": "text/javascript",
  ".svg": "image/svg+xml",
  ".wasm": "application/wasm",
};

let isStalled = false;

// Nothing may be cached, so that only the page's own service worker can make it open offline.
const server = createServer(async (request, response) => {
  if (isStalled) return;
  const { pathname } = new URL(request.url, "http://127.0.0.1");
  const file = join(SITE, pathname === "/" ? "index.html" : pathname);
  const body = await readFile(file).catch(() => null);
  response.writeHead(body ? 200 : 404, {
    "Cache-Control": "no-store",
    "Content-Type": contentTypes[extname(file)] ?? "application/octet-stream",
  });
  response.end(body);
});

await once(server.listen(0, "127.0.0.1"), "listening");
const address = `http://127.0.0.1:${server.address().port}/`;

// Returns a function that sends a command of the DevTools protocol, and waits for its result.
function connect(browser) {
  const [, , , commands, replies] = browser.stdio;
  const waiting = new Map();
  let lastId = 0;
  let unread = "";
  replies.setEncoding("utf8").on("data", (chunk) => {
    const messages = (unread + chunk).split("\0");
    unread = messages.pop();
    for (const reply of messages.map((text) => JSON.parse(text))) waiting.get(reply.id)?.(reply);
  });

  return async (method, params = {}, sessionId = undefined) => {
    const id = ++lastId;
    commands.write(JSON.stringify({ id, method, params, sessionId }) + "\0");
    const reply = await Promise.race([
      new Promise((resolve) => waiting.set(id, resolve)),
      sleep(patience, { error: { message: "no reply" } }, { ref: false }),
    ]);
    if (reply.error) throw new Error(`${method}: ${reply.error.message}`);
    return reply.result;
  };
}

// Starts a browser, opens the page in it, takes the steps, and closes it.
async function visit(profile, steps) {
  // Chromium's sandbox can't start as root, and it only ever loads this page.
  const flags = ["--headless", "--no-sandbox", "--remote-debugging-pipe"];
  const quiet = ["--disable-background-networking", "--disable-component-update"];
  const browser = spawn(
    CHROME ?? CHROME_PATH ?? "chromium",
    [...flags, ...quiet, `--user-data-dir=${profile}`],
    { stdio: ["ignore", "ignore", "ignore", "pipe", "pipe"] },
  );
  const exited = once(browser, "exit");
  try {
    const send = connect(browser);
    const { targetId } = await send("Target.createTarget", { url: "about:blank" });
    const { sessionId } = await send("Target.attachToTarget", { targetId, flatten: true });
    const sendToTab = (method, params) => send(method, params, sessionId);
    const { errorText } = await sendToTab("Page.navigate", { url: address });
    assert.equal(errorText, undefined, `the page didn't open: ${errorText}`);
    await steps(tabFor(sendToTab));
    await send("Browser.close");
  } catch (error) {
    browser.kill();
    throw error;
  } finally {
    await exited;
  }
}

function tabFor(send) {
  async function run(expression) {
    const options = { expression, awaitPromise: true, returnByValue: true };
    const { result, exceptionDetails } = await send("Runtime.evaluate", options);
    assert.equal(exceptionDetails, undefined, `${expression}: ${result.description}`);
    return result.value;
  }

  async function waitFor(expression, expected) {
    const deadline = Date.now() + patience;
    while ((await run(expression)) !== expected && Date.now() < deadline) await sleep(50);
    assert.equal(await run(expression), expected, expression);
  }

  const all = (selector) => `[...document.querySelectorAll(${JSON.stringify(selector)})]`;
  return {
    waitFor,
    shows: (selector, texts) =>
      waitFor(`${all(selector)}.map(it => it.textContent.trim()).join("|")`, texts.join("|")),
    click: (label) => run(`${all("button")}.find(it => it.textContent.trim() == "${label}").click()`),
    async type(selector, text) {
      await waitFor(`${all(selector)}.length`, 1);
      await run(`${all(selector)}.forEach(it => { it.focus(); it.select() })`);
      await send("Input.insertText", { text });
    },
  };
}

const profile = await mkdtemp(join(tmpdir(), "say-again-"));
try {
  // The first visit opens neither the log nor the read-back, which still have to work later.
  await visit(profile, async (tab) => {
    await tab.type("#message", "15 cots");
    await tab.shows("#count", ["2 groups"]);
    await tab.waitFor(
      "navigator.serviceWorker.getRegistration().then(it => it?.active?.state)",
      "activated",
    );
  });

  // A failing network often takes a request and never answers.
  isStalled = true;
  await visit(profile, (tab) => tab.shows("#script .group .phrase", ["figures one five", "COTS"]));

  server.close();
  server.closeAllConnections();
  await visit(profile, async (tab) => {
    await tab.shows("#script .group .phrase", ["figures one five", "COTS"]);
    await tab.waitFor(`getComputedStyle(document.querySelector("#groups")).display`, "grid");
    await tab.waitFor(`fetch("icon.svg").then(reply => reply.status)`, 200);

    await tab.type("#message", "send 20 cots");
    await tab.click("Read-back");
    await tab.type("#read-back", "send 70 cots");
    await tab.shows("#reply .phrase", [
      "correction word after SEND should read",
      "figures two zero",
      "group count three",
      "read back, over",
    ]);

    await tab.click("Log");
    await tab.shows("tbody td:first-child", ["send 20 cots"]);
  });

  // The largest count is copied, received and passed on, also with no network.
  await visit(profile, async (tab) => {
    const sentences = (count) => "send 15 cots ".repeat(count);
    await tab.shows("#count", ["3 groups"]);
    await tab.click("Take a message");
    await tab.type("#number", "41");
    await tab.type("#deliver-to", "Mill clinic");
    await tab.type(".count input", "9999");
    await tab.type("#copy", sentences(3332));
    await tab.click("Mark a gap");
    await tab.shows("#script .phrase", [
      "COUNTY initials Echo Oscar Charlie",
      "this is RELIEF figure four",
      "say again groups niner niner niner seven through niner niner niner niner",
      "over",
    ]);

    await tab.type("#copy", sentences(3333));
    await tab.shows("#groups li:last-child :is(.position, .which)", ["9999", "3333rd"]);
    await tab.click("They confirmed it");
    await tab.shows("#standing strong", ["Received."]);
    await tab.click("Pass it on");
    await tab.shows("#script li:nth-child(-n+6) .phrase", [
      "this is RELIEF figure four",
      "message number two",
      "routine",
      "deliver to MILL CLINIC",
      "relayed from COUNTY initials Echo Oscar Charlie",
      "group count niner niner niner niner",
    ]);
  });
} finally {
  server.close();
  server.closeAllConnections();
  await rm(profile, { recursive: true, force: true, maxRetries: 5 });
}
