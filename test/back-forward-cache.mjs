#!/usr/bin/env node
// A browser may keep a page alive while the player is on another site, and wake it at Back. Page
// tests always load it afresh, so this drives Chromium itself.
import assert from "node:assert/strict";
import { spawn } from "node:child_process";
import { once } from "node:events";
import fs from "node:fs";
import http from "node:http";
import os from "node:os";
import path from "node:path";
import { setTimeout as sleep } from "node:timers/promises";

const { SITE, SKIP_FILE, CHROME_PATH = "chromium" } = process.env;
const types = { ".html": "text/html", ".js": "text/javascript", ".css": "text/css" };

const server = http.createServer((request, response) => {
  const name = request.url.split("?")[0];
  const file = path.join(SITE, name === "/" ? "index.html" : name);
  response.setHeader("content-type", types[path.extname(file)] ?? "text/html");
  response.end(fs.existsSync(file) ? fs.readFileSync(file) : "<h1>Elsewhere</h1>");
}).listen(0, "127.0.0.1");

const profile = fs.mkdtempSync(path.join(os.tmpdir(), "sky-gap-"));
const flags = ["--headless", "--no-sandbox", "--remote-debugging-port=0"];
const browser = spawn(CHROME_PATH, [...flags, `--user-data-dir=${profile}`, "about:blank"], {
  stdio: "ignore",
  timeout: 180_000,
});

// A question fails while the browser is starting or a page is loading, so it's asked again.
async function until(question) {
  for (let tries = 0; tries < 600; tries++) {
    const answer = await question().catch(() => false);
    if (answer) return answer;
    await sleep(100);
  }
  throw new Error(`gave up waiting for ${question}`);
}

async function connect() {
  const tab = await until(async () => {
    const [port] = fs.readFileSync(path.join(profile, "DevToolsActivePort"), "utf8").split("\n");
    const targets = await (await fetch(`http://127.0.0.1:${port}/json`)).json();
    return targets.find((target) => target.type === "page");
  });
  const socket = new WebSocket(tab.webSocketDebuggerUrl);
  await once(socket, "open");
  return async (method, params) => {
    socket.send(JSON.stringify({ id: 1, method, params }));
    const [reply] = await once(socket, "message", { signal: AbortSignal.timeout(60_000) });
    return JSON.parse(reply.data).result;
  };
}

async function check() {
  const send = await connect();
  const run = async (expression) =>
    (await send("Runtime.evaluate", { expression, returnByValue: true })).result.value;
  const text = (selector) => run(`document.querySelector("${selector}")?.textContent`);
  const click = (selector) => run(`document.querySelector("${selector}").click()`);
  const shows = (title) => until(async () => (await text("h1")) === title);
  const visit = async (address, title) => {
    await send("Page.navigate", { url: `http://127.0.0.1:${server.address().port}${address}` });
    await shows(title);
  };
  const comeBack = async () => {
    await run("history.back()");
    await shows("Mind the Sky Gap");
    await sleep(1500);
    return [await text(".board h2"), Number(await text(".clock span")), await text(".paused")];
  };
  const saveStep = (from, to) => {
    const round = { decks: [...Array(from + 1).fill(0), to], is_race: false };
    return run(`localStorage["sky-gap-round/1"] = '${JSON.stringify(round)}'`);
  };

  // The round is left with its clock running.
  await visit("/elsewhere", "Elsewhere");
  await saveStep(13, 10);
  await visit("/?city=1", "Mind the Sky Gap");
  await run("window.isKept = true");
  await click(".pause");
  await until(async () => Number(await text(".clock span")) > 15);
  await visit("/elsewhere", "Elsewhere");
  const tick = await run(`JSON.parse(localStorage["sky-gap-round/1"]).decks.length - 1`);
  assert.deepEqual(await comeBack(), ["Aboard Robin", tick, "Paused"]);
  if (!(await run("window.isKept"))) {
    return fs.writeFileSync(SKIP_FILE, "This Chromium didn't keep the page alive.");
  }

  // It's left at Start over's question, and played in another tab meanwhile.
  await click(".menu-button");
  await click(".menu footer button");
  await until(() => text(".confirm"));
  await visit("/elsewhere", "Elsewhere");
  await saveStep(16, 36);
  assert.deepEqual(await comeBack(), ["Aboard Peony", 17, "Paused"]);
  assert.equal(await text("dialog"), undefined);
}

try {
  await once(browser, "spawn");
  await check();
} finally {
  server.close();
  if (browser.kill()) await once(browser, "exit");

  // Chromium's helpers may write there for a moment more.
  await fs.promises.rm(profile, { recursive: true, force: true, maxRetries: 10 }).catch(console.warn);
}
