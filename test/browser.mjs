// What the scripts share: it serves the built site, and drives it in Chromium.
import assert from "node:assert/strict";
import { spawn } from "node:child_process";
import fs from "node:fs";
import http from "node:http";
import os from "node:os";
import path from "node:path";
import { setTimeout as sleep } from "node:timers/promises";

const types = { ".html": "text/html", ".js": "text/javascript", ".css": "text/css" };
const server = http.createServer((request, response) => {
  const file = path.join(process.env.SITE, request.url === "/" ? "index.html" : request.url);
  if (!fs.existsSync(file)) return response.writeHead(404).end();
  response.writeHead(200, { "content-type": types[path.extname(file)] ?? "text/plain" });
  response.end(fs.readFileSync(file));
});
await new Promise((resolve) => server.listen(0, "127.0.0.1", resolve));

const profile = fs.mkdtempSync(path.join(os.tmpdir(), "table-editor-"));
const browser = spawn(
  process.env.CHROME_PATH ?? "chromium",
  ["--headless", "--no-sandbox", "--remote-debugging-pipe", `--user-data-dir=${profile}`],
  { stdio: ["ignore", "ignore", "ignore", "pipe", "pipe"] },
);

const waiting = [];
let unread = "";
browser.stdio[4].setEncoding("utf8").on("data", (chunk) => {
  const messages = (unread + chunk).split("\0");
  unread = messages.pop();
  for (const message of messages.map((it) => JSON.parse(it))) waiting[message.id]?.(message);
});

async function send(method, params = {}, sessionId) {
  const { error, result } = await new Promise((resolve) => {
    const id = waiting.push(resolve) - 1;
    browser.stdio[3].write(JSON.stringify({ id, method, params, sessionId }) + "\0");
  });
  assert.equal(error, undefined);
  return result;
}

// Opens a sheet in a browser profile of its own. `setup` runs before the page does.
export async function openSheet(sheet, setup = "") {
  const { browserContextId } = await send("Target.createBrowserContext");
  const { targetId } = await send("Target.createTarget", { url: "about:blank", browserContextId });
  const { sessionId } = await send("Target.attachToTarget", { targetId, flatten: true });
  const source = `
    localStorage.sheet = ${JSON.stringify(JSON.stringify(sheet))};
    navigator.clipboard.writeText = async (text) => { window.copied = text };
    ${setup}`;
  await send("Page.enable", {}, sessionId);
  await send("Page.addScriptToEvaluateOnNewDocument", { source }, sessionId);
  await send("Page.navigate", { url: `http://127.0.0.1:${server.address().port}/` }, sessionId);

  const tab = {
    send: (method, params) => send(method, params, sessionId),
    async get(expression) {
      const answer = await tab.send("Runtime.evaluate", { expression, returnByValue: true });
      assert.equal(answer.exceptionDetails, undefined);
      return answer.result.value;
    },
    async until(seconds, expression) {
      const start = Date.now();
      for (let isDone = false; !isDone; await sleep(20)) {
        isDone = await tab.get(expression);
        assert(Date.now() - start < seconds * 1000, `It took over ${seconds} s: ${expression}`);
      }
    },
    click: (label) =>
      tab.get(`[...document.querySelectorAll("button, input")]
        .find((it) => (it.ariaLabel ?? it.textContent) == "${label}").click()`),
    close: () => send("Target.disposeBrowserContext", { browserContextId }),
  };
  await tab.until(20, `document.querySelector("#grid") != null`);
  await sleep(200);
  return tab;
}

export async function quit() {
  const closed = new Promise((resolve) => browser.on("close", resolve));

  // If a check has failed while another tab was busy, a broken pipe mustn't hide why.
  for (const pipe of browser.stdio.slice(3)) pipe.on("error", () => {});
  browser.kill();
  await closed;
  server.close();

  // Chromium's other processes can still add files. Node's own retries wouldn't remove those.
  for (let triesLeft = 10; ; triesLeft--) {
    try {
      return fs.rmSync(profile, { recursive: true, force: true });
    } catch (error) {
      if (error.code != "ENOTEMPTY" || triesLeft == 0) throw error;
      await sleep(200);
    }
  }
}
