#!/usr/bin/env node
// Runs the largest lists in the built site, in Chromium and by a real clock. A page test's clock
// stands still while the search works, so only this can show that it ends in time.
import assert from "node:assert/strict";
import { setTimeout as sleep } from "node:timers/promises";
import { openSheet, quit } from "./browser.mjs";

async function open(size, ticked, { typed = [], setup = "" } = {}) {
  const sheet = { labels: [..."eabcdfghijkm"].slice(0, size), theory: { size, ticked }, typed };
  const tab = await openSheet(sheet, `
    window.longestPause = 0;
    new PerformanceObserver((it) => it.getEntries().forEach(({ duration }) => {
      longestPause = Math.max(longestPause, duration);
    })).observe({ type: "long-animation-frame" });
    ${setup}`);

  return {
    ...tab,

    // Presses a control that starts a search, and returns the line once that has ended.
    async search(label, seconds) {
      const line = `document.querySelector("#ways [role=status]").textContent`;
      const start = Date.now();
      await tab.get("longestPause = 0");
      await tab.click(label);
      await tab.until(seconds, `!${line}.includes("Still searching")`);
      const [said, took] = [await tab.get(line), Date.now() - start];
      await sleep(200);
      const pause = Math.round(await tab.get("longestPause"));
      console.log(`${size} ${ticked}: ${said} It took ${took} ms, and paused the page for ${pause}.`);
      assert(pause < 2500);
      return said;
    },
  };
}

const list = "List the ways";
const full = "200 ways listed. There are more than 200.";
const gaveUp = "0 ways listed. The search gave up, so there may be others.";

async function groups() {
  const typed = [[1, 2, 3], [4, 5, 6], [7, 8, 9], [10, 11, 1]]
    .map(([row, column, product]) => ({ row, column, product }));
  const tab = await open(12, ["associative", "identity", "inverses"], { typed });
  assert.equal(await tab.search(list, 10), "5 ways listed. These are all.");
  await tab.close();
}

async function monoids() {
  const tab = await open(5, ["associative", "identity"]);
  assert.equal(await tab.search(list, 10), full);
  assert.equal(await tab.search("Commutative must fail", 10), "150 ways listed. These are all.");
  await tab.close();
}

// These have so many closed subsets that their copy comes to about nine megabytes.
async function semigroups() {
  const tab = await open(12, ["associative"]);
  await tab.click(list);
  assert.equal(await tab.search("Commutative must fail", 30), full);

  // A copy that's refused is kept, and needs no worker the second time.
  await tab.get(`var write = navigator.clipboard.writeText;
    navigator.clipboard.writeText = () => Promise.reject(new DOMException("", "NotAllowedError"))`);
  const start = Date.now();
  await tab.click("Copy the list");
  await tab.until(30, `document.querySelector(".toast")?.textContent.includes("Try once more")`);
  console.log(`  Writing the copy took ${Date.now() - start} ms.`);
  await tab.get(`navigator.clipboard.writeText = write;
    var post = Worker.prototype.postMessage;
    Worker.prototype.postMessage = () => {}`);
  await tab.click("Copy the list");
  await tab.until(10, "window.copied != null");
  assert.deepEqual(
    await tab.get(`(({ complete, must_fail, structures }) =>
      [complete, must_fail, structures.filter((it) => !it.laws.commutative).length])(JSON.parse(copied))`),
    [false, ["commutative"], 200],
  );

  // A search goes on after a cell is typed in the middle of it.
  await tab.get("Worker.prototype.postMessage = post");
  await tab.click(list);
  await tab.until(30, `document.querySelectorAll(".way").length >= 10`);
  await tab.get(`document.querySelector("#cell-1-1").click()`);
  assert.equal(await tab.search("Enter b", 30), full);
  assert.equal(
    await tab.get(`[...document.querySelectorAll(".way td.typed")].map((it) => it.textContent).join("")`),
    "b".repeat(200),
  );

  // A full list keeps the very elements that have the next product, and is filled up again.
  const name = await tab.get(`document.querySelector("#cell-11-10").click();
    var all = () => [...document.querySelectorAll(".way")];
    var productOf = (way) => way.querySelector("tbody").rows[11].cells[11].textContent;
    var product = productOf(all()[100]), hasIt = (way) => productOf(way) == product;
    var kept = all().filter(hasIt), drawn = kept.map((it) => it.querySelector("table").textContent);
    var wasWrong = false;
    new MutationObserver(() => {
      const isTyped = document.querySelector("#cell-11-10.is-typed") != null;
      wasWrong ||= (isTyped && !all().every(hasIt)) || !kept.every((it) => it.isConnected);
    }).observe(document.querySelector("main"), { childList: true, subtree: true });
    product`);
  assert.equal(await tab.search(`Enter ${name}`, 30), full);
  const count = await tab.get("kept.length");
  assert(0 < count && count < 200 && !(await tab.get("wasWrong")), `${count} were to be kept.`);
  assert.deepEqual(
    await tab.get(`all().filter((it) => kept.includes(it)).map((it) => it.querySelector("table").textContent)`),
    await tab.get("drawn"),
  );
  await tab.close();
}

// There's no such table, but showing that takes a counting argument.
async function hopeless() {
  const tab = await open(12, ["commutative", "latin_rows", "idempotent"]);
  assert.equal(await tab.search(list, 30), gaveUp);
  await tab.close();
}

// A worker that never answers is the slowest device there could be.
async function stuck() {
  const tab = await open(3, [], { setup: "Worker.prototype.postMessage = () => {}" });
  assert.equal(await tab.search(list, 30), gaveUp);
  await tab.close();
}

try {
  await Promise.all([stuck(), groups().then(monoids).then(semigroups).then(hopeless)]);
} finally {
  await quit();
}
