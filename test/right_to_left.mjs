#!/usr/bin/env node
// Measures where Chromium draws each character when names are written from right to left. A page
// test only has the order in which they're stored.
import assert from "node:assert/strict";
import { setTimeout as sleep } from "node:timers/promises";
import { openSheet, quit } from "./browser.mjs";

// This runs in the page. It gives the characters that show in some text nodes, a line at a time and
// from the left.
function asSeen(nodes) {
  const placed = nodes.flatMap((node) => [...node.data.matchAll(/[^\s\p{Cf}]/gu)].map((found) => {
    const range = new Range();
    range.setStart(node, found.index);
    range.setEnd(node, found.index + found[0].length);
    const { x, y, width, height } = range.getBoundingClientRect();
    return { character: found[0], x: x + width / 2, y: y + height / 2, height };
  }));
  placed.sort((a, b) => (Math.abs(a.y - b.y) > a.height / 2 ? a.y - b.y : a.x - b.x));
  return placed.map((it) => it.character).join("");
}

// So does this.
function textNodesIn(element) {
  return [...element.childNodes].flatMap((it) => (it instanceof Text ? [it] : textNodesIn(it)));
}

async function open(labels, ticked, products) {
  const typed = products.map(([row, column, product]) => ({ row, column, product }));
  const sheet = { labels, theory: { size: labels.length, ticked }, typed };
  const tab = await openSheet(sheet, `${asSeen} ${textNodesIn}`);
  return {
    ...tab,
    async press(selector) {
      await tab.get(`document.querySelectorAll("${selector}").forEach((it) => it.click())`);
      await sleep(50);
      await tab.until(20, `document.querySelector(".spinner") == null`);
    },
    seen: (selector) =>
      tab.get(`[...document.querySelectorAll("${selector}")].map((it) => asSeen(textNodesIn(it)))`),
  };
}

async function headings() {
  for (const [names, heading, label] of [
    ["א ב ג", ["א", "·", "ב", "=", "ג"], ["א", "·", "ב", "="]],
    ["ا ب ج", ["ا", "·", "ب", "=", "ج"], ["ا", "·", "ب", "="]],
    ["א 1 2", ["א", "·", "1", "=", "2"], ["א", "·", "1", "="]],
    ["אב גד הו", ["ב", "א", "·", "ד", "ג", "=", "ו", "ה"], ["ב", "א", "·", "ד", "ג", "="]],
  ]) {
    const tab = await open(names.split(" "), [], [[0, 1, 2]]);
    await tab.press("#cell-0-1");
    assert.deepEqual(await tab.seen(".explanation h2, .target"), [label.join(""), heading.join("")]);
    await tab.close();
  }
}

async function explanations() {
  const tab = await open(["א", "ב", "ג"], ["associative"], [[0, 1, 2], [1, 1, 0]]);
  const lead = async () =>
    (await tab.seen(".lead"))[0].replaceAll("א", "e").replaceAll("ב", "a").replaceAll("ג", "b");
  await tab.press("#cell-1-0");
  assert.equal(await lead(), "a·e=a·(a·a)=(a·a)·a=e·a=b");
  await tab.press("#cell-0-0");
  assert.equal(await lead(), "Itcanbee,aorb.");
  await tab.press("#cell-1-0");
  await tab.press("[aria-label='Enter א']");
  assert.equal(await lead(), "So(a·a)·a=b,buta·(a·a)=e.");
  await tab.close();
}

try {
  await headings();
  await explanations();
} finally {
  await quit();
}
