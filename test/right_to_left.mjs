#!/usr/bin/env node
// Measures where Chromium draws each character when names are written from right to left. A page
// test only has the order in which they're stored.
import assert from "node:assert/strict";
import { setTimeout as sleep } from "node:timers/promises";
import { openSheet, quit } from "./browser.mjs";

// This runs in the page. It gives the characters that show in some text nodes, a line at a time and
// from the left.
function asSeen(nodes) {
  const placed = nodes.flatMap((node) => [...node.data.matchAll(/[^\s\p{Cf}]/gu)].map((found) => {
    const range = new Range();
    range.setStart(node, found.index);
    range.setEnd(node, found.index + found[0].length);
    const { x, y, width, height } = range.getBoundingClientRect();
    return { character: found[0], x: x + width / 2, y: y + height / 2, height };
  }));
  placed.sort((a, b) => (Math.abs(a.y - b.y) > a.height / 2 ? a.y - b.y : a.x - b.x));
  return placed.map((it) => it.character).join("");
}

// So do these two.
function textNodesIn(element) {
  return [...element.childNodes].flatMap((it) => (it instanceof Text ? [it] : textNodesIn(it)));
}

// Every run of text on the page, apart from the export's preview and all but the first few ways.
function wholePage() {
  const blockOf = (it) => (getComputedStyle(it).display == "inline" ? blockOf(it.parentElement) : it);
  const skipped = "#report [role=tabpanel], option, .way:nth-child(n + 4)";
  const nodes = textNodesIn(document.body)
    .filter(({ parentElement }) => !parentElement.closest(skipped) && parentElement.checkVisibility());
  return [...Map.groupBy(nodes, (it) => blockOf(it.parentElement)).values()].map(asSeen);
}

async function open(labels, ticked, products) {
  const typed = products.map(([row, column, product]) => ({ row, column, product }));
  const sheet = { labels, theory: { size: labels.length, ticked }, typed };
  const tab = await openSheet(sheet, `${asSeen} ${textNodesIn} ${wholePage}`);
  return {
    ...tab,
    async press(selector) {
      await tab.get(`document.querySelectorAll("${selector}").forEach((it) => it.click())`);
      await sleep(50);
      await tab.until(20, `document.querySelector(".spinner") == null`);
    },
    seen: (selector) =>
      tab.get(`[...document.querySelectorAll("${selector}")].map((it) => asSeen(textNodesIn(it)))`),
  };
}

async function headings() {
  for (const [names, heading, label] of [
    ["א ב ג", ["א", "·", "ב", "=", "ג"], ["א", "·", "ב", "="]],
    ["ا ب ج", ["ا", "·", "ب", "=", "ج"], ["ا", "·", "ب", "="]],
    ["א 1 2", ["א", "·", "1", "=", "2"], ["א", "·", "1", "="]],
    ["אב גד הו", ["ב", "א", "·", "ד", "ג", "=", "ו", "ה"], ["ב", "א", "·", "ד", "ג", "="]],
  ]) {
    const tab = await open(names.split(" "), [], [[0, 1, 2]]);
    await tab.press("#cell-0-1");
    assert.deepEqual(await tab.seen(".explanation h2, .target"), [label.join(""), heading.join("")]);
    await tab.close();
  }
}

async function explanations() {
  const tab = await open(["א", "ב", "ג"], ["associative"], [[0, 1, 2], [1, 1, 0]]);
  const lead = async () =>
    (await tab.seen(".lead"))[0].replaceAll("א", "e").replaceAll("ב", "a").replaceAll("ג", "b");
  await tab.press("#cell-1-0");
  assert.equal(await lead(), "a·e=a·(a·a)=(a·a)·a=e·a=b");
  await tab.press("#cell-0-0");
  assert.equal(await lead(), "Itcanbee,aorb.");
  await tab.press("#cell-1-0");
  await tab.press("[aria-label='Enter א']");
  assert.equal(await lead(), "So(a·a)·a=b,buta·(a·a)=e.");
  await tab.close();
}

// Each name, and its characters as they should be seen from the left.
const alphabets = [
  { "א": "א", "ב": "ב", "ג": "ג", "ד": "ד" },
  { "ا": "ا", "بج": "جب", "ج": "ج", "دو": "ود" },
  { "-1": "-1", "2ב": "ב2", "ב2": "2ב", "(12)": "(12)" },
  { "א'": "'א", "'א": "א'", "גx": "גx", "xג": "xג" },
  { "٠": "٠", "١": "١", "٢": "٢", "١٠": "١٠" },
  { "ߊߋ": "ߋߊ", "\ufb2a": "\ufb2a", "𞤀𞤁": "𞤁𞤀", "𐤀": "𐤀" },
].map(Object.entries);

// These are drawn from left to right, and aren't in any of the page's own words.
const standIns = [..."бгдж"];

// Each has its laws, and then its typed products.
const group = ["associative", "identity", "inverses"];
const tables = [
  [["latin_rows", "latin_columns", "idempotent"], []],
  [group, [[1, 1, 2]]],
  [["associative", "latin_rows"], [[0, 1, 2]]],
  [group, [[1, 1, 0], [1, 2, 2]]],
  [["latin_columns", "idempotent", "distributive"], [[0, 1, 2]]],
  [group, [[1, 1, 0]]],
];

// Goes through whatever the page has to show about a table, and returns all that was seen.
async function tour(labels, ticked, products) {
  const tab = await open(labels, ticked, products);
  const views = [];
  async function look(selector) {
    await tab.press(selector);
    views.push(await tab.get("wholePage()"));
  }

  for (const cell of ["0-1", "1-1", "2-3", "3-2"]) {
    await look(`#cell-${cell}`);
    await look(".fold");
  }
  await tab.send("Input.dispatchKeyEvent", { type: "keyDown", key: "Delete" });
  await look(".reasoning [role=tab]");
  await look(".offers button:last-child");
  await look("[aria-label='Idempotent must fail']:enabled, [aria-label='Identity must fail']:enabled");
  await look("#use-way-0");
  await look(".picker button:nth-child(odd)");

  // The diagram's nodes have tooltips.
  if (await tab.get(`document.querySelector(".node") != null`)) {
    await tab.get(`var node = document.querySelector(".node:last-child");
      node.scrollIntoView({ block: "center", behavior: "instant" })`);
    await sleep(100);
    const { x, y } = await tab.get("node.getBoundingClientRect().toJSON()");
    await tab.send("Input.dispatchMouseEvent", { type: "mouseMoved", x: x + 10, y: y + 10 });
    await tab.until(10, `document.querySelector("[role=tooltip]")?.checkVisibility()`);
    views.push(await tab.get("wholePage()"));
  }

  await tab.close();
  return views;
}

// Whatever the names are, the page looks as it would with others, but for the names themselves.
async function everything() {
  const said = new Set();
  for (const [round, [ticked, products]] of tables.entries()) {
    const alphabet = alphabets[round];
    const [usual, actual] = await Promise.all(
      [standIns, alphabet.map(([name]) => name)].map((labels) => tour(labels, ticked, products)),
    );
    const renamed = (text) => [...text].map((it) => alphabet[standIns.indexOf(it)]?.[1] ?? it).join("");
    usual.forEach((view, at) => assert.deepEqual(actual[at], view.map(renamed)));
    for (const text of usual.flat()) said.add(text);
  }

  for (const words of ["Itcanbe", "Contradiction", "isforced", "fails:", "Center", "Ruledout", "Infull"]) {
    assert([...said].some((text) => text.includes(words)), `No table showed "${words}".`);
  }
}

try {
  await everything();
  await headings();
  await explanations();
} finally {
  await quit();
}
