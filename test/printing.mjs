#!/usr/bin/env node
// Prints patterns to PDFs, since a page test can't split the page into sheets of paper.
import assert from "node:assert/strict";
import { withTab } from "./support/chromium.mjs";
import { papers, print } from "./support/paper.mjs";

// Whether all that a fabric shows is printed once, on one page, and in this order.
async function expectTogether(tab, slot, wanted) {
  for (const paper of papers) {
    const printed = await print(tab, paper, [`.bolts li:nth-child(${slot}) > *`]);
    assert.deepEqual(printed.map((it) => it.text), wanted);
    const pages = printed.flatMap((it) => it.boxes.map((box) => box.page.number));
    assert.deepEqual(pages, wanted.map(() => pages[0]), `${paper.name}: ${wanted[0]} is on pages ${pages}`);
  }
}

async function aLongFabricKeepsItsWarning(tab) {
  await tab.firstVisit();
  await tab.type("Longest side, at most", "108 in");
  for (const label of ["Fabrics", "Square 2, of side 15", "Square 3, of side 14"]) await tab.click(label);
  await expectTogether(tab, 1, [
    "Madder #1 4⅜ yd",
    "Where to cut A, B, C, I",
    "Needs wide fabric, of at least 59 in.",
  ]);
}

async function aBorderFabricKeepsItsNote(tab) {
  await tab.firstVisit();
  await tab.click("Exact size");
  await tab.type("Width", "90 in");
  await tab.type("Length", "100 in");
  await tab.type("Inner border", "Linen #4");
  await expectTogether(tab, 2, [
    "Midnight #2 4⅝ yd",
    "Where to cut B, H, L1, L2, R1, R2, T1, T2, T3, B1, B2, B3",
    "41⅜ in for squares, and 120¾ in for borders.",
  ]);
}

await withTab(process.env.SITE, async (tab) => {
  await aLongFabricKeepsItsWarning(tab);
  await aBorderFabricKeepsItsNote(tab);
});
