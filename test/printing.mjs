#!/usr/bin/env node
// Prints patterns to PDFs, since a page test can't split the page into sheets of paper.
import assert from "node:assert/strict";
import { withTab } from "./support/chromium.mjs";
import { margin, papers, print, slack } from "./support/paper.mjs";

const heading = ".pattern :is(h2, h3)", note = ".pattern section > p";
const fabric = ".bolts li", piece = ".scale-plan .seam:first-of-type";

// A reader needs each of these whole, with all that's in it.
const blocks = [fabric, ".pattern figure", ".pattern tbody tr", ".steps li", ".finishing dd"];
const contents = [".bolts li > *", ".pattern figure > *", piece];

// Prints the pattern, checks all that has to be true of any printout, and returns what's on it.
async function printLegibly(tab, paper) {
  const printed = await print(tab, paper, [heading, note, ...blocks, ...contents]);
  const expect = (isTrue, it, fault) => assert(isTrue, `${paper.name}: "${it.text}" ${fault}`);

  for (const it of printed) {
    const pages = new Set(it.boxes.map((box) => box.page.number));
    expect(pages.size === 1, it, `is on ${pages.size} pages`);
    expect(it.boxes.every(isInsideMargins), it, "runs off the page");
  }

  for (const it of printed) {
    const isAround = (other) => it.inside.includes(other.at);
    expect(printed.filter(isAround).every((other) => pageOf(other) === pageOf(it)), it, "has strayed");

    const covered = printed.slice(0, it.at).find((other) => !isAround(other) && overlap(it, other));
    expect(!covered, it, `is printed over "${covered?.text}"`);

    if (it.selector !== heading) continue;
    const first = printed.slice(it.at).find((other) => blocks.includes(other.selector));
    expect(pageOf(first) === pageOf(it), it, "is parted from what it heads");
  }

  return printed;
}

const pageOf = (it) => it.boxes[0].page.number;

function isInsideMargins({ page, left, top, right, bottom }) {
  return Math.min(left, top, page.width - right, page.height - bottom) > margin - slack;
}

function overlap({ boxes: [one] }, { boxes: [other] }) {
  return one.page === other.page
    && Math.min(one.right, other.right) - Math.max(one.left, other.left) > slack
    && Math.min(one.bottom, other.bottom) - Math.max(one.top, other.top) > slack;
}

// On each paper, one fabric has just these lines, and the plan's first square is this many inches
// on the quilt.
async function expectOnEachPaper(tab, lines, inches, scale) {
  assert.match((await tab.texts(".scale-plan figcaption"))[0], new RegExp(`^Scale 1:${scale} `));
  for (const paper of papers) {
    const printed = await printLegibly(tab, paper);
    const item = printed.find((it) => it.selector === fabric && it.text.startsWith(lines[0]));
    assert.deepEqual(printed.filter((it) => it.inside.includes(item.at)).map((it) => it.text), lines);

    const { left, top, right, bottom } = printed.find((it) => it.selector === piece).boxes[0];
    for (const side of [right - left, bottom - top]) {
      assert(Math.abs(side - (inches * 25.4) / scale) < 0.05, `${paper.name}: A is ${side} mm`);
    }
  }
}

async function aLongFabricKeepsItsWarning(tab) {
  await tab.firstVisit();
  await tab.type("Longest side, at most", "108 in");
  for (const label of ["Fabrics", "Square 2, of side 15", "Square 3, of side 14"]) await tab.click(label);
  const lines = ["Madder #1 4⅜ yd", "Where to cut A, B, C, I", "Needs wide fabric, of at least 59 in."];
  await expectOnEachPaper(tab, lines, 58.5, 17);
}

async function aBorderFabricKeepsItsNote(tab) {
  await tab.firstVisit();
  await tab.click("Exact size");
  await tab.type("Width", "90 in");
  await tab.type("Length", "100 in");
  await tab.type("Inner border", "Linen #4");
  const lines = [
    "Midnight #2 4⅝ yd",
    "Where to cut B, H, L1, L2, R1, R2, T1, T2, T3, B1, B2, B3",
    "41⅜ in for squares, and 120¾ in for borders.",
  ];
  await expectOnEachPaper(tab, lines, 38.25, 16);
}

// A bred quilt at a large size, with long names and a few fabrics that take most of the squares.
async function drawPattern(tab, seed) {
  let state = seed;
  const below = (count) => (state = (state * 48271 + 11) % 2147483647) % count;
  const oneOf = (choices) => choices[below(choices.length)];

  await tab.firstVisit(seed);
  const isMetric = below(2) === 1, isExact = below(3) > 0;
  const large = () => (isMetric ? `${275 - 5 * below(20)} cm` : `${108 - 2 * below(20)} in`);
  if (isMetric) await tab.type("Units", "Centimeters");
  if (isExact) await tab.click("Exact size");
  for (const label of isExact ? ["Width", "Length"] : ["Longest side"]) await tab.type(label, large());
  if (isExact) await tab.type("Inner border", oneOf(["None", "Madder #1", "Midnight #2", "Linen #4"]));
  await tab.click("More");
  for (let picks = 1 + below(5); picks > 0; picks--) await tab.click("Choose offspring");

  await tab.click("Fabrics");
  for (let strokes = below(8); strokes > 0; strokes--) await tab.click(`Square ${1 + below(5)},`);
  for (const number of [1, 2, 3, 4, 5, 6]) {
    await tab.type(`Name of fabric ${number}`, oneOf(["Red", "Grandmother's wool shawl", "W".repeat(24)]));
  }
}

// To try more, give their number as an argument.
async function anyPatternPrintsLegibly(tab) {
  for (let seed = 1; seed <= Number(process.argv[2] ?? 6); seed++) {
    console.log(`Pattern ${seed}`);
    await drawPattern(tab, seed);
    await printLegibly(tab, papers[seed % papers.length]);
  }
}

await withTab(process.env.SITE, async (tab) => {
  await aLongFabricKeepsItsWarning(tab);
  await aBorderFabricKeepsItsNote(tab);
  await anyPatternPrintsLegibly(tab);
});
