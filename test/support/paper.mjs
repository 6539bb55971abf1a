// Prints a page to a PDF, and finds where its elements land. Each is first given a color of its
// own, which moves nothing, and the PDF is then searched for rectangles of that color.
import { inflateSync } from "node:zlib";

// The page's margin, and how far rounding to a pixel can move an edge, in millimeters.
export const margin = 12, slack = 0.3;

const sizes = { Letter: [215.9, 279.4], A4: [210, 297] };

export const papers = Object.entries(sizes).flatMap(([name, [width, height]]) => [
  { name: `${name} in portrait`, width, height, landscape: false },
  { name: `${name} in landscape`, width, height, landscape: true },
]);

// Gives each match its text, the index of each match that it's inside, and the boxes that it was
// printed as. A box has a page's number, and is in millimeters from that page's top left corner.
export async function print(tab, paper, selectors) {
  const marked = await tab.run(mark, selectors);
  const { data } = await tab.send("Page.printToPDF", {
    paperWidth: paper.width / 25.4,
    paperHeight: paper.height / 25.4,
    landscape: paper.landscape,
    printBackground: true,
  });
  const boxes = pagesOf(Buffer.from(data, "base64")).flatMap(markedBoxes);
  return marked.map((it, at) => ({ ...it, at, boxes: boxes.filter((box) => box.mark === at) }));
}

// This runs in the page. A mark's red is 1, and its green and blue hold its index.
function mark(selectors) {
  const all = [...document.querySelectorAll(selectors.join())];
  return all.map((element, at) => {
    const property = element.matches("rect") ? "fill" : "background";
    element.style.setProperty(property, `rgb(1 ${at >> 8} ${at & 255})`);
    element.style.setProperty("transition", "none");
    return {
      selector: selectors.find((it) => element.matches(it)),
      text: element.ariaLabel ?? element.textContent,
      inside: all.flatMap((it, index) => (it !== element && it.contains(element) ? [index] : [])),
    };
  });
}

// Chromium writes the pages in order, each with one compressed stream of drawing commands.
function pagesOf(pdf) {
  const text = pdf.toString("latin1");
  const pages = text.matchAll(/\/Type \/Page\b[^]*?\/MediaBox \[0 0 (\S+) (\S+)\][^]*?\/Contents (\d+)/g);
  return [...pages].map(([, width, height, id]) => {
    const start = text.indexOf("stream\n", text.indexOf(`\n${id} 0 obj`)) + "stream\n".length;
    const commands = inflateSync(pdf.subarray(start, text.indexOf("\nendstream", start)));
    return { width: millimeters(width), height: millimeters(height), commands: `${commands}` };
  });
}

const millimeters = (points) => (points * 25.4) / 72;

// Follows the commands that save, restore, move and scale, choose a color, and fill a rectangle.
function markedBoxes({ width, height, commands }, index) {
  const page = { number: index + 1, width, height };
  const found = [], saved = [];
  let state = { x: 0, y: 0, across: 1, down: 1, mark: null }, numbers = [], path = null;
  for (const word of commands.split(/\s+/)) {
    if (!isNaN(word)) {
      numbers.push(Number(word));
      continue;
    }

    const { x, y, across, down, mark } = state;
    if (word === "q") saved.push(state);
    if (word === "Q") state = saved.pop();
    if (word === "cm") {
      const [a, , , d, e, f] = numbers;
      state = { x: x + e * across, y: y + f * down, across: across * a, down: down * d, mark };
    }
    if (word === "rg" || word === "scn") {
      const [red, green, blue] = numbers.map((it) => Math.round(it * 255));
      state = { ...state, mark: red === 1 ? green * 256 + blue : null };
    }
    if ((word === "f" || word === "B") && path && mark !== null) {
      const [left, right] = [path[0], path[0] + path[2]].map((it) => millimeters(x + it * across));
      const [top, bottom] = [path[1], path[1] + path[3]].map((it) => height - millimeters(y + it * down));
      found.push({ mark, page, left, top, right, bottom });
    }

    path = word === "re" ? numbers : null;
    numbers = [];
  }

  // What's pushed on to the next page leaves an unseen copy in this one's bottom margin.
  return found.filter((box) => box.top < height - margin - slack);
}
