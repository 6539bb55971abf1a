// Serves the built site on the loopback address, and drives one tab of Chromium through a pipe.
import { spawn } from "node:child_process";
import { once } from "node:events";
import { mkdtemp, readFile, rm } from "node:fs/promises";
import { createServer } from "node:http";
import { tmpdir } from "node:os";
import { extname, join } from "node:path";

const types = { ".html": "text/html", ".js": "text/javascript", ".css": "text/css" };

// This goes by the same setting as the page tests' Chromium.
const sandboxFlags = process.env.STET_NO_BROWSER_SANDBOX === "1" ? ["--no-sandbox"] : [];

// Calls `use` with a tab, and stops the browser and the server however that ends.
export async function withTab(site, use) {
  const server = serve(site);
  await once(server, "listening");
  const profile = await mkdtemp(join(tmpdir(), "quilt-"));
  const browser = spawn(
    process.env.CHROME_PATH ?? process.env.CHROME ?? "chromium",
    ["--headless", "--remote-debugging-pipe", `--user-data-dir=${profile}`, ...sandboxFlags],
    { stdio: ["ignore", "ignore", "ignore", "pipe", "pipe"], timeout: 600_000 },
  );
  const closed = once(browser, "close");
  const send = connect(browser);

  try {
    const { targetId } = await send("Target.createTarget", { url: "about:blank" });
    const { sessionId } = await send("Target.attachToTarget", { targetId, flatten: true });
    const address = `http://127.0.0.1:${server.address().port}`;
    await use(tabAt(address, (method, params) => send(method, params, sessionId)));
  } finally {
    await send("Browser.close").catch(() => browser.kill());
    await closed;
    server.close();
    await rm(profile, { recursive: true, force: true, maxRetries: 5 });
  }
}

function serve(site) {
  return createServer(async (request, response) => {
    const { pathname } = new URL(request.url, "http://localhost");
    const file = join(site, pathname === "/" ? "index.html" : pathname);
    const body = await readFile(file).catch(() => null);
    response.writeHead(body ? 200 : 404, { "content-type": types[extname(file)] ?? "" }).end(body);
  }).listen(0, "127.0.0.1");
}

// Each message is JSON that ends with a zero byte.
function connect(browser) {
  const waiting = new Map();
  let sent = 0, unread = "";
  browser.stdio[4].setEncoding("utf8").on("data", (text) => {
    const messages = (unread + text).split("\0");
    unread = messages.pop();
    for (const message of messages.map(JSON.parse)) waiting.get(message.id)?.(message);
  });
  browser.on("close", () => waiting.forEach((answer) => answer({ error: "Chromium stopped" })));

  return async (method, params = {}, sessionId) => {
    const id = ++sent;
    browser.stdio[3].write(JSON.stringify({ id, method, params, sessionId }) + "\0");
    const { result, error } = await new Promise((answer) => waiting.set(id, answer));
    if (error) throw new Error(`${method}: ${JSON.stringify(error)}`);
    return result;
  };
}

function tabAt(address, send) {
  // Runs a function in the page, and returns its answer once the page has been drawn again.
  async function run(code, ...values) {
    const { result, exceptionDetails } = await send("Runtime.evaluate", {
      expression: `Promise.resolve((${code})(...${JSON.stringify(values)}))
        .then((answer) => new Promise((done) => requestAnimationFrame(() => done(answer))))`,
      awaitPromise: true,
      returnByValue: true,
    });
    if (exceptionDetails) throw new Error(exceptionDetails.exception.description);
    return result.value;
  }

  return {
    send,
    run,

    // The seed decides the page's random numbers, so that a failure can be repeated.
    async firstVisit(seed = 1) {
      await send("Storage.clearDataForOrigin", { origin: address, storageTypes: "local_storage" });
      await send("Page.navigate", { url: address });
      await run(async () => {
        while (!document.querySelector(".pattern")) await new Promise(requestAnimationFrame);
      });
      await run((state) => {
        crypto.getRandomValues = (numbers) => {
          for (const at of numbers.keys()) numbers[at] = state = (state * 48271 + 11) % 2147483647;
          return numbers;
        };
      }, seed);
    },

    click: (label) => run(useControl, label),
    type: (label, text) => run(useControl, label, text),
    texts: (selector) =>
      run((all) => [...document.querySelectorAll(all)].map((it) => it.textContent), selector),
  };
}

// This runs in the page. It presses the control whose label begins so, or gives it a value.
function useControl(label, text) {
  const found = [...document.querySelectorAll("[aria-label], label, button")].find((it) =>
    (it.ariaLabel ?? it.textContent).startsWith(label)
  );
  const control = found.control ?? found;
  if (text === undefined) return control.dispatchEvent(new MouseEvent("click", { bubbles: true }));

  control.value = control.options ? [...control.options].find((it) => it.text === text).value : text;
  for (const kind of ["input", "change"]) control.dispatchEvent(new Event(kind, { bubbles: true }));
}
