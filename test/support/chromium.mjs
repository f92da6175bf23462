// Drives the built page in Chromium. A page test can't do this job, since it has no sheets of paper.
import { spawn } from "node:child_process";
import { once } from "node:events";
import { existsSync, mkdtempSync, readFileSync, rmSync } from "node:fs";
import { createServer } from "node:http";
import { tmpdir } from "node:os";
import { extname, join } from "node:path";

// In inches.
export const papers = { Letter: [8.5, 11], A4: [8.27, 11.69] };

const types = { ".html": "text/html", ".js": "text/javascript", ".css": "text/css" };

// Opens the site that SITE names, in a browser with nothing saved, for as long as `use` runs.
export async function withPage(use) {
  const server = createServer((request, response) => {
    const file = join(process.env.SITE, request.url === "/" ? "index.html" : request.url);
    if (!existsSync(file)) return response.writeHead(404).end();
    response.writeHead(200, { "content-type": types[extname(file)] ?? "" }).end(readFileSync(file));
  });
  await once(server.listen(0, "127.0.0.1"), "listening");

  const profile = mkdtempSync(join(tmpdir(), "paper-"));
  const browser = spawn(
    process.env.CHROME_PATH ?? process.env.CHROME ?? "chromium",
    ["--headless", "--no-sandbox", "--remote-debugging-pipe", `--user-data-dir=${profile}`],
    { stdio: ["ignore", "ignore", "pipe", "pipe", "pipe"], timeout: 300_000 },
  );

  // Its helpers write to the profile too, and standard error stays open until the last has gone.
  browser.stderr.resume();
  const closed = once(browser, "close");
  const stopped = closed.then(() => Promise.reject(new Error("Chromium has stopped.")));
  const ask = connect(browser);
  const send = (...message) => Promise.race([ask(...message), stopped]);
  try {
    const { targetId } = await send("Target.createTarget", { url: "about:blank" });
    const { sessionId } = await send("Target.attachToTarget", { targetId, flatten: true });
    const page = new Page((method, params) => send(method, params, sessionId));
    await page.resize(1366, 768);
    await page.send("Page.navigate", { url: `http://127.0.0.1:${server.address().port}/` });
    await page.click("Courtroom");
    await use(page);
  } finally {
    server.close();
    ask("Browser.close");
    await closed;
    rmSync(profile, { recursive: true });
  }
}

// Each message of the DevTools protocol is JSON, and ends in a zero byte.
function connect(browser) {
  const waiting = new Map();
  let [unread, lastId] = ["", 0];
  browser.stdio[4].setEncoding("utf8").on("data", (text) => {
    const messages = (unread + text).split("\0");
    unread = messages.pop();
    for (const message of messages.map(JSON.parse)) waiting.get(message.id)?.(message);
  });

  return (method, params = {}, sessionId) =>
    new Promise((resolve, reject) => {
      waiting.set(++lastId, ({ result, error }) =>
        error ? reject(new Error(`${method}: ${error.message}`)) : resolve(result));
      browser.stdio[3].write(`${JSON.stringify({ id: lastId, method, params, sessionId })}\0`);
    });
}

class Page {
  constructor(send) {
    this.send = send;
  }

  // Calls a function in the page, and waits for the page to be drawn again.
  async run(code, ...values) {
    const { result, exceptionDetails } = await this.send("Runtime.evaluate", {
      expression: `(async () => {
        const answer = await (${code})(...${JSON.stringify(values)});
        for (const _ of [1, 2]) await new Promise(requestAnimationFrame);
        return answer;
      })()`,
      awaitPromise: true,
      returnByValue: true,
    });
    if (exceptionDetails) throw new Error(exceptionDetails.exception.description);
    return result.value;
  }

  resize(width, height) {
    const metrics = { width, height, deviceScaleFactor: 1, mobile: false };
    return this.send("Emulation.setDeviceMetricsOverride", metrics);
  }

  // Each label is a control's, though a tab may have a count after it.
  async click(...labels) {
    for (const label of labels) await this.run(useControl, label, null);
  }

  type(label, text) {
    return this.run(useControl, label, text);
  }

  chooseFile(text) {
    return this.run((contents) => {
      const transfer = new DataTransfer();
      transfer.items.add(new File([contents], "backup.json", { type: "application/json" }));
      const input = document.querySelector("input[type=file]");
      input.files = transfer.files;
      input.dispatchEvent(new Event("change", { bubbles: true }));
    }, text);
  }

  async print(paper) {
    const [paperWidth, paperHeight] = papers[paper];
    const options = { paperWidth, paperHeight, generateTaggedPDF: true };
    return Buffer.from((await this.send("Page.printToPDF", options)).data, "base64");
  }
}

// This runs in the page.
async function useControl(label, text) {
  const nameOf = (each) => (each.ariaLabel ?? (each.labels?.[0] ?? each).textContent).trim();
  const isWanted = (each) =>
    each.role === "tab" ? nameOf(each).startsWith(label) : nameOf(each) === label;

  for (let tries = 0; tries < 400; tries++) {
    const within = [...document.querySelectorAll("dialog[open]")].at(-1) ?? document;
    const controls = within.querySelectorAll("button, input, textarea, [role=menuitem]");
    const control = [...controls].find((each) => isWanted(each) && each.checkVisibility());
    if (control && text === null) return control.click();
    if (control) {
      control.value = text;
      return control.dispatchEvent(new InputEvent("input", { bubbles: true }));
    }

    await new Promise((resolve) => setTimeout(resolve, 50));
  }

  throw new Error(`There's no control named "${label}".`);
}
