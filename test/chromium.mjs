// Drives the built site in Chromium, for what a page test can't set: the browser's font size.
import { spawn } from "node:child_process";
import { once } from "node:events";
import { mkdtempSync, readFileSync, rmSync } from "node:fs";
import { createServer } from "node:http";
import { tmpdir } from "node:os";
import { extname, join } from "node:path";

const types = { ".html": "text/html", ".js": "text/javascript", ".css": "text/css", ".svg": "image/svg+xml" };

async function serve(site) {
  const server = createServer((request, response) => {
    const path = join(site, request.url === "/" ? "index.html" : request.url);
    try {
      response.setHeader("content-type", types[extname(path)] ?? "text/plain").end(readFileSync(path));
    } catch {
      response.writeHead(404).end();
    }
  });
  await once(server.listen(0, "127.0.0.1"), "listening");

  // So the script ends, and fails, if Chromium dies with a command unanswered.
  return server.unref();
}

// Returns a function that sends one DevTools command, and gives its result.
function connect(browser) {
  const waiting = [];
  let unread = "";
  browser.stdio[4].setEncoding("utf8").on("data", (chunk) => {
    const messages = (unread + chunk).split("\0");
    unread = messages.pop();
    for (const message of messages.map((text) => JSON.parse(text))) waiting[message.id]?.(message);
  });

  return (method, params, sessionId) =>
    new Promise((resolve, reject) => {
      const id = waiting.push(({ error, result }) => (error ? reject(new Error(error.message)) : resolve(result))) - 1;
      browser.stdio[3].write(JSON.stringify({ id, method, params, sessionId }) + "\0");
    });
}

// Opens the site in a new browser, and closes that when `steps` has finished with the page.
export async function withPage(steps) {
  const server = await serve(process.env.SITE);
  const profile = mkdtempSync(join(tmpdir(), "profile-"));
  const browser = spawn(
    process.env.CHROME_PATH ?? process.env.CHROME ?? "chromium",
    ["--headless", "--no-sandbox", "--hide-scrollbars", "--remote-debugging-pipe", `--user-data-dir=${profile}`],
    { stdio: ["ignore", "ignore", "ignore", "pipe", "pipe"], timeout: 300_000 },
  );
  const closed = once(browser, "close");
  const sendToBrowser = connect(browser);
  try {
    const { targetId } = await sendToBrowser("Target.createTarget", { url: "about:blank" });
    const { sessionId } = await sendToBrowser("Target.attachToTarget", { targetId, flatten: true });
    const page = pageFor((method, params) => sendToBrowser(method, params, sessionId));
    await page.visit(`http://127.0.0.1:${server.address().port}/`);
    await steps(page);
  } finally {
    sendToBrowser("Browser.close");
    await closed;
    server.close();
    rmSync(profile, { recursive: true, force: true, maxRetries: 5 });
  }
}

function pageFor(send) {
  // Calls a function in the page.
  async function run(code, ...args) {
    const expression = `(${code})(...${JSON.stringify(args)})`;
    const { result, exceptionDetails } = await send("Runtime.evaluate", { expression, returnByValue: true, awaitPromise: true });
    if (exceptionDetails) throw new Error(exceptionDetails.exception.description);
    return result.value;
  }

  // The page answers in one frame, and has been drawn by the next.
  const settle = () => run(async () => {
    for (let frame = 0; frame < 2; frame++) await new Promise(requestAnimationFrame);
    for (const animation of document.getAnimations()) animation.cancel();
  });

  return {
    run,

    async visit(url) {
      await send("Emulation.setEmulatedMedia", { features: [{ name: "prefers-reduced-motion", value: "reduce" }] });
      await send("Page.navigate", { url });
      while (!(await run(() => document.querySelector(".stage") !== null).catch(() => false)));
      await settle();
    },

    async show({ width, height, font }) {
      await send("Page.setFontSizes", { fontSizes: { standard: font } });
      await send("Emulation.setDeviceMetricsOverride", { width, height, deviceScaleFactor: 1, mobile: false });
      await settle();
    },

    // Presses each button in turn, by its label or its first words, even if it's off the screen.
    async press(...labels) {
      for (const label of labels) {
        await run((label) => {
          const buttons = [...document.querySelectorAll("button")];
          const button = buttons.findLast((one) => (one.ariaLabel ?? one.textContent).trim().startsWith(label));
          if (!button) throw new Error(`there's no button ${label}`);
          button.click();
        }, label);
        await settle();
      }
    },
  };
}
