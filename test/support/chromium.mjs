// Serves the built site and drives it in Chromium, for what a page test can't do.
import { spawn } from "node:child_process";
import { once } from "node:events";
import { mkdtempSync, readFileSync, rmSync } from "node:fs";
import { createServer } from "node:http";
import { tmpdir } from "node:os";
import { extname, join } from "node:path";
import { setTimeout as sleep } from "node:timers/promises";

const types = {
  ".html": "text/html",
  ".css": "text/css",
  ".js": "text/javascript",
  ".svg": "image/svg+xml",
  ".wasm": "application/wasm",
};

function serve(request, response) {
  const { pathname } = new URL(request.url, "http://site");
  const file = join(process.env.SITE, pathname === "/" ? "index.html" : pathname);
  try {
    const body = readFileSync(file);
    response.writeHead(200, { "content-type": types[extname(file)] ?? "text/plain" }).end(body);
  } catch {
    response.writeHead(404).end();
  }
}

// Gives a function that sends a DevTools command, and waits for its answer.
function connect(chromium) {
  const waiting = new Map();
  let unread = "";
  let lastId = 0;
  chromium.stdio[4].setEncoding("utf8").on("data", (chunk) => {
    const messages = (unread + chunk).split("\0");
    unread = messages.pop();
    for (const { id, result, error } of messages.map((it) => JSON.parse(it))) {
      if (error) waiting.get(id)?.reject(new Error(error.message));
      else waiting.get(id)?.resolve(result);
    }
  });

  return (method, params = {}, sessionId) =>
    new Promise((resolve, reject) => {
      waiting.set(++lastId, { resolve, reject });
      chromium.stdio[3].write(JSON.stringify({ id: lastId, method, params, sessionId }) + "\0");
    });
}

// Calls `steps` with the page, in a new browser. The browser has no sandbox, so that it can start
// in a container, and it's shown nothing but this site.
export async function withPage(flags, steps) {
  const server = createServer(serve).listen(0, "127.0.0.1");
  await once(server, "listening");
  const address = `http://127.0.0.1:${server.address().port}/`;
  const profile = mkdtempSync(join(tmpdir(), "beanbag-"));
  const chromium = spawn(
    process.env.CHROME ?? process.env.CHROME_PATH ?? "chromium",
    [
      "--headless",
      "--no-sandbox",
      "--remote-debugging-pipe",
      "--disable-background-networking",
      "--window-size=1280,800",
      `--user-data-dir=${profile}`,
      ...flags,
    ],
    { stdio: ["ignore", "ignore", "ignore", "pipe", "pipe"], timeout: 600_000 },
  );

  const exit = once(chromium, "exit");
  const send = connect(chromium);
  try {
    const gone = exit.then(() => Promise.reject(new Error("Chromium stopped")));
    await Promise.race([openPage(send, address).then(steps), gone]);
  } finally {
    server.close();
    send("Browser.close");
    await exit;
    rmSync(profile, { recursive: true, force: true, maxRetries: 10 });
  }
}

async function openPage(send, address) {
  const { targetId } = await send("Target.createTarget", { url: "about:blank" });
  const { sessionId } = await send("Target.attachToTarget", { targetId, flatten: true });
  const page = {
    sendToBrowser: send,
    send: (method, params) => send(method, params, sessionId),

    // Calls a function in the page.
    async run(code, ...args) {
      const expression = `(${code})(...${JSON.stringify(args)})`;
      const { result, exceptionDetails } = await page.send("Runtime.evaluate", {
        expression,
        awaitPromise: true,
        returnByValue: true,
      });

      if (exceptionDetails) throw new Error(result.description);
      return result.value;
    },

    async until(code, ...args) {
      for (const deadline = Date.now() + 120_000; Date.now() < deadline; await sleep(50)) {
        if (await page.run(code, ...args)) return;
      }

      throw new Error(`this never came true: ${code} ${args}`);
    },

    // Waiting is counted in frames, so that a slow machine gives the same answers.
    frames: (count) =>
      page.run(async (left) => {
        while (left-- > 0) await new Promise(requestAnimationFrame);
      }, count),

    shows: (words) => page.until((it) => document.body?.innerText.includes(it), words),

    async click(label) {
      await page.run((words) => {
        const controls = [...document.querySelectorAll("button, label")];
        controls.find((it) => it.innerText.trim() === words).click();
      }, label);
      await page.frames(3);
    },

    // The place is in the room's units.
    async mouse(type, x, y) {
      const room = await page.run(() => document.querySelector("#room").getBoundingClientRect().toJSON());
      const scale = room.width / 1500;
      const place = { x: room.x + x * scale, y: room.y + y * scale };
      await page.send("Input.dispatchMouseEvent", { type, ...place, button: "left", clickCount: 1 });
    },
  };

  await page.send("Page.navigate", { url: address });
  await page.shows("Through the doorway");
  return page;
}
