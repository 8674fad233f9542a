#!/usr/bin/env node
// Looks at the built page with forced colors, on a light and a dark background. A page test can't
// turn those on, so this drives Chromium itself, and judges the pixels of its screenshots.
import assert from "node:assert/strict";
import { spawn } from "node:child_process";
import { once } from "node:events";
import { mkdtempSync, readFileSync, rmSync } from "node:fs";
import { createServer } from "node:http";
import { tmpdir } from "node:os";
import { extname, join } from "node:path";
import { setTimeout as sleep } from "node:timers/promises";

const { SITE, PORT, CHROME, CHROME_PATH } = process.env;
const types = { ".html": "text/html", ".js": "text/javascript", ".svg": "image/svg+xml" };

const server = createServer((request, response) => {
  const { pathname } = new URL(request.url, "http://127.0.0.1");
  const file = join(SITE, pathname === "/" ? "index.html" : pathname);
  try {
    const body = readFileSync(file);
    response.writeHead(200, { "content-type": types[extname(file)] ?? "text/plain" }).end(body);
  } catch {
    response.writeHead(404).end();
  }
}).listen(PORT, "127.0.0.1");

// Chromium refuses to start its sandbox as root.
const profile = mkdtempSync(join(tmpdir(), "high-contrast-"));
const flags = ["--headless", "--remote-debugging-pipe", `--user-data-dir=${profile}`];
if (process.getuid() === 0) flags.push("--no-sandbox");
const chromium = spawn(CHROME_PATH || CHROME || "chromium", flags, {
  stdio: ["ignore", "ignore", "ignore", "pipe", "pipe"],
  timeout: 180_000,
});

// The DevTools protocol, in which each message is JSON that ends with a zero byte.
const waiting = new Map();
let sent = 0, unread = "", sessionId;
chromium.stdio[4].setEncoding("utf8").on("data", (text) => {
  const messages = (unread + text).split("\0");
  unread = messages.pop();
  for (const reply of messages.map((it) => JSON.parse(it))) waiting.get(reply.id)?.(reply);
});
const exited = once(chromium, "exit");

async function send(method, params = {}) {
  chromium.stdio[3].write(JSON.stringify({ id: ++sent, sessionId, method, params }) + "\0");
  const answer = new Promise((resolve) => waiting.set(sent, resolve));
  const { result, error } = await Promise.race([answer, exited]);
  assert(result, `${method}: ${error?.message ?? "Chromium has gone"}`);
  return result;
}

async function inPage(code, ...values) {
  const expression = `(${code})(...${JSON.stringify(values)})`;
  const reply = await send("Runtime.evaluate", { expression, awaitPromise: true, returnByValue: true });
  assert(!reply.exceptionDetails, reply.exceptionDetails?.exception?.description);
  return reply.result.value;
}

async function open(slug, scheme, isForced) {
  const features = [
    { name: "forced-colors", value: isForced ? "active" : "none" },
    { name: "prefers-color-scheme", value: scheme },
  ];
  await send("Emulation.setEmulatedMedia", { features });
  await send("Page.navigate", { url: "about:blank" });
  await send("Page.navigate", { url: `http://127.0.0.1:${PORT}/#${slug}` });
  while (!(await inPage(() => document.querySelector(".lights") !== null))) await sleep(50);
  assert.equal(await inPage(() => matchMedia("(forced-colors: active)").matches), isForced);
}

// Runs in the page. Names each light by the shape that's painted, and gives its contrast with the
// background just above it.
async function readLights(screenshot) {
  const bytes = Uint8Array.from(atob(screenshot), (it) => it.charCodeAt(0));
  const picture = await createImageBitmap(new Blob([bytes]));
  const canvas = new OffscreenCanvas(picture.width, picture.height).getContext("2d");
  canvas.drawImage(picture, 0, 0);
  const colorAt = (x, y) => canvas.getImageData(x * devicePixelRatio, y * devicePixelRatio, 1, 1).data;
  const linear = (it) => (it <= 10 ? it / 3295 : ((it / 255 + 0.055) / 1.055) ** 2.4);
  const luminance = ([r, g, b]) => 0.2126 * linear(r) + 0.7152 * linear(g) + 0.0722 * linear(b) + 0.05;

  return [...document.querySelectorAll(".lights")].map((row) =>
    [...row.children].map((light) => {
      const { left, bottom } = light.getBoundingClientRect();
      const at = (x, y) => colorAt(Math.round(left) + x, Math.round(bottom) - 7 + y);
      const [ground, ink] = [at(3.5, -2), at(3.5, 6.5)];
      const gap = (a, b) => Math.hypot(a[0] - b[0], a[1] - b[1], a[2] - b[2]);
      const isInked = (x, y) => gap(at(x, y), ink) < gap(at(x, y), ground);
      const isFilled = isInked(3.5, 5.3);
      const outline = !isInked(3.5, 0.5) ? "bar" : isInked(0.6, 0.6) ? "square" : "circle";
      const ratio = luminance(ink) / luminance(ground);
      return { shape: `${isFilled ? "filled" : "hollow"} ${outline}`, contrast: Math.max(ratio, 1 / ratio) };
    }),
  );
}

async function lightsIn(slug, scheme, isForced) {
  await open(slug, scheme, isForced);
  return inPage(readLights, (await send("Page.captureScreenshot")).data);
}

const shapes = (lights) => lights.map((row) => row.map((light) => light.shape));
const [drove, waited, parked, splashed] = ["filled circle", "hollow circle", "filled square", "filled bar"];

async function check(scheme) {
  const win = await lightsIn("route-town-1-RRLL.850", scheme, true);
  assert.deepEqual(shapes(win), [[drove, drove], [drove, waited], [drove, drove], [parked, parked]]);
  const splash = await lightsIn("route-town-1-RL.387", scheme, true);
  assert.deepEqual(shapes(splash), [[drove, drove], [splashed, drove]]);
}

try {
  const { targetId } = await send("Target.createTarget", { url: "about:blank" });
  ({ sessionId } = await send("Target.attachToTarget", { targetId, flatten: true }));
  const screen = { width: 1000, height: 900, deviceScaleFactor: 3, mobile: false };
  await send("Emulation.setDeviceMetricsOverride", screen);
  for (const scheme of ["light", "dark"]) await check(scheme);
} finally {
  chromium.kill();
  await exited;
  server.close();
  rmSync(profile, { recursive: true, force: true, maxRetries: 10 });
}
