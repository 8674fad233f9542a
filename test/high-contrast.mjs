#!/usr/bin/env node
// Looks at the built page with forced colors, on a light and a dark background. A page test can't
// turn those on, so this drives Chromium itself, and judges the pixels of its screenshots.
import assert from "node:assert/strict";
import { spawn } from "node:child_process";
import { once } from "node:events";
import { mkdtempSync, readFileSync, rmSync } from "node:fs";
import { createServer } from "node:http";
import { tmpdir } from "node:os";
import { extname, join } from "node:path";
import { setTimeout as sleep } from "node:timers/promises";

const { SITE, CHROME, CHROME_PATH } = process.env;
const types = { ".html": "text/html", ".js": "text/javascript", ".svg": "image/svg+xml" };

const server = createServer((request, response) => {
  const { pathname } = new URL(request.url, "http://127.0.0.1");
  const file = join(SITE, pathname === "/" ? "index.html" : pathname);
  try {
    const body = readFileSync(file);
    response.writeHead(200, { "content-type": types[extname(file)] ?? "text/plain" }).end(body);
  } catch {
    response.writeHead(404).end();
  }
}).listen(0, "127.0.0.1");
await once(server, "listening");

// Chromium refuses to start its sandbox as root.
const profile = mkdtempSync(join(tmpdir(), "high-contrast-"));
const flags = ["--headless", "--remote-debugging-pipe", `--user-data-dir=${profile}`];
if (process.getuid() === 0) flags.push("--no-sandbox");
const chromium = spawn(CHROME_PATH || CHROME || "chromium", flags, {
  stdio: ["ignore", "ignore", "pipe", "pipe", "pipe"],
  timeout: 120_000,
});

// Its helpers share its standard error, so "close" comes once the last has let go of the profile.
chromium.stderr.resume();
const exited = once(chromium, "close");

// The DevTools protocol, in which each message is JSON that ends with a zero byte.
const waiting = new Map();
let sent = 0, unread = "", sessionId;
chromium.stdio[4].setEncoding("utf8").on("data", (text) => {
  const messages = (unread + text).split("\0");
  unread = messages.pop();
  for (const reply of messages.map((it) => JSON.parse(it))) waiting.get(reply.id)?.(reply);
});

async function send(method, params = {}) {
  chromium.stdio[3].write(JSON.stringify({ id: ++sent, sessionId, method, params }) + "\0");
  const answer = new Promise((resolve) => waiting.set(sent, resolve));
  const { result, error } = await Promise.race([answer, exited]);
  assert(result, `${method}: ${error?.message ?? "Chromium has gone"}`);
  return result;
}

async function inPage(code, ...values) {
  const expression = `(${code})(...${JSON.stringify(values)})`;
  const reply = await send("Runtime.evaluate", { expression, awaitPromise: true, returnByValue: true });
  assert(!reply.exceptionDetails, reply.exceptionDetails?.exception?.description);
  return reply.result.value;
}

async function waitFor(selector) {
  while (await inPage((it) => document.querySelector(it) === null, selector)) await sleep(50);
}

// Each page gets a new tab, which all later messages go to.
async function open(slug, scheme, isForced) {
  if (sessionId) await send("Page.close");
  sessionId = undefined;
  const { targetId } = await send("Target.createTarget", { url: "about:blank" });
  ({ sessionId } = await send("Target.attachToTarget", { targetId, flatten: true }));
  const screen = { width: 1000, height: 900, deviceScaleFactor: 3, mobile: false };
  await send("Emulation.setDeviceMetricsOverride", screen);
  const features = [
    { name: "forced-colors", value: isForced ? "active" : "none" },
    { name: "prefers-color-scheme", value: scheme },
  ];
  await send("Emulation.setEmulatedMedia", { features });
  await send("Page.navigate", { url: `http://127.0.0.1:${server.address().port}/#${slug}` });
  await waitFor(".lights");
  assert.equal(await inPage(() => matchMedia("(forced-colors: active)").matches), isForced);
}

// Runs in the page. Names each light by the shape that's painted, and gives its contrast with the
// background just above it.
async function readLights(screenshot) {
  const bytes = Uint8Array.from(atob(screenshot), (it) => it.charCodeAt(0));
  const picture = await createImageBitmap(new Blob([bytes]));
  const canvas = new OffscreenCanvas(picture.width, picture.height).getContext("2d");
  canvas.drawImage(picture, 0, 0);
  const colorAt = (x, y) => canvas.getImageData(x * devicePixelRatio, y * devicePixelRatio, 1, 1).data;
  const linear = (it) => (it <= 10 ? it / 3295 : ((it / 255 + 0.055) / 1.055) ** 2.4);
  const luminance = ([r, g, b]) => 0.2126 * linear(r) + 0.7152 * linear(g) + 0.0722 * linear(b) + 0.05;

  return [...document.querySelectorAll(".lights")].map((row) =>
    [...row.children].map((light) => {
      const { left, bottom } = light.getBoundingClientRect();
      const at = (x, y) => colorAt(Math.round(left) + x, Math.round(bottom) - 7 + y);
      const [ground, ink] = [at(3.5, -2), at(3.5, 6.5)];
      const gap = (a, b) => Math.hypot(a[0] - b[0], a[1] - b[1], a[2] - b[2]);
      const isInked = (x, y) => gap(at(x, y), ink) < gap(at(x, y), ground);
      const isFilled = isInked(3.5, 5.3);
      const outline = !isInked(3.5, 0.5) ? "bar" : isInked(0.6, 0.6) ? "square" : "circle";
      const ratio = luminance(ink) / luminance(ground);
      const shape = `${isFilled ? "filled" : "hollow"} ${outline}`;
      return { reaction: light.classList[0], shape, contrast: Math.max(ratio, 1 / ratio) };
    }),
  );
}

async function lightsIn(slug, scheme, isForced) {
  await open(slug, scheme, isForced);
  return inPage(readLights, (await send("Page.captureScreenshot")).data);
}

const shapes = (lights) => lights.map((row) => row.map((light) => light.shape));
const [drove, waited, parked, splashed] = ["filled circle", "hollow circle", "filled square", "filled bar"];

async function checkLittleEcho(scheme) {
  const win = await lightsIn("route-town-1-RRLL.850", scheme, true);
  assert.deepEqual(shapes(win), [[drove, drove], [drove, waited], [drove, drove], [parked, parked]]);
  const splash = await lightsIn("route-town-1-RL.387", scheme, true);
  assert.deepEqual(shapes(splash), [[drove, drove], [splashed, drove]]);
}

// Between them, these have five cars, and every kind of light.
const routes = ["route-city-77-RSRSL.419", "route-town-11-RRLRSLLSLSRLLRRSLRL.278", "route-town-1-RL.387"];

// A car that parked earlier has a faint light, which mustn't be taken for one that parks now.
const looks = { drove, waited, parked, splashed, finished: parked };

async function checkEveryLight(scheme) {
  const seen = new Set();
  for (const slug of routes) {
    const ordinary = await lightsIn(slug, scheme, false);
    const forced = await lightsIn(slug, scheme, true);
    assert.deepEqual(shapes(forced), shapes(ordinary), `${slug} looks different on ${scheme}`);
    for (const { reaction, shape, contrast } of forced.flat()) {
      seen.add(reaction);
      const isClear = reaction === "finished" ? contrast > 1.5 && contrast < 3 : contrast >= 7;
      assert(shape === looks[reaction] && isClear, `${reaction} is a ${shape}, at ${contrast} to 1`);
    }
  }

  assert.deepEqual(seen, new Set(Object.keys(looks)));
}

// A hint also marks its button by a background alone.
async function checkHint(scheme) {
  await open("route-town-1-RR.393", scheme, true);
  const clip = await inPage(() => document.querySelector(".turns").getBoundingClientRect().toJSON());
  const picture = async () => (await send("Page.captureScreenshot", { clip: { ...clip, scale: 1 } })).data;
  const before = await picture();
  await inPage(() => document.querySelector(".tools button:last-child").click());
  await waitFor("button.hinted");
  assert((await picture()) !== before, `the hinted button isn't marked on ${scheme}`);
}

try {
  for (const scheme of ["light", "dark"]) {
    await checkEveryLight(scheme);
    await checkLittleEcho(scheme);
    await checkHint(scheme);
  }
} finally {
  chromium.kill();
  await exited;
  server.close();
  rmSync(profile, { recursive: true, force: true });
}
