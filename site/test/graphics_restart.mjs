#!/usr/bin/env node
// Restarts Chromium's graphics process under the built page, which a page test can't do. The
// browser then restores the canvas blank, and the picture has to come back untouched.
import assert from "node:assert/strict";
import { spawn } from "node:child_process";
import { once } from "node:events";
import { mkdtempSync, readFileSync } from "node:fs";
import { rm } from "node:fs/promises";
import { createServer } from "node:http";
import { tmpdir } from "node:os";
import { extname, join } from "node:path";
import { setTimeout as sleep } from "node:timers/promises";

const types = { ".html": "text/html", ".js": "text/javascript", ".css": "text/css" };
const server = createServer((request, response) => {
  const path = new URL(request.url, "http://page").pathname.replace(/\/$/, "/index.html");
  try {
    const body = readFileSync(join(process.env.SITE, path));
    response.writeHead(200, { "content-type": types[extname(path)] ?? "text/plain" }).end(body);
  } catch {
    response.writeHead(404).end();
  }
}).listen(0, "127.0.0.1").unref();
await once(server, "listening");

// These flags have the graphics process draw the canvas, even on a machine with no GPU.
const profile = mkdtempSync(join(tmpdir(), "chimneys-"));
const chromium = spawn(
  process.env.CHROME_PATH ?? process.env.CHROME ?? "chromium",
  [
    // Chromium's sandbox won't start for root.
    ...(process.getuid() == 0 ? ["--no-sandbox"] : []),
    "--headless", "--remote-debugging-pipe", `--user-data-dir=${profile}`,
    "--window-size=1000,700", "--enable-gpu", "--use-gl=angle", "--use-angle=swiftshader",
    "--enable-unsafe-swiftshader", "--ignore-gpu-blocklist", "--enable-gpu-rasterization",
    "--disable-gpu-process-crash-limit",
  ],
  { stdio: ["ignore", "ignore", "ignore", "pipe", "pipe"], timeout: 240_000 },
);

const replies = new Map();
let unread = "";
chromium.stdio[4].setEncoding("utf8").on("data", text => {
  const messages = (unread + text).split("\0");
  unread = messages.pop();
  for (const message of messages.map(it => JSON.parse(it))) replies.get(message.id)?.(message);
});

let sessionId;
async function send(method, params = {}, session = sessionId) {
  const id = replies.size + 1;
  const reply = new Promise(resolve => replies.set(id, resolve));
  const message = { id, method, params, sessionId: session ?? undefined };
  chromium.stdio[3].write(JSON.stringify(message) + "\0");
  const { result, error } = await reply;
  assert.ifError(error ?? result.exceptionDetails);
  return result;
}

async function read(expression) {
  return (await send("Runtime.evaluate", { expression, returnByValue: true })).result.value;
}

async function until(what, condition) {
  for (let tries = 0; tries < 300; tries++) {
    if (await condition()) return;
    await sleep(200);
  }
  assert.fail(`Gave up waiting for ${what}.`);
}

const words = () => read(`document.body?.innerText ?? ""`);
const shows = text => until(`"${text}"`, async () => (await words()).includes(text));

// Drags between two squares of yard 1, whose map is 5 squares wide with 0.62 of one on each side.
async function drag(from, to) {
  const map = await read(`document.querySelector("#board").getBoundingClientRect().toJSON()`);
  for (const [type, name] of [["mousePressed", from], ["mouseMoved", to], ["mouseReleased", to]]) {
    const x = map.x + ("ABCDE".indexOf(name[0]) + 1.12) * map.width / 6.24;
    const y = map.y + (name[1] - 1 + 1.12) * map.width / 6.24;
    await send("Input.dispatchMouseEvent", { type, x, y, button: "left", clickCount: 1 });
  }
}

async function press(key) {
  for (const type of ["keyDown", "keyUp"]) await send("Input.dispatchKeyEvent", { type, key });
}

// This reads a copy, since Chromium takes a canvas that's read often away from the graphics process.
const picture = () => read(`{
  const pen = new OffscreenCanvas(100, 100).getContext("2d", { willReadFrequently: true });
  pen.drawImage(document.querySelector("#board"), 0, 0, 100, 100);
  [...pen.getImageData(0, 0, 100, 100).data];
}`);

async function expectToComeBack(what) {
  await sleep(500);
  const [before, said] = [await picture(), await words()];
  assert.ok(before.some(level => level > 0), `${what} is blank to begin with.`);
  await read(`{
    window.isRestored = false;
    document.querySelector("#board").oncontextrestored = () => window.isRestored = true;
  }`);
  await send("Browser.crashGpuProcess", {}, null);
  await until("the browser to restore the canvas", () => read("window.isRestored"));
  await until(`${what} to come back`, async () => String(await picture()) == String(before));
  assert.equal(await words(), said);
}

try {
  const url = `http://127.0.0.1:${server.address().port}/?yard=1`;
  const { targetId } = await send("Target.createTarget", { url });
  ({ sessionId } = await send("Target.attachToTarget", { targetId, flatten: true }));
  await shows("0 of 2 chimneys laid");
  await drag("B2", "B5");
  await shows("The 3 lies south from B2.");
  await expectToComeBack("the map");

  await press("p");
  await drag("C1", "C1");
  await drag("E4", "A4");
  await shows("1 struck out");
  await expectToComeBack("the pencil's note and arrows");

  await press("h");
  await shows("Rule them out");
  await expectToComeBack("the hint");

  await press("p");
  await drag("E4", "A4");
  await shows("Watch again");
  await expectToComeBack("the finale's last picture");

  await drag("B3", "D3");
  await expectToComeBack("the model as it was turned");
} finally {
  send("Browser.close", {}, null);
  await once(chromium, "close");

  // Chromium's helpers can go on writing there for a moment.
  const remove = () => rm(profile, { recursive: true }).then(() => true, () => false);
  await until("its profile to be removed", remove);
}
