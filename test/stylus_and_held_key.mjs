#!/usr/bin/env node
// A stylus takes over from a hand that has landed on a handle or on the paper, and a held key moves
// the selection in one step of undo. A page test has no stylus and no key that repeats, so this
// drives the built site in Chromium, through its DevTools pipe.
import assert from "node:assert/strict";
import { spawn } from "node:child_process";
import { once } from "node:events";
import { mkdtemp, readFile, rm } from "node:fs/promises";
import { createServer } from "node:http";
import { tmpdir } from "node:os";
import { extname, join } from "node:path";
import { setTimeout as sleep } from "node:timers/promises";

const types = { ".html": "text/html", ".js": "text/javascript", ".css": "text/css" };
const server = createServer(async (request, response) => {
  const file = join(process.env.SITE, request.url === "/" ? "index.html" : request.url);
  const body = await readFile(file).catch(() => null);
  response.writeHead(body ? 200 : 404, { "content-type": types[extname(file)] ?? "" }).end(body);
});
await once(server.listen(0, "127.0.0.1"), "listening");

const profile = await mkdtemp(join(tmpdir(), "stylus-"));
const chromium = spawn(
  process.env.CHROME_PATH || "chromium",
  [
    "--headless",
    "--remote-debugging-pipe",
    "--force-prefers-reduced-motion",
    `--user-data-dir=${profile}`,
    ...(process.getuid() === 0 ? ["--no-sandbox"] : []), // It won't start as root with one.
  ],
  { stdio: ["ignore", "ignore", "ignore", "pipe", "pipe"], timeout: 120_000 },
);

const waiting = new Map();
let unread = "", lastId = 0, sessionId;
chromium.stdio[4].setEncoding("utf8").on("data", (text) => {
  const messages = (unread + text).split("\0");
  unread = messages.pop();
  for (const message of messages.map((it) => JSON.parse(it))) waiting.get(message.id)?.(message);
});

const exited = once(chromium, "exit");

async function send(method, params = {}) {
  const id = ++lastId;
  chromium.stdio[3].write(JSON.stringify({ id, method, params, sessionId }) + "\0");
  const reply = await Promise.race([new Promise((resolve) => waiting.set(id, resolve)), exited]);
  assert(reply.result, `${method}: ${reply.error?.message ?? "Chromium has gone"}`);
  return reply.result;
}

// Calls a function in the page, once that has drawn what the latest input did.
async function read(look) {
  const frame = "new Promise(requestAnimationFrame)";
  const expression = `${frame}.then(() => ${frame}).then(${look})`;
  const reply = await send("Runtime.evaluate", { expression, awaitPromise: true, returnByValue: true });
  return reply.result.value;
}

const legend = () => read(() => [...document.querySelectorAll(".legend li")].map((it) => it.textContent));
const strokes = () => read(() => [...document.querySelectorAll(".stroke")].map((it) => it.getAttribute("d")));
const traceCount = () => read(() => document.querySelectorAll(".trace").length);

// These two are positions in the window.
const handle = () => read(() => {
  const { x, y, width, height } = document.querySelector(".handle").getBoundingClientRect();
  return { x: x + width / 2, y: y + height / 2 };
});

async function onPaper(x, y) {
  const corner = await read(() => document.querySelector("#paper").getBoundingClientRect().toJSON());
  return { x: corner.x + x, y: corner.y + y };
}

async function slide(pointerType, from, across, down) {
  const to = { x: from.x + across, y: from.y + down };
  for (const [type, at, buttons] of [["mousePressed", from, 1], ["mouseMoved", to, 1], ["mouseReleased", to, 0]]) {
    await send("Input.dispatchMouseEvent", { type, ...at, pointerType, button: "left", buttons });
  }
}

async function restFinger(from, across) {
  await send("Input.dispatchTouchEvent", { type: "touchStart", touchPoints: [from] });
  await send("Input.dispatchTouchEvent", { type: "touchMove", touchPoints: [{ ...from, x: from.x + across }] });
}

const liftFinger = () => send("Input.dispatchTouchEvent", { type: "touchEnd", touchPoints: [] });

async function holdKey(key, times = 1, modifiers = 0) {
  for (let n = 0; n < times; n++) {
    await send("Input.dispatchKeyEvent", { type: "keyDown", key, modifiers, autoRepeat: n > 0 });
  }
  await send("Input.dispatchKeyEvent", { type: "keyUp", key, modifiers });
}

const undo = () => holdKey("z", 1, 2);

const plumb = (x) => `M${x},300 ${x},500`;

async function openThreeLegs() {
  sessionId = undefined;
  const { browserContextId } = await send("Target.createBrowserContext");
  const { targetId } = await send("Target.createTarget", { url: "about:blank", browserContextId });
  ({ sessionId } = await send("Target.attachToTarget", { targetId, flatten: true }));
  await send("Emulation.setDeviceMetricsOverride", { width: 1280, height: 800, deviceScaleFactor: 1, mobile: false });
  await send("Page.enable");
  await send("Page.addScriptToEvaluateOnNewDocument", {
    source: `localStorage.setItem("sketch", '{"sketch": {"strokes": []}}')`,
  });
  await send("Page.navigate", { url: `http://127.0.0.1:${server.address().port}/` });
  while (!(await read(() => document.querySelector("#paper") !== null))) await sleep(50);
  for (const x of [300, 400, 500]) await slide("mouse", await onPaper(x, 300), 0, 200);
  assert.deepEqual(await strokes(), [300, 400, 500].map(plumb));
}

async function drawsThoughAFingerHasAHandle() {
  await openThreeLegs();
  await restFinger(await handle(), 100);
  assert.notEqual((await strokes())[0], plumb(300));

  await slide("pen", await onPaper(700, 300), 0, 200);
  for (const step of [() => {}, liftFinger]) {
    await step();
    assert.deepEqual(await strokes(), [300, 400, 500, 700].map(plumb));
    assert.deepEqual(await legend(), ["Upright 4 strokes"]);
  }
}

async function dragsThoughAFingerIsOnThePaper() {
  await openThreeLegs();
  await restFinger(await onPaper(800, 500), 50);
  assert.equal(await traceCount(), 1);

  await slide("pen", await handle(), 300, 0);
  for (const step of [() => {}, liftFinger]) {
    await step();
    const [x, y] = (await strokes())[0].slice(1).split(/[, ]/).map(Number);
    assert(Math.hypot(x - 369, y - 328) < 3, `the first leg's top is at ${x},${y}`);
    assert.deepEqual(await legend(), ["Upright 3 strokes"]);
    assert.equal(await traceCount(), 0);
  }
}

async function movesALegThoughAFingerIsDraggingIt() {
  await openThreeLegs();
  await holdKey("s");
  await slide("pen", await onPaper(500, 400), 0, 0);
  await restFinger(await onPaper(500, 350), 200);
  assert.deepEqual(await strokes(), [300, 400, 700].map(plumb));

  await slide("pen", await onPaper(500, 400), 60, 0);
  for (const step of [() => {}, liftFinger]) {
    await step();
    assert.deepEqual(await strokes(), [300, 400, 560].map(plumb));
  }
}

async function undoesAHeldKeyInOneStep() {
  await openThreeLegs();
  await holdKey("s");
  await slide("pen", await onPaper(500, 400), 0, 0);
  await holdKey("ArrowRight", 2);
  await holdKey("ArrowRight", 5);
  for (const x of [507, 502, 500]) {
    assert.deepEqual(await strokes(), [300, 400, x].map(plumb));
    await undo();
  }
}

try {
  await drawsThoughAFingerHasAHandle();
  await dragsThoughAFingerIsOnThePaper();
  await movesALegThoughAFingerIsDraggingIt();
  await undoesAHeldKeyInOneStep();
} finally {
  chromium.kill();
  await exited;
  server.close();
  await rm(profile, { recursive: true, maxRetries: 10 });
}
