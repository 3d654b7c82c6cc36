#!/usr/bin/env node
// Times the built site in Chromium, with 2,000 varied breakfasts at faint luck. Each figure is the
// best of three tries, so that a busy machine doesn't fail it.
import { spawn } from "node:child_process";
import { once } from "node:events";
import fs from "node:fs";
import http from "node:http";
import os from "node:os";
import path from "node:path";

const openLimit = 2000;
const dropLimit = 100;

let seed = 1;
const below = (count) => (seed = (seed * 48271) % 2147483647) % count;

function breakfast() {
  const suspects = 1 + below(6), shares = [0, 0, 0, 0, 0, 0];
  for (let percent = 0; percent < 100; percent++) shares[below(suspects)]++;
  const falls = Array.from({ length: 30 + below(7) }, () => below(2 * suspects));
  return { seen: { luck: "faint", falls }, unlucky: "bea", bet: { shares }, is_practice: false };
}

const breakfasts = Array.from({ length: 2000 }, breakfast);

// The evidence in these averages exactly 16.5%, which is the slowest kind of average to settle. Each
// six with the same falls add up to 100%, and the last 200 have 37.5% or 12.5%.
const allOn = (slice) => ({ shares: [0, 1, 2, 3, 4, 5].map((it) => (it === slice ? 100 : 0)) });
const onAHalf = breakfasts.map((it, n) => n < 1800
  ? { ...breakfasts[n % 300], bet: allOn(Math.floor(n / 300)) }
  : { ...it, seen: { luck: "sneaky", falls: [2] }, bet: allOn(n < 1820 ? 1 : 0) });

const round = (is_practice) => ({ unlucky: "bea", seen: { luck: "faint", falls: [] }, is_practice });

const types = { ".html": "text/html", ".js": "text/javascript", ".css": "text/css" };
const server = http.createServer((request, response) => {
  let file = path.join(process.env.SITE, new URL(request.url, "http://site").pathname);
  if (!fs.statSync(file, { throwIfNoEntry: false })?.isFile()) {
    file = path.join(process.env.SITE, "index.html");
  }
  response.setHeader("content-type", types[path.extname(file)] ?? "image/svg+xml");
  response.end(fs.readFileSync(file));
}).listen(0, "127.0.0.1");

// Root can't have Chromium's sandbox.
const profile = fs.mkdtempSync(path.join(os.tmpdir(), "toast-"));
const flags = ["--headless", "--remote-debugging-port=0", `--user-data-dir=${profile}`];
if (process.getuid?.() === 0) flags.push("--no-sandbox");
const chromium = spawn(process.env.CHROME_PATH ?? "chromium", [...flags, "about:blank"]);
process.on("exit", () => chromium.kill());
setTimeout(() => { throw new Error("this took over five minutes"); }, 300_000).unref();

const port = await new Promise((resolve) => chromium.stderr.on("data", (text) => {
  const found = /ws:\/\/127\.0\.0\.1:(\d+)/.exec(text);
  if (found) resolve(found[1]);
}));
const tab = await (await fetch(`http://127.0.0.1:${port}/json/new`, { method: "PUT" })).json();
const socket = new WebSocket(tab.webSocketDebuggerUrl);
await once(socket, "open");

// Only one call is made at a time, so the next message is its answer.
async function send(method, params) {
  socket.send(JSON.stringify({ id: 1, method, params }));
  const answer = JSON.parse((await once(socket, "message"))[0].data);
  if (answer.error || answer.result.exceptionDetails) throw new Error(JSON.stringify(answer));
  return answer.result;
}

async function inPage(code) {
  const expression = `(async () => { ${code} })()`;
  return (await send("Runtime.evaluate", { expression, awaitPromise: true })).result.value;
}

const painted = "await new Promise((done) => requestAnimationFrame(() => setTimeout(done)));";
const shows = (selector) =>
  `while (!document.querySelector("${selector}")) await new Promise((done) => setTimeout(done));`;

async function open(address, selector) {
  await send("Page.navigate", { url: `http://127.0.0.1:${server.address().port}${address}` });
  return inPage(`${shows(selector)} ${painted} return performance.now();`);
}

const save = (game) => inPage(`localStorage.game = ${JSON.stringify(JSON.stringify(game))};`);

// This is the first drop after a load, which is the likeliest to be slow.
async function drop(is_practice) {
  await save({ breakfasts, round: round(is_practice) });
  await open("/", ".plate");
  return inPage(`const start = performance.now();
    document.querySelector(".bea .plate").click();
    ${shows(".bea .tally .mark")} ${painted} return performance.now() - start;`);
}

// Every crumb has gone on Bea, so the cat bets it all on her.
async function copy() {
  const seen = { luck: "faint", falls: Array(36).fill(2) };
  await save({ breakfasts, round: { ...round(true), seen } });
  await open("/", ".plate");
  return inPage(`document.querySelector("#main-button").click(); ${shows(".slider")} ${painted}
    const buttons = [...document.querySelectorAll("button")], start = performance.now();
    buttons.find((button) => button.textContent === "Copy the cat").click();
    ${shows(".bea .slider.full")} ${painted} return performance.now() - start;`);
}

async function check(name, limit, measure) {
  const best = Math.min(await measure(), await measure(), await measure());
  console.log(`${name}: ${best.toFixed(0)} ms, where the limit is ${limit}`);
  if (best > limit) process.exitCode = 1;
}

await open("/help", ".par");
await save({ breakfasts });
await check("the table", openLimit, () => open("/", ".lesson"));
await check("the charts", openLimit, () => open("/charts", ".trend"));
await check("a replay", openLimit, () => open("/breakfasts/2000", ".account"));
await check("the help", openLimit, () => open("/help", ".par"));
await save({ breakfasts: onAHalf });
await check("the charts, on a half", openLimit, () => open("/charts", ".trend"));
const evidence = await inPage(`return document.querySelectorAll("dt + dd")[1].textContent;`);
if (evidence !== "17%") throw new Error(`16.5% is shown as ${evidence}`);
await check("a drop", dropLimit, () => drop(false));
await check("a drop with advice", dropLimit, () => drop(true));
await check("a copy of the cat's bet", dropLimit, copy);

socket.close();
server.close();
chromium.kill();

// Its helpers write to the profile after it exits, and "close" waits for them too.
await once(chromium, "close");
await fs.promises.rm(profile, { recursive: true, force: true, maxRetries: 10 });
process.exit();
