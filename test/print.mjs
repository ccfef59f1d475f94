#!/usr/bin/env node
// Prints the built page to PDF, and fails if that takes over about three times as long as a plain
// table of as many rows and columns. A page test has the print styles, but can't print.
// To run it by hand: stet build && SITE=site/tmp/site test/print.mjs
import { spawn } from "node:child_process";
import { once } from "node:events";
import { existsSync, mkdtempSync, readFileSync, rmSync } from "node:fs";
import { createServer } from "node:http";
import { tmpdir } from "node:os";
import { join } from "node:path";
import { setTimeout as sleep } from "node:timers/promises";

// `figures` gives a precinct's six, from its number.
function madeUp(name, precincts, perHall, figures) {
  const lines = Array.from({ length: precincts }, (_, at) =>
    `P${at + 1},Hall ${Math.floor(at / perHall) + 1},A,${at + 1},${figures(at + 1)}`);
  const headings = "Precinct,Polling place,Ballot style,Scanner,Issued,Scanned,Spoiled,Provisional,Unused,Check-ins";
  return { name, rows: precincts + precincts / perHall, csv: [headings, ...lines].join("\n") };
}

// `rows` counts the halls' headings too. In Crowded, every precinct has a bar and a spike that are
// off the scale, and there are 4,000 hints. Its chart brings it to just about three times.
const counties = [
  { name: "Larkin", rows: 336, mostTimesPlain: 3 },
  { ...madeUp("Crowded", 400, 40, (number) => `1000,${number % 2 ? 700 : 500},5,5,390,605`), mostTimesPlain: 3.5 },
  { ...madeUp("Large", 2000, 4, (number) => `1000,${number % 10 ? 600 : 601},5,5,390,605`), mostTimesPlain: 3 },
];

function plainTable(rows) {
  const row = (at) => `<tr><td>P${at}</td>${"<td>600</td>".repeat(10)}</tr>`;
  const body = Array.from({ length: rows }, (_, at) => row(at)).join("");
  return `<!doctype html><table><thead><tr>${"<th>Figure</th>".repeat(11)}</thead>${body}</table>`;
}

const server = createServer((request, response) => {
  const [, rows] = request.url.match(/^\/plain\/(\d+)$/) ?? [];
  const file = join(process.env.SITE, request.url === "/" ? "index.html" : request.url);
  if (!rows && !existsSync(file)) return response.writeHead(404).end();
  response.setHeader("content-type", file.endsWith(".js") ? "text/javascript" : "text/html");
  response.end(rows ? plainTable(Number(rows)) : readFileSync(file));
}).listen(0, "127.0.0.1");
await once(server, "listening");

// Chromium is driven over a pipe, where each message is JSON that ends in a zero byte.
const profile = mkdtempSync(join(tmpdir(), "print-"));
const chromium = spawn(
  process.env.CHROME_PATH ?? process.env.CHROME ?? "chromium",
  ["--headless", "--no-sandbox", "--remote-debugging-pipe", `--user-data-dir=${profile}`],
  { stdio: ["ignore", "ignore", "ignore", "pipe", "pipe"], timeout: 600_000 },
);

const awaited = [];
let unread = "";
chromium.stdio[4].setEncoding("utf8").on("data", (text) => {
  const messages = (unread + text).split("\0");
  unread = messages.pop();
  for (const message of messages.map((it) => JSON.parse(it))) awaited[message.id]?.(message);
});

chromium.on("exit", () => awaited.forEach((settle) => settle({ error: { message: "Chromium quit" } })));

async function send(method, params = {}, sessionId) {
  const reply = await new Promise((settle) => {
    const id = awaited.push(settle) - 1;
    chromium.stdio[3].write(`${JSON.stringify({ id, method, params, sessionId })}\0`);
  });
  if (reply.error) throw new Error(`${method}: ${reply.error.message}`);
  return reply.result;
}

// Each tab has a browser context of its own, so it starts with nothing saved.
async function openTab(path) {
  const { browserContextId } = await send("Target.createBrowserContext");
  const url = `http://127.0.0.1:${server.address().port}${path}`;
  const { targetId } = await send("Target.createTarget", { url, browserContextId, width: 1280, height: 800 });
  const { sessionId } = await send("Target.attachToTarget", { targetId, flatten: true });

  // Runs an expression until it gives something, since the page may not be ready for it yet.
  async function until(expression) {
    for (let tries = 0; tries < 600; tries++) {
      const { result, exceptionDetails } = await send("Runtime.evaluate", { expression }, sessionId);
      if (!exceptionDetails && result.value) return;
      await sleep(100);
    }
    throw new Error(`this never came true: ${expression}`);
  }

  // It first lets the page finish whatever loading it set off.
  async function secondsToPrint() {
    await sleep(1000);
    const start = performance.now();
    const { stream } = await send("Page.printToPDF", { transferMode: "ReturnAsStream" }, sessionId);
    const seconds = (performance.now() - start) / 1000;
    await send("IO.close", { handle: stream }, sessionId);
    return seconds;
  }

  await until(`document.readyState === "complete" && !!document.querySelector("td")`);
  return { until, secondsToPrint, close: () => send("Target.disposeBrowserContext", { browserContextId }) };
}

async function beginCanvass(tab, { name, csv }) {
  const click = (label) => tab.until(`{
    const button = [...document.querySelectorAll("button, [role=menuitem]")]
      .find((it) => (it.ariaLabel ?? it.textContent.trim()) === "${label}" && !it.disabled);
    button.click();
    true
  }`);

  await click("More");
  await click("New canvass from a file…");
  await tab.until(`{
    const [picker, field] = ["[type=file]", "[autocomplete=off]"].map((it) => document.querySelector("dialog input" + it));
    const chosen = new DataTransfer();
    chosen.items.add(new File([${JSON.stringify(csv)}], "returns.csv", { type: "text/csv" }));
    picker.files = chosen.files;
    field.value = "${name}";
    picker.dispatchEvent(new Event("change", { bubbles: true }));
    field.dispatchEvent(new Event("input", { bubbles: true }));
  }`);
  await click("Erase the journal and begin");
  await tab.until(`document.title.includes("${name}") && !document.querySelector("dialog")`);
}

// A busy machine can slow either print, so the two take turns, and a slow pair is tried again.
async function isQuick(county) {
  for (let tries = 0; tries < 5; tries++) {
    const plain = await openTab(`/plain/${county.rows}`);
    const plainSeconds = await plain.secondsToPrint();
    await plain.close();

    const page = await openTab("/");
    if (county.csv) await beginCanvass(page, county);
    const seconds = await page.secondsToPrint();
    await page.close();

    console.log(`${county.name}: ${seconds.toFixed(1)} s, and a plain table ${plainSeconds.toFixed(1)} s`);
    if (seconds <= county.mostTimesPlain * plainSeconds) return true;
  }
  return false;
}

try {
  for (const county of counties) {
    if (!(await isQuick(county))) throw new Error(`${county.name} prints too slowly`);
  }
} finally {
  await Promise.all([once(chromium, "exit"), send("Browser.close").catch(() => {})]);
  server.close();
  rmSync(profile, { recursive: true, force: true, maxRetries: 5 });
}
