#!/usr/bin/env node
// Times the first Balance in a newly started Chromium, on this page and on an earlier revision's, in
// turns. It fails if this one takes longer on average, or sets other pulls. Single runs vary a lot,
// so a small gap either way means little.
//
//     slow/first_balance.mjs [REVISION [BACKUP...]]
//
// Run it from the project's top. With no backup, it draws 40 engineers and 2,000 sites.
import { execFileSync, spawn } from "node:child_process";
import { once } from "node:events";
import fs from "node:fs";
import http from "node:http";
import os from "node:os";
import path from "node:path";
import { setTimeout as sleep } from "node:timers/promises";

const rounds = 10;

// Balance mustn't be slower than it was at the default revision.
const [revision = "4dc1881", ...backups] = process.argv.slice(2);
const scratch = fs.mkdtempSync(path.join(os.tmpdir(), "first-balance-"));

function drawBackup() {
  let state = 1;
  const below = limit => (state = (state * 48271) % 2147483647) % limit;
  const spot = () => ({ east: below(241), north: below(161) });
  const kinds = ["Lathe", "Mill", "Press", "Laser", "Grinder"];
  const engineers = Array.from({ length: 40 }, (_, id) => ({
    id, name: `Engineer ${id}`, home: spot(), training: kinds.filter(() => below(5) < 3),
    capacity: 1000 + 500 * below(2), color: id % 10, pull: 0,
  }));
  const sites = Array.from({ length: 2000 }, (_, id) => ({
    id, name: `Site ${id}`, spot: spot(), machines: [kinds[below(5)]], visit_hours: 5 + below(28),
    relationship: { engineer_id: below(40), years: below(20), is_pinned: false },
  }));
  const file = path.join(scratch, "drawn.json");
  fs.writeFileSync(file, JSON.stringify({ region: { engineers, sites }, plans: [] }));
  return file;
}

// Builds a project's page, and returns the address that it's served at until this script ends.
async function serve(project) {
  execFileSync("stet", ["build", "--quiet"], { cwd: project, stdio: "inherit" });
  const server = http.createServer(({ url }, response) => {
    const file = path.join(project, "site/tmp/site", url === "/" ? "index.html" : url);
    const type = file.endsWith(".js") ? "text/javascript" : "text/html";
    fs.readFile(file, (error, body) =>
      response.writeHead(error ? 404 : 200, { "content-type": type }).end(body));
  });
  await once(server.listen(0, "127.0.0.1").unref(), "listening");
  return `http://127.0.0.1:${server.address().port}/`;
}

// Gives `steps` a function that sends a DevTools command to a tab in a new browser.
async function withNewTab(steps) {
  const flags = ["--headless", "--remote-debugging-pipe", "--window-size=1440,1000"];
  flags.push(`--user-data-dir=${fs.mkdtempSync(path.join(scratch, "browser-"))}`);
  if (process.getuid() === 0) flags.push("--no-sandbox");
  const browser = spawn(process.env.CHROME_PATH ?? "chromium", flags, {
    stdio: ["ignore", "ignore", "ignore", "pipe", "pipe"], timeout: 180_000,
  });
  const exited = once(browser, "exit");
  let lastId = 0, unread = "", sessionId;
  browser.stdio[4].setEncoding("utf8").on("data", text => {
    const messages = (unread + text).split("\0");
    unread = messages.pop();
    for (const { id, result } of messages.map(it => JSON.parse(it))) browser.emit(`reply ${id}`, result);
  });
  const send = async (method, params) => {
    browser.stdio[3].write(JSON.stringify({ id: ++lastId, method, params, sessionId }) + "\0");
    return (await once(browser, `reply ${lastId}`))[0];
  };
  const { targetId } = await send("Target.createTarget", { url: "about:blank" });
  ({ sessionId } = await send("Target.attachToTarget", { targetId, flatten: true }));
  const outcome = await Promise.race([steps(send), exited]);
  if (browser.exitCode !== null || browser.killed) throw new Error("The browser stopped early.");
  browser.kill();
  await exited;
  return outcome;
}

// Imports the backup, reloads, and times Balance from the press until the page has drawn again.
async function firstBalance(send, url, backup) {
  const run = async expression =>
    (await send("Runtime.evaluate", { expression, awaitPromise: true }))?.result;
  const waitFor = async expression => {
    while (!(await run(`!!(${expression})`))?.value) await sleep(100);
    await sleep(500);
    return run(expression);
  };
  const button = label => `[...document.querySelectorAll("button, [role=menuitem]")]
    .find(it => (it.ariaLabel ?? it.textContent).trim() === "${label}")`;

  await send("Page.navigate", { url });
  for (const label of ["Files", "Import sites or a backup…"]) {
    await waitFor(button(label));
    await run(`${button(label)}.click()`);
  }
  const { objectId } = await waitFor(`document.querySelector("input[type=file]")`);
  await send("DOM.setFileInputFiles", { objectId, files: [path.resolve(backup)] });
  await waitFor(`document.body.textContent.includes("Restored the backup.")`);
  await send("Page.reload");
  await waitFor(`!document.querySelector(".toast") && ${button("Balance")}`);

  const seconds = await run(`new Promise(resolve => {
    const start = performance.now();
    ${button("Balance")}.click();
    requestAnimationFrame(() => setTimeout(() => resolve((performance.now() - start) / 1000)));
  })`);
  await sleep(2500); // The sliders glide to their pulls.
  const pulls = await run(`[...document.querySelectorAll(".pull-row input")].map(it => it.value).join()`);
  return { seconds: seconds.value, pulls: pulls.value };
}

try {
  const earlier = path.join(scratch, "earlier");
  execFileSync("git", ["clone", "--quiet", ".", earlier]);
  execFileSync("git", ["checkout", "--quiet", revision], { cwd: earlier });
  const urls = [await serve(earlier), await serve(".")];
  for (const backup of backups.length > 0 ? backups : [drawBackup()]) {
    const runs = [[], []];
    for (let round = 0; round < rounds; round++) {
      for (const i of round % 2 === 0 ? [0, 1] : [1, 0]) {
        runs[i].push(await withNewTab(send => firstBalance(send, urls[i], backup)));
      }
    }
    const [before, now] = runs.map(all => all.reduce((sum, it) => sum + it.seconds, 0) / rounds);
    const pulls = new Set(runs.flat().map(it => it.pulls));
    console.log(`${path.basename(backup)}: ${now.toFixed(2)} s now, ${before.toFixed(2)} s at ${revision}`);
    console.log(`  pulls: ${[...pulls].join("\n  or: ")}`);
    if (now > before || pulls.size > 1) process.exitCode = 1;
  }
  console.log(process.exitCode ? "FAILED: Balance is slower, or sets other pulls." : "passed");
} finally {
  fs.rmSync(scratch, { recursive: true, force: true, maxRetries: 5 });
}
