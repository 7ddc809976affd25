#!/usr/bin/env node
// Searches with the built page in Chromium, once with its worker, and once from a server that won't
// give out the worker's script. A page test can do neither, since it has no real workers. Then it
// searches the largest mission, which would be slow in a page test.
import assert from "node:assert/strict"
import { spawn } from "node:child_process"
import { once } from "node:events"
import { mkdtemp, readFile, rm } from "node:fs/promises"
import { createServer } from "node:http"
import { tmpdir } from "node:os"
import { join } from "node:path"
import { json } from "node:stream/consumers"

// The first mission's shortlist, from site/src/reference.tests.
const expected = [
  "Novide 4.28", "Aldo 4.36", "Fenis 4.56", "Lumina 4.95", "Sabide 5.26", "Rosos 5.29",
  "Doreth 5.34", "Zepheth 5.37", "Aldeth 5.40", "Quillette 5.41", "Novyra 5.49",
]

// This runs in the page, ahead of its own script. It notes the counts in each frame, sets the
// longest flight to `days` in the middle of the search, and reports once nothing is waiting.
async function watch(days) {
  let replies = 0
  window.Worker = class extends Worker {
    constructor(...args) {
      super(...args)
      this.addEventListener("message", () => replies++)
    }
  }

  const texts = selector => [...document.querySelectorAll(selector)].map(it => it.textContent)
  const frames = []
  async function until(is_done) {
    for (;;) {
      await new Promise(requestAnimationFrame)
      const counts = texts(".progress dd").map(Number)
      if (counts.length == 0) continue
      frames.push(counts)
      if (is_done(counts[2])) return
    }
  }

  await until(waiting => waiting < 480)
  const slider = document.querySelector("#flight")
  slider.value = days
  slider.dispatchEvent(new Event("input", { bubbles: true }))
  frames.length = 0
  await until(waiting => waiting == 0)

  const costs = texts(".results tbody strong")
  const rows = texts(".results .row-link").map((name, i) => `${name} ${costs[i]}`)

  // A page test can't see whether a key was kept from the browser.
  const taken = []
  for (const control of document.querySelectorAll("button, input, select, [tabindex]")) {
    for (const held of ["shiftKey", "altKey", "ctrlKey", "metaKey"]) {
      for (const key of ["ArrowLeft", "ArrowRight", "ArrowUp", "ArrowDown"]) {
        const press = new KeyboardEvent("keydown", { key, [held]: true, bubbles: true, cancelable: true })
        if (!control.dispatchEvent(press)) taken.push(held)
      }
    }
  }

  await fetch("/report", { method: "POST", body: JSON.stringify({ replies, frames, rows, taken }) })
}

async function search({ has_worker, query, days }) {
  const reported = Promise.withResolvers()
  const requests = new Map()
  const server = createServer(async (request, response) => {
    const send = (status, type, body) =>
      response.writeHead(status, { "content-type": type }).end(body)
    const path = new URL(request.url, "http://127.0.0.1").pathname
    requests.set(path, (requests.get(path) ?? 0) + 1)
    if (path == "/report") {
      reported.resolve({ ...await json(request), requests })
      send(200, "text/plain", "")
    } else if (path == "/") {
      const page = await readFile(join(process.env.SITE, "index.html"), "utf8")
      send(200, "text/html", page.replace("</title>", `</title><script src="/watch.js"></script>`))
    } else if (path == "/watch.js") {
      send(200, "text/javascript", `(${watch})(${days})`)
    } else if (path.startsWith("/assets/") && (has_worker || !path.includes("worker"))) {
      send(200, "text/javascript", await readFile(join(process.env.SITE, path)))
    } else {
      send(404, "text/plain", "")
    }
  })

  await once(server.listen(0, "127.0.0.1"), "listening")
  const profile = await mkdtemp(join(tmpdir(), "asteroids-"))
  const browser = spawn(process.env.CHROME_PATH ?? "chromium", [
    "--headless",
    "--disable-background-networking",
    `--user-data-dir=${profile}`,
    ...(process.env.STET_NO_BROWSER_SANDBOX == "1" ? ["--no-sandbox"] : []),
    `http://127.0.0.1:${server.address().port}/?${query}`,
  ], { stdio: "ignore", timeout: 240_000 })

  // The timeout ends Chromium, so this also covers a search that never finishes.
  const ended = once(browser, "exit").then(() => reported.reject(new Error("no report came")))
  try {
    return await Promise.race([reported.promise, ended])
  } finally {
    browser.kill()
    await ended
    server.close()
    await rm(profile, { recursive: true, maxRetries: 10 })
  }
}

for (const has_worker of [true, false]) {
  console.log(has_worker ? "With the worker" : "Without the worker")
  const { replies, frames, rows, taken, requests } = await search({ has_worker, query: "days=720", days: 450 })
  assert.equal(replies > 0, has_worker, "a worker replies just if its script is served")
  assert.deepEqual(rows, expected)
  assert.deepEqual(frames.at(-1), [11, 469, 0])
  for (const counts of frames) assert.equal(counts[0] + counts[1] + counts[2], 480)
  const partway = new Set(frames.map(counts => counts[2]).filter(it => 0 < it && it < 480))
  assert.ok(partway.size >= 3, "the results are drawn as they come")
  assert.deepEqual([...new Set(taken)], ["shiftKey"], "Alt, Ctrl and Meta leave an arrow to the browser")

  // On a poor network each request is a long wait, so neither of the two searches may repeat one.
  for (const [path, count] of requests) assert.ok(count <= 2, `${path} was asked for ${count} times`)
}

console.log("The largest mission")
const query = "from=2028-01&to=2037-12&days=710&budget=4.5&stars=Novide"
const { frames, rows } = await search({ has_worker: true, query, days: 720 })
assert.deepEqual(frames.at(-1), [11, 469, 0])
assert.equal(rows[0], "Fenis 3.90")
assert.ok(rows.includes("Novide 4.26"))
