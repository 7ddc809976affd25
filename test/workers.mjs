#!/usr/bin/env node
// Searches with the built page in Chromium, once with its worker, and once from a server that won't
// give out the worker's script. A page test can do neither, since it has no real workers. Then it
// searches the largest mission, which would be slow in a page test.
import assert from "node:assert/strict"
import { visit } from "./support/chromium.mjs"

// The first mission's shortlist, from site/src/reference.tests.
const expected = [
  "Novide 4.28", "Aldo 4.36", "Fenis 4.56", "Lumina 4.95", "Sabide 5.26", "Rosos 5.29",
  "Doreth 5.34", "Zepheth 5.37", "Aldeth 5.40", "Quillette 5.41", "Novyra 5.49",
]

// Notes the counts in each frame, sets the longest flight to `days` in the middle of the search, and
// answers once nothing is waiting.
async function watch({ next_frame, texts, slide }, days) {
  let replies = 0
  window.Worker = class extends Worker {
    constructor(...args) {
      super(...args)
      this.addEventListener("message", () => replies++)
    }
  }

  const frames = []
  async function until(is_done) {
    for (;;) {
      await next_frame()
      const counts = texts(".progress dd").map(Number)
      if (counts.length == 0) continue
      frames.push(counts)
      if (is_done(counts[2])) return
    }
  }

  await until(waiting => waiting < 480)
  slide(document.querySelector("#flight"), days)
  frames.length = 0
  await until(waiting => waiting == 0)

  const costs = texts(".results tbody strong")
  const rows = texts(".results .row-link").map((name, i) => `${name} ${costs[i]}`)
  return { replies, frames, rows }
}

for (const has_worker of [true, false]) {
  console.log(has_worker ? "With the worker" : "Without the worker")
  const { replies, frames, rows, requests } = await visit("days=720", watch, { given: 450, has_worker })
  assert.equal(replies > 0, has_worker, "a worker replies just if its script is served")
  assert.deepEqual(rows, expected)
  assert.deepEqual(frames.at(-1), [11, 469, 0])
  for (const counts of frames) assert.equal(counts[0] + counts[1] + counts[2], 480)
  const partway = new Set(frames.map(counts => counts[2]).filter(it => 0 < it && it < 480))
  assert.ok(partway.size >= 3, "the results are drawn as they come")

  // On a poor network each request is a long wait, so neither of the two searches may repeat one.
  for (const [path, count] of requests) assert.ok(count <= 2, `${path} was asked for ${count} times`)
}

console.log("With a window and a fastest pass")
const slow = await visit("goal=flyby&days=460&window=60&pass=2.0", watch, { given: 450 })
assert.ok(slow.replies > 0)
assert.deepEqual(slow.frames.at(-1), [11, 469, 0])
assert.deepEqual(slow.rows.slice(0, 3), ["Fenis 3.43", "Novide 3.46", "Aldo 3.50"])

console.log("The largest mission")
const query = "from=2028-01&to=2037-12&days=710&budget=4.5&stars=Novide"
const { frames, rows } = await visit(query, watch, { given: 720 })
assert.deepEqual(frames.at(-1), [11, 469, 0])
assert.equal(rows[0], "Fenis 3.90")
assert.ok(rows.includes("Novide 4.26"))
