#!/usr/bin/env node
// Over ten years a cell is smaller than a pixel. These asteroids have just one or two that fit.
import assert from "node:assert/strict"
import { see_charts, sides } from "./support/charts.mjs"

const scenes = [[1440, 900], [1366, 650]]
  .flatMap(([width, height]) => sides.map(side => ({ width, height, side })))

for (const [query, cheapest, count] of [
  ["days=720&budget=3.90&show=Fenis", "29 Jun 2035, 18 Jun 2037, 3.90 km/s", 1],
  ["goal=stop&days=720&budget=4.86&stars=Vespyra&show=Vespyra", "12 Mar 2031, 19 Aug 2031, 4.86 km/s", 1],
  ["goal=flyby&days=450&pass=0.7&show=Brenus", "24 Jul 2034, 20 May 2035, 4.74 km/s", 2],
]) {
  for (const { scene, trip, card, plot } of await see_charts(`from=2028-01&to=2037-12&${query}`, scenes)) {
    assert.equal(trip, cheapest)
    for (const { pixels, ...counts } of [card, plot]) {
      const where = JSON.stringify({ query, scene, card, plot })
      assert.deepEqual(counts, { cells: count, hidden: 0, stray: 0, outside_ring: 0 }, where)
      assert.ok(pixels >= 4, `the spot is two pixels each way, with nothing over it: ${where}`)
    }
  }
}
