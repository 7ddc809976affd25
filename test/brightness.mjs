#!/usr/bin/env node
// Every trip that fits shows bright within two pixels of its place, whatever is drawn near it, and
// nothing else does. The windows and the budgets are drawn at random, from a fixed seed.
import assert from "node:assert/strict"
import { see_charts, sides } from "./support/charts.mjs"

let seed = 26
const random = () => (seed = seed * 48271 % 2147483647) / 2147483647
const below = count => Math.floor(random() * count)

const any_scene = () => ({
  width: 320 + below(1121),
  height: 500 + below(401),
  side: sides[below(2)],
  spare: [0, 0.03, 0.1, 0.6][below(4)],
  covered: random(),
})

for (const [query, scale] of [
  ["from=2028-01&to=2037-12&days=720&show=Fenis", 1],
  ["from=2028-01&to=2037-12&days=720&show=Vespyra", 1.25],
  ["from=2028-01&to=2037-12&days=450&show=Brenus&goal=flyby&pass=0.7", 1],
  ["from=2029-01&to=2034-12&days=600&show=Novide&window=20", 1.1],
  ["from=2029-01&to=2031-12&days=720&show=Aldo&goal=flyby&pass=2.0&window=10", 2],
  ["from=2029-01&to=2029-12&days=720&show=Fenis", 1],
  ["from=2030-03&to=2030-04&days=200&show=Sabano", 1.5],
]) {
  const scenes = Array.from({ length: 8 }, any_scene)
  for (const { scene, card, plot } of await see_charts(`budget=12&${query}`, scenes, scale)) {
    for (const { cells, hidden, stray } of [card, plot]) {
      const where = JSON.stringify({ query, scale, scene, card, plot })
      assert.ok(cells > 0 && hidden == 0 && stray == 0, where)
    }
  }
}
