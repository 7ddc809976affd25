#!/usr/bin/env node
// A press of the mouse that's dragged off the chart picks nothing, and a pen's touch picks its cell.
// A page test has no pen.
import assert from "node:assert/strict"
import { visit } from "./support/chromium.mjs"

async function drag_and_touch({ next_frame, texts, send_pointer }) {
  while (texts(".progress dd")[2] != "0") await next_frame()

  // The launch on 20 Jul 2029 is the 21st of 37, and the arrival on 26 Apr 2030 is the 61st of 106
  // from the top.
  const box = document.querySelector(".plot").getBoundingClientRect()
  const cell = { x: box.x + box.width * 20.5 / 37, y: box.y + box.height * 60.5 / 106 }
  const outside = { x: cell.x, y: box.y - 60 }

  // Presses on the cell and lets go at `end`. This gives the dates that were pressed on, and then
  // the marked row's name and figures.
  async function stroke(pointerType, end) {
    const held = { pointerType, button: "left", buttons: 1, clickCount: 1 }
    await send_pointer({ type: "mouseMoved", ...cell, pointerType })
    await send_pointer({ type: "mousePressed", ...cell, ...held })
    await next_frame()
    const pressed = texts(".trip dt + dd").slice(0, 2)
    await send_pointer({ type: "mouseMoved", ...end, ...held })
    await send_pointer({ type: "mouseReleased", ...end, ...held, buttons: 0 })
    await next_frame()
    const row = texts("tr:has(.your-dates) :is(.row-link, td:nth-child(n + 4))")
    return [...pressed, row.join(" ").trim()]
  }

  return { mouse: await stroke("mouse", outside), pen: await stroke("pen", cell) }
}

const query = "goal=stop&days=720&show=Fenis&launch=2029-07-20&arrival=2030-03-27"
const { mouse, pen } = await visit(query, drag_and_touch)
assert.deepEqual(mouse, ["20 Jul 2029", "26 Apr 2030", "Fenis 20 Jul 2029 250 4.56"])
assert.deepEqual(pen, ["20 Jul 2029", "26 Apr 2030", "Fenis 20 Jul 2029 280 5.16"])
