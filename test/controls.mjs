#!/usr/bin/env node
// Asks of the built page's controls what a page test can't see.
import assert from "node:assert/strict"
import { visit } from "./support/chromium.mjs"

// Presses each arrow on each control, and notes the held keys with which one is kept from the
// browser.
async function press_arrows({ next_frame, texts }) {
  while (texts(".progress dd")[2] != "0") await next_frame()
  const taken = new Set()
  for (const control of document.querySelectorAll("button, input, select, [tabindex]")) {
    for (const held of ["shiftKey", "altKey", "ctrlKey", "metaKey"]) {
      for (const key of ["ArrowLeft", "ArrowRight", "ArrowUp", "ArrowDown"]) {
        const press = { key, [held]: true, bubbles: true, cancelable: true }
        if (!control.dispatchEvent(new KeyboardEvent("keydown", press))) taken.add(held)
      }
    }
  }

  return { taken: [...taken] }
}

const { taken } = await visit("", press_arrows)
assert.deepEqual(taken, ["shiftKey"], "Alt, Ctrl and Meta leave an arrow to the browser")

// Notes what the map draws where its controls are. A point hits only what's drawn there, after any
// clipping, whether or not a control lies over it.
async function look_behind_controls({ next_frame, texts, slide }) {
  while (texts(".progress dd")[2] != "0") await next_frame()
  const map = document.querySelector("#detail svg[role=img]")
  slide(document.querySelector("[aria-label='Day of the flight']"), 10)
  await next_frame()
  const found = new Set()
  for (const control of document.querySelector(".timeline").children) {
    const box = control.getBoundingClientRect()
    for (let x = box.left; x < box.right; x += 4) {
      for (let y = box.top; y < box.bottom; y += 4) {
        for (const shape of document.elementsFromPoint(x, y).filter(it => map.contains(it))) {
          found.add(shape.closest("[class]").getAttribute("class"))
        }
      }
    }
  }

  return { found: [...found] }
}

const { found } = await visit("goal=flyby&show=Lumis", look_behind_controls)
assert.deepEqual(found, [], "the map keeps clear of its controls")
