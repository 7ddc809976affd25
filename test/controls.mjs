#!/usr/bin/env node
// Asks of the built page's controls what a page test can't see.
import assert from "node:assert/strict"
import { visit } from "./support/chromium.mjs"

// Presses each arrow on each control, and notes the held keys with which one is kept from the
// browser.
async function press_arrows({ next_frame, texts }) {
  while (texts(".progress dd")[2] != "0") await next_frame()
  const taken = new Set()
  for (const control of document.querySelectorAll("button, input, select, [tabindex]")) {
    for (const held of ["shiftKey", "altKey", "ctrlKey", "metaKey"]) {
      for (const key of ["ArrowLeft", "ArrowRight", "ArrowUp", "ArrowDown"]) {
        const press = { key, [held]: true, bubbles: true, cancelable: true }
        if (!control.dispatchEvent(new KeyboardEvent("keydown", press))) taken.add(held)
      }
    }
  }

  return { taken: [...taken] }
}

const { taken } = await visit("", press_arrows)
assert.deepEqual(taken, ["shiftKey"], "Alt, Ctrl and Meta leave an arrow to the browser")

// Plays the first few asteroids' flights, of which Lumis's is one, in windows of several shapes.
async function play_flights({ next_frame, texts, slide }) {
  // Notes what the map draws where its controls are. A point hits only what's drawn there, after
  // any clipping, whether or not a control lies over it.
  function behind_controls() {
    const map = document.querySelector("#detail svg[role=img]")
    const found = []
    for (const control of document.querySelector(".timeline").children) {
      control.scrollIntoView({ block: "center", behavior: "instant" })
      const box = control.getBoundingClientRect()
      for (let x = box.left; x < box.right; x += 6) {
        for (let y = box.top; y < box.bottom; y += 6) {
          found.push(...document.elementsFromPoint(x, y).filter(it => map.contains(it)))
        }
      }
    }

    return found.map(shape => shape.closest("[class]").getAttribute("class"))
  }

  while (texts(".progress dd")[2] != "0") await next_frame()
  const found = new Set(), flown = new Set()
  for (const [width, height] of [[1440, 900], [1280, 600], [870, 1100], [390, 800]]) {
    Object.assign(frameElement, { width, height })
    for (const link of [...document.querySelectorAll(".row-link")].slice(0, 4)) {
      link.click()
      await next_frame()
      flown.add(texts("#detail h2")[0])
      const slider = document.querySelector("[aria-label='Day of the flight']")
      for (const day of [0, 10, 100, slider.max]) {
        slide(slider, day)
        await next_frame()
        for (const name of behind_controls()) found.add(name)
      }
    }
  }

  return { found: [...found], flown: [...flown] }
}

const { found, flown } = await visit("goal=flyby", play_flights)
assert.deepEqual(flown, ["Lumis", "Rosette", "Hesette", "Kesella"])
assert.deepEqual(found, [], "the map keeps clear of its controls")
