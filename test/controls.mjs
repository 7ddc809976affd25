#!/usr/bin/env node
// Asks of the built page's controls what a page test can't see.
import assert from "node:assert/strict"
import { visit } from "./support/chromium.mjs"

// Presses each arrow on each control, and notes the held keys with which one is kept from the
// browser.
async function press_arrows({ next_frame, texts }) {
  while (texts(".progress dd")[2] != "0") await next_frame()
  const taken = new Set()
  for (const control of document.querySelectorAll("button, input, select, [tabindex]")) {
    for (const held of ["shiftKey", "altKey", "ctrlKey", "metaKey"]) {
      for (const key of ["ArrowLeft", "ArrowRight", "ArrowUp", "ArrowDown"]) {
        const press = { key, [held]: true, bubbles: true, cancelable: true }
        if (!control.dispatchEvent(new KeyboardEvent("keydown", press))) taken.add(held)
      }
    }
  }

  return { taken: [...taken] }
}

const { taken } = await visit("", press_arrows)
assert.deepEqual(taken, ["shiftKey"], "Alt, Ctrl and Meta leave an arrow to the browser")
