#!/usr/bin/env node
// On an upright phone, each sign's note has to be legible. A page test can't ask for its color.
import assert from "node:assert/strict"
import { runInPage, skipWithoutChromium } from "./support/chromium.mjs"

skipWithoutChromium()

// This runs inside the page.
function readNames() {
  const road = document.querySelector(".dashes").getBoundingClientRect()
  return [...document.querySelectorAll(".shop")].map(shop => {
    const { color, fontSize, writingMode } = getComputedStyle(shop), words = new Range()
    words.selectNodeContents(shop)
    const { left, right } = words.getBoundingClientRect()
    const isClear = 0 < left && right <= road.left
    return { name: shop.innerText, color, writingMode, isClear, isLarge: parseFloat(fontSize) >= 11 }
  })
}

const street = "120.midnight.brief.0000000000000000" + ".closed-0000".repeat(5) + ".cart-0101"
const names = await runInPage(`/?street=${street}`, readNames, null, { width: 390, height: 844 })
const legible = { color: "rgb(255, 255, 255)", writingMode: "horizontal-tb", isClear: true, isLarge: true }
assert.deepEqual(names, Array(16).fill({ name: "E4", ...legible }))
console.log("All 16 signs showed E4 on an upright phone.")
