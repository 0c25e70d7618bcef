#!/usr/bin/env node
// Crashes Chromium's graphics process, which wipes every canvas, and looks at the picture afterward.
import assert from "node:assert/strict"
import { inBrowser, skipWithoutChromium } from "./support/chromium.mjs"

skipWithoutChromium()

const laptop = { width: 1280, height: 800, mobile: false }

// These run inside the page. Time is counted in frames, so a slow machine changes nothing.
function watchForRestart() {
  const canvas = document.querySelector("canvas")
  window.frames = async count => { while (count--) await new Promise(requestAnimationFrame) }
  window.restarted = new Promise(resolve => canvas.addEventListener("contextrestored", resolve))
  return frames(2)
}

// Reading a canvas can change how the browser keeps it, so this reads a copy.
function readPixels() {
  const canvas = document.querySelector("canvas")
  const copy = new OffscreenCanvas(canvas.width, canvas.height).getContext("2d")
  copy.drawImage(canvas, 0, 0)
  return copy.getImageData(0, 0, canvas.width, canvas.height).data
}

// The ground covers the whole picture, so nothing of an earlier frame can show through it.
await inBrowser(async (_, openTab) => {
  const tab = await openTab("/", laptop)
  await tab.run(watchForRestart)
  await tab.run(() => document.querySelector(".go").click())
  await tab.send("Browser.crashGpuProcess")
  await tab.run(() => restarted.then(() => frames(5)))
  const bare = await tab.run(`() => (${readPixels})().filter((value, i) => i % 4 === 3 && value < 255).length`)
  assert.equal(bare, 0, `${bare} pixels had no ground under them`)
})
console.log("The street came back after each restart.")
