#!/usr/bin/env node
// Crashes Chromium's graphics process, which wipes every canvas, and looks at the picture afterward.
import assert from "node:assert/strict"
import { inBrowser, skipWithoutChromium } from "./support/chromium.mjs"
import { findButton, press } from "./support/controls.mjs"
import { pause } from "./support/time.mjs"

skipWithoutChromium()

const laptop = { width: 1280, height: 800, mobile: false }, phone = { width: 390, height: 844 }

// This runs inside the page, and leaves it some helpers.
function prepare() {
  const canvas = document.querySelector("canvas")
  const next = name => new Promise(resolve => canvas.addEventListener(name, resolve, { once: true }))
  window.watch = () => { window.lost = next("contextlost"), window.restored = next("contextrestored") }

  // Time is counted in frames, so a slow machine changes nothing. Five are a second on a slow page.
  window.look = async () => {
    for (let count = 0; count < 5; count++) await new Promise(requestAnimationFrame)

    // Reading a canvas can change how the browser keeps it, so this reads a copy.
    const copy = new OffscreenCanvas(canvas.width, canvas.height).getContext("2d")
    copy.drawImage(canvas, 0, 0)
    const { data } = copy.getImageData(0, 0, canvas.width, canvas.height)
    const digest = new Uint8Array(await crypto.subtle.digest("SHA-256", data)).join("")
    return { digest, bare: data.filter((value, i) => i % 4 === 3 && value < 255).length }
  }
}

// With less motion, a street whose traffic is stopped looks the same in every frame.
async function openStill(openTab, address, screen) {
  const tab = await openTab(address, screen)
  await tab.send("Emulation.setEmulatedMedia", { features: [{ name: "prefers-reduced-motion", value: "reduce" }] })
  await tab.run(prepare)
  return tab
}

const sweptStreet = "120.midnight.short.2535453225657643"
  + ".scooter-0000.bus-0000.truck-0000.taxi-0000.bubble_car-0000.van-0000"

// Whatever the page was doing, it draws just what a page that never lost its graphics does.
for (const screen of [laptop, phone]) {
  const [opening, swept] = await inBrowser(async (_, openTab) => [
    await (await openStill(openTab, "/", screen)).run(() => look()),
    await (await openStill(openTab, `/?street=${sweptStreet}`, screen)).run(() => look()),
  ])
  assert.notEqual(opening.digest, swept.digest)

  // Each browser is restarted twice.
  for (const states of [["rolling", "hidden"], ["resized", "stopped"]]) await inBrowser(async (_, openTab) => {
    const tab = await openStill(openTab, "/", states[0] === "resized" ? { ...screen, width: 800 } : screen)
    for (const state of states) {
      const when = `${state} at ${screen.width} by ${screen.height}`
      if (state === "rolling" || state === "hidden") await tab.run(() => press("Turn the light green"))
      await tab.run(() => look().then(watch))
      const inFront = state === "hidden" && await openTab("/")
      assert.equal(await tab.run(() => document.hidden), state === "hidden")
      await tab.send("Browser.crashGpuProcess")
      if (inFront) {
        await inFront.run(pause, 1)
        await inFront.close()
        await tab.send("Page.bringToFront")
      }

      await tab.run(() => lost.then(() => {}))
      if (state === "resized") await tab.send("Emulation.setDeviceMetricsOverride", { deviceScaleFactor: 1, mobile: true, ...screen })

      // The ground covers the whole picture, so nothing of an earlier frame can show through it.
      const { bare } = await tab.run(() => restored.then(look))
      assert.equal(bare, 0, `${when}, ${bare} pixels had no ground under them`)
      await tab.run(() => findButton("Stop the traffic")?.click())
      assert.deepEqual(await tab.run(() => look()), opening, `${when}, the picture came back changed`)
    }

    // The crows take a moment to leave.
    await tab.run(() => press("Sweep up"))
    for (let looks = 0; (await tab.run(() => look())).digest !== swept.digest; looks++) {
      assert(looks < 100, "after Sweep up, the picture never became that of a bare street")
    }
  })
}
console.log("The street came back after each restart.")
