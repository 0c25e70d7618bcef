#!/usr/bin/env node
// Plays the fullest, fastest street in real time, first on show and then as if its tab were hidden.
// Every tick has to be booked, and the sound has to keep up with the clock on the wall. It needs
// the machine to itself, so the gate doesn't run it.
import assert from "node:assert/strict"
import { runInPage } from "../test/support/chromium.mjs"

// This runs inside the page.
async function listen(isHidden) {
  const starts = new Set()
  let context
  const { start } = AudioBufferSourceNode.prototype
  AudioBufferSourceNode.prototype.start = function (time) {
    context = this.context
    starts.add(time)
    start.call(this, time)
  }

  const pause = seconds => new Promise(resolve => setTimeout(resolve, 1000 * seconds))
  document.querySelector(".go").click()
  if (isHidden) {
    Object.defineProperties(document, { hidden: { value: true }, visibilityState: { value: "hidden" } })
    window.requestAnimationFrame = () => 0
  }

  await pause(4)
  const from = context.currentTime, began = performance.now()
  await pause(30)
  const to = context.currentTime, seconds = (performance.now() - began) / 1000
  return { speed: (to - from) / seconds, starts: [...starts].filter(time => from < time) }
}

const street = "160.midnight.held.0123456776543210" + ".truck-ffff".repeat(6)
for (const tab of ["on show", "hidden"]) {
  const { speed, starts } = await runInPage(`/?street=${street}`, listen, tab === "hidden")
  const due = Math.round((starts.at(-1) - starts[0]) / (60 / 160 / 8)) + 1
  const report = `While ${tab}, it played ${starts.length} of ${due} ticks, at ${speed.toFixed(3)} of its speed.`
  assert(starts.length === due && speed > 0.95, report)
  console.log(report)
}
