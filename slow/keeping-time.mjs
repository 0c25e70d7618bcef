#!/usr/bin/env node
// Plays the fullest, fastest street in real time, on show, while it's edited with a full history,
// and as if its tab were hidden. Every tick has to be booked, and the sound has to keep up with
// the clock on the wall. It needs the machine to itself, so the gate doesn't run it.
import assert from "node:assert/strict"
import { runInPage } from "../test/support/chromium.mjs"

// This runs inside the page.
async function listen(tab) {
  const starts = new Set()
  let context
  const { start } = AudioBufferSourceNode.prototype
  AudioBufferSourceNode.prototype.start = function (time) {
    context = this.context
    starts.add(time)
    start.call(this, time)
  }

  const pause = seconds => new Promise(resolve => setTimeout(resolve, 1000 * seconds))
  if (tab === "edited") {
    const press = label => [...document.querySelectorAll("button")].find(it => it.textContent === label).click()
    const tap = () => document.querySelector("#dash-2-9").click()
    press("Make this mine")
    for (let step = 0; step < 1000; step++) tap()
    const edits = [tap, () => press("Undo"), () => press("Redo"), tap]
    let count = 0
    setInterval(() => edits[count++ % edits.length](), 100)
  }

  document.querySelector(".go").click()
  if (tab === "hidden") {
    Object.defineProperties(document, { hidden: { value: true }, visibilityState: { value: "hidden" } })
    window.requestAnimationFrame = () => 0
  }

  await pause(4)
  const from = context.currentTime, began = performance.now()
  await pause(30)
  const to = context.currentTime, seconds = (performance.now() - began) / 1000
  return { speed: (to - from) / seconds, starts: [...starts].filter(time => from < time) }
}

const street = "160.midnight.held.0123456776543210" + ".truck-ffff".repeat(6)
for (const tab of ["on show", "edited", "hidden"]) {
  const { speed, starts } = await runInPage(`/?street=${street}`, listen, tab)
  const due = Math.round((starts.at(-1) - starts[0]) / (60 / 160 / 8)) + 1
  const report = `While ${tab}, it played ${starts.length} of ${due} ticks, at ${speed.toFixed(3)} of its speed.`
  assert(starts.length === due && speed > 0.95, report)
  console.log(report)
}
