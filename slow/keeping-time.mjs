#!/usr/bin/env node
// Plays the fullest, fastest street in real time, on show, while it's edited with a full history,
// and as if its tab were hidden. Then it plays the largest route of such streets through its turns,
// edited here and in another tab, and then at the hardest swing. Every tick has to be booked, and
// the sound has to keep up with the clock on the wall. It needs the machine to itself, so the gate
// doesn't run it.
import assert from "node:assert/strict"
import { inBrowser, runInPage } from "../test/support/chromium.mjs"
import { press } from "../test/support/controls.mjs"
import { pause, stopFrames } from "../test/support/time.mjs"

// This runs inside the page.
async function listen(tab) {
  const starts = new Set()
  let context
  const { start } = AudioBufferSourceNode.prototype
  AudioBufferSourceNode.prototype.start = function (time) {
    context = this.context
    starts.add(time)
    start.call(this, time)
  }

  if (tab === "edited") {
    const tap = () => document.querySelector("#dash-2-9").click()
    press("Make this mine")
    for (let step = 0; step < 1000; step++) tap()

    // Nobody taps that fast, and the browser is still saving.
    await pause(3)
    const edits = [tap, () => press("Undo"), () => press("Redo"), tap]
    let count = 0
    setInterval(() => edits[count++ % edits.length](), 100)
  }

  press("Turn the light green")
  if (tab === "hidden") {
    Object.defineProperties(document, { hidden: { value: true }, visibilityState: { value: "hidden" } })
    stopFrames()
  }

  await pause(4)
  const from = context.currentTime, began = performance.now()
  await pause(30)
  const to = context.currentTime, seconds = (performance.now() - began) / 1000
  return { speed: (to - from) / seconds, starts: [...starts].filter(time => from < time), all: [...starts] }
}

const street = "160.midnight.held.0123456776543210" + ".truck-ffff".repeat(6)
for (const tab of ["on show", "edited", "hidden"]) {
  const { speed, starts } = await runInPage(`/?street=${street}`, listen, tab)
  const due = Math.round((starts.at(-1) - starts[0]) / (60 / 160 / 8)) + 1
  const report = `While ${tab}, it played ${starts.length} of ${due} ticks, at ${speed.toFixed(3)} of its speed.`
  assert(starts.length === due && speed > 0.95, report)
  console.log(report)
}

// This runs inside the other tab, which draws nothing.
async function meddle() {
  stopFrames()
  for (let count = 0; count < 380; count++) {
    await pause(0.1)
    document.querySelector("#dash-3-9").click()
  }
}

// Whether a sound starts on this tick of green and red: by a wheel, or else a beak or an engine.
function sounds(tick) {
  const isOnDash = lag => lag <= tick && tick - lag < 128 && (tick - lag) % 4 === 0
  if ([0, 4, 8, 12, 14, 16, 18, 20, 21, 22, 23, 24].some(isOnDash)) return true
  return 128 <= tick && tick <= 248 && tick % (192 <= tick && tick < 224 ? 2 : 4) === 0
}

// The tick that starts after this many beats, if the first half of each takes this share of it.
function tickAt(beats, share) {
  const part = beats % 1
  const halves = part < share ? part / share : 1 + (part - share) / (1 - share)
  return 8 * Math.floor(beats) + Math.round(4 * halves)
}

const streets = [..."012345"].map(sign => street.replace("held.0", `brief.${sign}`))
const straightRoute = ["A0B0C0D0E0F0A1B1C1D1E1F1A2B2C2D2", ...streets].join("~")
for (const [where, swing] of [["this tab", 50], ["another tab", 50], ["this tab", 75]]) {
  const route = swing === 50 ? straightRoute : straightRoute.replaceAll("~160", `~160-${swing}`)
  const [{ speed, all }] = await inBrowser(async run => {
    if (where === "this tab") return [await run(`/?street=${route}`, listen, "edited")]
    await run("/", code => {
      localStorage.street = code
      const lines = Array.from({ length: 1000 }, (_, i) => code.replace("ffff", (0x1000 + i).toString(16)))
      localStorage.history = ["1000 of 1001", ...lines, code].join("\n")
    }, route)
    const meddling = run("/", meddle)
    await pause(1)
    return Promise.all([run("/", listen, "on show"), meddling])
  })

  // The rain has no time, and the first sound after it is the crows' hop, at tick 248.
  const times = all.filter(Boolean)
  const ticks = times.map(time => 248 + tickAt((time - times[0]) / (60 / 160), swing / 100))
  const due = Array.from({ length: ticks.at(-1) - 247 }, (_, i) => 248 + i).filter(tick => sounds(tick % 256))
  const report = `On a route at ${swing}% edited in ${where}, it played ${ticks.length} of ${due.length} ticks, at ${speed.toFixed(3)} of its speed.`
  assert(ticks.join() === due.join() && speed > 0.95, report)
  console.log(report)
}
