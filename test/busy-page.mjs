#!/usr/bin/env node
// While keys or taps keep coming, a browser that draws slowly runs frames and puts off its timers.
// This script does the same, on a clock of its own, so a slow machine changes nothing.
import assert from "node:assert/strict"
import { inBrowser, skipWithoutChromium } from "./support/chromium.mjs"
import { listenForKicks } from "./support/kicks.mjs"

skipWithoutChromium()

// This runs inside the page. It turns the light green, and then takes each turn: it moves the clock
// to `seconds`, and runs just the frame or just the timers. It returns the kicks so far.
async function takeTurns(turns) {
  let seconds = 0
  const openedAt = Math.ceil(performance.now()), { setTimeout } = window
  const waiting = { frame: [], timers: [] }
  const settle = () => new Promise(resolve => setTimeout(resolve))
  const realFrame = new Promise(requestAnimationFrame)
  performance.now = () => openedAt + 1000 * seconds
  window.requestAnimationFrame = draw => -waiting.frame.push(draw)
  window.setTimeout = wake => -waiting.timers.push(wake)
  window.AudioContext = class extends OfflineAudioContext {
    constructor({ sampleRate }) { super(2, sampleRate, sampleRate) }
    async resume() {}
    get state() { return "running" }
    get baseLatency() { return 0 }
    get currentTime() { return seconds }
  }

  // The picture isn't looked at, and would take most of the time.
  HTMLCanvasElement.prototype.getContext = () => null
  await realFrame
  document.querySelector(".go").click()
  await settle()
  for (const turn of turns) {
    seconds = turn.seconds
    for (const run of waiting[turn.runs].splice(0)) run(performance.now())
    await settle()
  }
  return kicks.filter(time => time <= seconds)
}

const play = turns => inBrowser(async (_, openTab) => {
  const tab = await openTab("/")
  await tab.run(listenForKicks)
  return tab.run(takeTurns, turns)
})

// A key is held for 5 s, at 20 frames a second.
const held = Array.from({ length: 100 }, (_, i) => ({ seconds: (i + 1) / 20, runs: "frame" }))
assert.deepEqual(await play(held), Array.from({ length: 9 }, (_, beat) => 0.625 + beat / 2))
console.log("Every kick was on time while the timers were put off.")
