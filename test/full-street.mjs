#!/usr/bin/env node
// Plays the fullest, fastest street through the built page and real Web Audio, while editing it.
// It has to be audible, it mustn't clip, and every sound has to start on a tick, straight or swung.
import assert from "node:assert/strict"
import { runInPage, skipWithoutChromium } from "./support/chromium.mjs"
import { press, slide } from "./support/controls.mjs"
import { pause } from "./support/time.mjs"

skipWithoutChromium()

// This runs inside the page.
async function listen() {
  const starts = []
  let meter
  const { connect } = AudioNode.prototype
  AudioNode.prototype.connect = function (to) {
    if (to instanceof AudioDestinationNode) {
      meter = connect.call(this, new AnalyserNode(this.context, { fftSize: 32768 }))
    }
    return connect.call(this, to)
  }
  const { start } = AudioBufferSourceNode.prototype
  AudioBufferSourceNode.prototype.start = function (time) {
    if (!this.loop) starts.push(time)
    start.call(this, time)
  }

  slide("Volume", 100)
  press("Turn the light green")

  const samples = new Float32Array(32768)
  let peak = 0
  do {
    await pause(0.1)
    document.querySelector("#dash-2-9").click()
    meter.getFloatTimeDomainData(samples)
    for (const sample of samples) peak = Math.max(peak, Math.abs(sample))
  } while (meter.context.currentTime < 6)
  return { starts, peak }
}

// Where each of a beat's ticks starts, in straight ticks.
const grids = { "160": [0, 1, 2, 3, 4, 5, 6, 7], "160-75": [0, 1.5, 3, 4.5, 6, 6.5, 7, 7.5] }
const tickSeconds = 60 / 160 / 8

for (const [beat, grid] of Object.entries(grids)) {
  const street = `${beat}.midnight.held.0123456776543210` + ".truck-ffff".repeat(6)
  const { starts, peak } = await runInPage(`/?street=${street}`, listen)
  assert(0.3 < peak && peak < 1, `at ${beat}, the loudest sample was ${peak}`)

  // A page that freezes as it starts leaves out its first sounds, so the first may be on any tick.
  const isOnGrid = ticks => [...grid, 8].some(place => Math.abs(ticks % 8 - place) < 0.0001)
  const fits = first => starts.every(time => isOnGrid(first + (time - starts[0]) / tickSeconds))
  assert(grid.some(fits), `at ${beat}, a sound started between ticks: ${[...new Set(starts)]}`)
  console.log(`At ${beat}, ${starts.length} sounds started on a tick, and the loudest sample was ${peak.toFixed(2)}.`)
}
