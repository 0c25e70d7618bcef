#!/usr/bin/env node
// Sets the volume before the first press, and renders the built page's first second of sound.
import assert from "node:assert/strict"
import { runInPage, skipWithoutChromium } from "./support/chromium.mjs"
import { slide } from "./support/controls.mjs"
import { inMono, peak, record } from "./support/studio.mjs"

skipWithoutChromium()

// This runs inside the page.
async function render(percent) {
  slide("Volume", percent)
  return inMono(await record(1))
}

// From the very first sample, the level is the full one times the square of the volume.
const full = await runInPage("/", render, 100)
assert(peak(full) > 0.3, `at 100%, the level only reached ${peak(full)}`)
for (const percent of [10, 60]) {
  const samples = await runInPage("/", render, percent)
  const error = peak(samples.map((sample, i) => sample - full[i] * (percent / 100) ** 2))
  assert(error < 0.0001, `at ${percent}%, a sample was off by ${error}`)
}

const muted = peak(await runInPage("/", render, 0))
assert(muted === 0, `at 0%, the level reached ${muted}`)
console.log("Each volume held from the first sample.")
